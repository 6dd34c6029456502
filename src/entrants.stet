// Reads what versions have done in a suite. Results are worked out from this for each request, so
// there's no stored score that could fall behind a new trial or a voiding.
import error
import json { Json }
import sql { Row }
import server/db { Tx }
import ./access
import ./comparison { Sheet }
import ./scoresheet { Trial }
import ./suites { Suite }

pub data Version is Json, Row { version_id: Int, method: Text, version: Text, owner_id: Int }
pub data Entrant { version: Version, sheet: Sheet }

// Every version with a valid attempt at one of the suite's setups, oldest first.
pub fn load_all(edit tx: Tx, suite: Suite) -> List<Entrant> {
  versions = tx.all<Version>("""
    select * from {named_versions()} named
    where version_id in (
      select trial.version_id
      from {access.trials_to_score(none)} join {access.suite_setups()} using (robot, object, pose)
      where suite_id = {suite.id}
        and not exists (select 1 from {access.voidings()} where voiding.trial_id = trial.id))
    order by version_id
    """)

  versions.map(version => with_sheet(edit tx, suite, version))
}

// Fails with 404 if there's no such version. It needn't have tried the suite.
pub fn load(edit tx: Tx, suite: Suite, version_id: Int) -> Entrant {
  version = error.found(
    tx.one<Version>("select * from {named_versions()} named where version_id = {version_id}")
  )
  with_sheet(edit tx, suite, version)
}

fn named_versions() -> sql.Rows<Version> {
  """
    select version.id as version_id, method.name as method, version.name as version, version.owner_id
    from {access.versions()} join {access.methods()} on method.id = version.method_id
    """
}

pub fn entered(contest_id: Int) -> sql.Rows<Version> {
  """
    select named.* from {named_versions()} named join {access.entries()} using (version_id)
    where contest_id = {contest_id}
    """
}

fn with_sheet(edit tx: Tx, suite: Suite, version: Version) -> Entrant {
  claim if succeeds {
    result.version == version and any load_trials(_, of_suite, version_id) returned log {
      of_suite == suite
        and version_id == version.version_id
        and scoresheet.is_sheet_of(result.sheet, log, version_id, suite)
    }
  }

  log = load_trials(edit tx, suite, version.version_id)
  Entrant { version, sheet: scoresheet.fill(log, version.version_id, suite) }
}

// Enough of the version's earliest attempts at each setup to fill the quota, since reruns have no
// limit. No proof can see what a statement returns, so this one leaves the rules to
// `scoresheet.fill`.
fn load_trials(edit tx: Tx, suite: Suite, version_id: Int) -> List<Trial> {
  // As a subquery this would hide the limit from the planner, which would then plan for them all.
  enough = suite.quota + most_voided_at_a_setup(edit tx, version_id)
  tx.all<Trial>("""
    select version_id, position, attempt, success, voiding.trial_id is not null as is_void
    from {access.suite_setups()} cross join lateral (
        select id, version_id, attempt, success from {access.trials_to_score(none)}
        where version_id = {version_id}
          and (robot, object, pose) = (suite_setup.robot, suite_setup.object, suite_setup.pose)
        order by attempt limit {enough}) earliest
      left join {access.voidings()} on voiding.trial_id = earliest.id
    where suite_id = {suite.id}
    """)
}

fn most_voided_at_a_setup(edit tx: Tx, version_id: Int) -> Int {
  tx.one<Int>("""
    select count(*) as voided
    from {access.trials_to_score(none)} join {access.voidings()} on voiding.trial_id = trial.id
    where version_id = {version_id} group by robot, object, pose order by voided desc limit 1
    """)
    else 0
}
