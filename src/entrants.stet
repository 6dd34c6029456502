// Reads what versions have done in a suite or a contest. Results are worked out from this for each
// request, so there's no stored score that could fall behind a new trial or a voiding.
//
// Pass these functions the transaction that loaded the competition, which follows the indexes.
import error
import json { Json }
import sql { Row }
import server/db { Tx }
import server/row
import ./access { Trials }
import ./comparison { Sheet }
import ./competitions { Competition }
import ./scoresheet { PlacedTrial }
import ./suites { Suite }

pub data NamedVersion is Json, Row { version_id: Int, method: Text, version: Text, owner_id: Int }
pub data Entrant { version: NamedVersion, sheet: Sheet }

// A contest's entries, or every version with a valid attempt at one of a suite's setups. They're
// oldest first.
pub fn load_all(edit tx: Tx, competition: Competition) -> List<Entrant> {
  rows = if competition.contest_id is some(id) { entered(id) } else { tried(competition.suite) }

  // Planner: an `order by` would leave only the plans that take the versions one by one (rule 2).
  versions =
    tx.all<NamedVersion>("select * from {rows} named").sorted_by(version => version.version_id)
  versions.map(version => with_sheet(edit tx, competition, version))
}

// Fails with 404 if there's no such version, or if a contest has no entry for it. It needn't have
// tried a suite.
pub fn load(edit tx: Tx, competition: Competition, version_id: Int) -> Entrant {
  rows = if competition.contest_id is some(id) { entered(id) } else { named_versions() }
  version =
    error.found(tx.one<NamedVersion>("select * from {rows} named where version_id = {version_id}"))
  with_sheet(edit tx, competition, version)
}

fn named_versions() -> sql.Rows<NamedVersion> {
  """
    select version.id as version_id, method.name as method, version.name as version, version.owner_id
    from {access.versions()} join {access.methods()} on method.id = version.method_id
    """
}

// Planner: no index serves `is not distinct from` (rule 3). With `=`, Postgres may take a new suite
// for an empty one, and read all of its setups again for each trial.
fn tried(suite: Suite) -> sql.Rows<NamedVersion> {
  valid = access.only_valid(access.trials_to_score(none))
  """
    select * from {named_versions()} named
    where version_id in (
      select trial.version_id
      from {valid} join {access.suite_setups()} using (robot, object, pose)
      where suite_id is not distinct from {suite.id})
    """
}

pub fn entered(contest_id: Int) -> sql.Rows<NamedVersion> {
  """
    select named.* from {named_versions()} named join {access.entries()} using (version_id)
    where contest_id = {contest_id}
    """
}

fn with_sheet(edit tx: Tx, competition: Competition, version: NamedVersion) -> Entrant {
  claim if succeeds {
    result.version == version and any load_trials(_, source, version_id) returned log {
      source == competition
        and version_id == version.version_id
        and scoresheet.is_sheet_of(result.sheet, log, version_id, competition.suite)
    }
  }

  log = load_trials(edit tx, competition, version.version_id)
  Entrant { version, sheet: scoresheet.fill(log, version.version_id, competition.suite) }
}

// Enough of the version's earliest attempts at each setup to fill the quota, since reruns have no
// limit. No proof can see what a statement returns, so this one leaves the rules to
// `scoresheet.fill`.
fn load_trials(edit tx: Tx, competition: Competition, version_id: Int) -> List<PlacedTrial> {
  trials = access.trials_to_score(competition.contest_id)

  // Planner: as a subquery this would hide the limit, and Postgres would plan for every attempt.
  enough = competition.suite.quota + most_voided_at_a_setup(edit tx, trials, version_id)
  tx.all<PlacedTrial>("""
    select version_id, position, attempt, success, voiding.trial_id is not null as is_void
    from {access.suite_setups()} cross join lateral (
        select id, version_id, attempt, success from {trials}
        where version_id = {version_id}
          and (robot, object, pose) = (suite_setup.robot, suite_setup.object, suite_setup.pose)
        order by attempt limit {enough}) earliest
      left join {access.voidings()} on voiding.trial_id = earliest.id
    where suite_id = {competition.suite.id}
    """)
}

fn most_voided_at_a_setup(edit tx: Tx, trials: sql.Rows<Trials>, version_id: Int) -> Int {
  row.required(tx.one<Int>("""
    select coalesce(max(voided), 0) from (
      select count(*) as voided
      from {trials} join {access.voidings()} on voiding.trial_id = trial.id
      where version_id = {version_id} group by robot, object, pose) setups
    """))
}
