// Reads what versions have done in a suite. Results are worked out from this for each request, so
// there's no stored score that could fall behind a new trial or a voiding.
import error
import json { Json }
import sql { Row }
import server/db { Tx }
import ./access
import ./comparison { Sheet }
import ./counting { Attempt, Outcomes }
import ./suites { Suite }

pub data Version is Json, Row { version_id: Int, method: Text, version: Text, owner_id: Int }
pub data Entrant { version: Version, sheet: Sheet }

// Every version with a valid attempt at one of the suite's setups, oldest first.
pub fn load_all(edit tx: Tx, suite: Suite) -> List<Entrant> {
  versions = tx.all<Version>("""
    select * from {named_versions()} named
    where version_id in (
      select trial.version_id
      from {access.trials_to_score()} join {access.suite_setups()} using (robot, object, pose)
      where suite_id = {suite.id}
        and not exists (select 1 from {access.voidings()} where voiding.trial_id = trial.id))
    order by version_id
    """)

  versions.map(version => Entrant {
    version,
    sheet: load_sheet(edit tx, suite, version.version_id),
  })
}

// Fails with 404 if there's no such version. It needn't have tried the suite.
pub fn load(edit tx: Tx, suite: Suite, version_id: Int) -> Entrant {
  version = error.found(
    tx.one<Version>("select * from {named_versions()} named where version_id = {version_id}")
  )
  Entrant { version, sheet: load_sheet(edit tx, suite, version_id) }
}

fn named_versions() -> sql.Rows<Version> {
  """
    select version.id as version_id, method.name as method, version.name as version, version.owner_id
    from {access.versions()} join {access.methods()} on method.id = version.method_id
    """
}

data SetupLog is Row { position: Int, attempts: List<Attempt> }

fn load_sheet(edit tx: Tx, suite: Suite, version_id: Int) -> Sheet {
  logs = tx.all<SetupLog>("""
    select position, array_agg(
        case when voiding.trial_id is not null then 'voided'
          when success then 'success' else 'failure' end
        order by attempt) as attempts
    from {access.trials_to_score()} join {access.suite_setups()} using (robot, object, pose)
      left join {access.voidings()} on voiding.trial_id = trial.id
    where suite_id = {suite.id} and version_id = {version_id}
    group by position
    """)

  var by_position = List.filled(suite.families.sum(family => family.setups.size), Outcomes())
  for log in logs {
    by_position[log.position] = counting.counted(log.attempts, suite.quota)
  }

  var sheet = Sheet(), start = 0
  for family in suite.families {
    sheet.push(copy by_position[start..start + family.setups.size])
    start += family.setups.size
  }

  sheet
}
