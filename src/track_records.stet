// How many valid trials a version has, and how many of those succeeded. They're counted on each
// request, so there's no stored total that could fall behind.
//
// This module can read a rival's outcomes (package.stet), so it exports only the counts.
import json { Json }
import sql { Row }
import server/db { Tx }
import ./access { Member }
import ./planner

pub data TrackRecord is Json, Row { trials: Int = 0, successes: Int = 0 }

data Counted is Row { version_id: Int, record: TrackRecord }

// What the member is shown of these versions of this owner's, by version. One with nothing to count
// is left out. Another student is told only of the public trials, or they'd learn how a trial went
// by asking before and after it.
pub fn load(
  edit tx: Tx,
  member: Member,
  owner_id: Int,
  version_ids: [Int],
) -> Map<Int, TrackRecord> {
  shown = if member.id == owner_id or member.is_supervisor() {
    all_outcomes(member, version_ids)
  } else {
    public_outcomes(version_ids)
  }

  planner.follow_indexes(edit tx)
  counted = tx.all<Counted>("""
    select version_id, count(*) as trials, count(*) filter (where success) as successes
    from {shown} shown group by version_id
    """)

  Map.of(counted, each => (each.version_id, each.record))
}

data Outcome is Row { version_id: Int, success: Bool }

fn all_outcomes(member: Member, version_ids: [Int]) -> sql.Rows<Outcome> {
  valid = access.only_valid(access.visible_trials(member))
  "select version_id, success from {valid} where version_id = any({version_ids})"
}

// The valid trials that count in a suite or a closed contest. In a contest, all of them do.
fn public_outcomes(version_ids: [Int]) -> sql.Rows<Outcome> {
  """
    select version_id, success
    from {tried_setups(version_ids)} tried
      cross join unnest(tried.version_ids) trier (id)
      cross join lateral (
        select version_id, success from {access.only_valid(access.ordinary_trials())}
        where version_id = trier.id
          and (robot, object, pose) = (tried.robot, tried.object, tried.pose)
        order by attempt limit tried.quota) earliest
    union all
    select version_id, success from {access.only_valid(access.closed_contest_trials())}
    where version_id = any({version_ids})
    """
}

data TriedSetup is Row { robot: Text, object: Text, pose: Text, version_ids: List<Int>, quota: Int }

// Each setup where some of these versions have an ordinary trial, and so an attempt 1. Its quota is
// the largest of any suite that lists it, or else 0.
fn tried_setups(version_ids: [Int]) -> sql.Rows<TriedSetup> {
  """
    select robot, object, pose, array_agg(version_id) as version_ids, (
        select coalesce(max((
          select quota from {access.suites()} where suite.id = suite_setup.suite_id)), 0)
        from {access.suite_setups()}
        where (robot, object, pose) = (trial.robot, trial.object, trial.pose)) as quota
    from {access.ordinary_trials()}
    where version_id = any({version_ids}) and attempt = 1
    group by robot, object, pose
    """
}
