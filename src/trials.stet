// The log of trials. A trial is one attempt by a version at a setup, which is a robot, an object
// and a starting pose. It belongs to no suite, and counts in each one that lists its setup.
import error
import json { Json }
import sql { Row }
import server/db { Page, Tx }
import server/http { Created, MaybeStaff }
import server/owned
import server/row
import server/row_ids { Id }
import server/verbs { Verbs }
import ./access { Member, Trials }
import ./names { Name }

pub fn add_routes(edit router: http.Router<Text>) {
  router.change("POST /trials", log_trial)
  router.read("GET /trials", list_trials)
}

data NewTrial is Json { version_id: Int, robot: Name, object: Name, pose: Name, success: Bool }

data Trial is Json, Row {
  id: Id<Trials>,
  version_id: Int,
  robot: Text,
  object: Text,
  pose: Text,
  attempt: Int,  // 1 for the version's first trial at this setup.
  success: Bool,
  logged_at: Moment,
}

// The server numbers the attempts, so a client can't backdate one. It can't go by their ids, since
// a trial may commit after one with a higher id, and would then push that one out of the quota.
fn log_trial(member: Member, edit tx: Tx, new: NewTrial) -> Created<Trial> {
  owner_id =
    error.found(tx.one<Int>("select owner_id from {access.versions()} where id = {new.version_id}"))
  if owner_id != access.account_id(member) {
    fail error.forbidden("only a method's owner can log its trials")
  }

  own = access.own_trials(member)
  (robot, object, pose) = (names.key(new.robot), names.key(new.object), names.key(new.pose))
  attempt = row.required(tx.one<Int>("""
    select coalesce(max(attempt), 0) + 1 from {own}
    where version_id = {new.version_id} and robot = {robot} and object = {object} and pose = {pose}
    """))

  // If another request has just taken that number, `on conflict` has the transaction run again.
  // Without it, this trial would be refused as a duplicate.
  Created(row.required(tx.execute_one<Trial>("""
    insert into {own} (version_id, owner_id, robot, object, pose, attempt, success)
    values ({new.version_id}, {owner_id}, {robot}, {object}, {pose}, {attempt}, {new.success})
    on conflict (version_id, robot, object, pose, attempt) do nothing returning *
    """)))
}

data Filter is http.Query { version_id: Int? = none }

fn list_trials(user: MaybeStaff<Text>, filter: Filter, paging: owned.Wanted<100>) -> Page<Trial> {
  var rows = access.visible_trials(user)
  if filter.version_id is some(version_id) { rows = rows.where("version_id = {version_id}") }
  db.page<Trial>(rows, "id", paging.page())
}
