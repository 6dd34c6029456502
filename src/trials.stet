// The log of trials. A trial is one attempt by a version at a setup, which is a robot, an object
// and a starting pose. An ordinary trial belongs to no suite, and counts in each one that lists its
// setup. One that names a contest counts there alone.
import error
import format
import json { Json }
import sql { Row }
import unicode
import url
import server/db { Page, Tx }
import server/http { Created }
import server/owned
import server/row
import server/row_ids { Id }
import server/verbs { Verbs }
import ./access { Member, Supervisor, Trials }
import ./contests
import ./entries
import ./layout { Setup }
import ./methods
import ./names { TrialSetupName }
import ./suites

pub fn add_routes(edit router: http.Router<access.Bearer>) {
  router.change("POST /trials", log_trial)
  router.read("GET /trials", list_trials)
  router.change("POST /trials/:id/void", void_trial)
}

// The library ignores a parameter that no input reads. Here that could put a contest's trial among
// the ordinary ones.
fn check_params(request: http.Request, taken: [Str]) {
  query = request.target().cut('?').1 else return
  for param in url.parse_query(query) {
    if not taken.has(param.name) {
      fail error.with_field(
        error.bad_request("isn't a parameter that this route takes"),
        param.name,
      )
    }
  }
}

data NewTrial is Json {
  version_id: Int,
  robot: TrialSetupName,
  object: TrialSetupName,
  pose: TrialSetupName,
  success: Bool,
  contest_id: Int? = none,
}

// Fails with 400 if a name has a fault, with one exception. A suite that's older than the rule in
// names.stet may list such a setup, which then has to go on taking trials.
fn NewTrial.setup(self, edit tx: Tx) -> Setup {
  setup = Setup { robot: @robot.key, object: @object.key, pose: @pose.key }
  for (field, fault) in [
    ("robot", @robot.fault),
    ("object", @object.fault),
    ("pose", @pose.fault),
  ] {
    if fault is some(reason) and not suites.any_lists(edit tx, setup) {
      fail error.with_field(error.bad_request("{reason}"), field)
    }
  }

  setup
}

data Trial is Json, Row {
  id: Id<Trials>,
  version_id: Int,
  contest_id: Int?,
  robot: Text,
  object: Text,
  pose: Text,
  attempt: Int,  // 1 for the version's first trial at this setup, in its contest or outside any.
  success: Bool,
  logged_at: Moment,
}

// The server numbers the attempts, so a client can't backdate one. It can't go by their ids, since
// a trial may commit after one with a higher id, and would then push that one out of the quota.
fn log_trial(member: Member, edit tx: Tx, request: http.Request, new: NewTrial) -> Created<Trial> {
  check_params(request, [])
  setup = new.setup(edit tx)
  methods.check_owns_version(
    edit tx,
    member,
    new.version_id,
    "only a method's owner can log its trials",
  )

  if new.contest_id is some(contest_id) {
    entries.check_may_attempt(edit tx, contest_id, new.version_id, setup)
  }

  Setup { robot, object, pose } = setup
  own = access.own_trials(member)
  attempt = row.required(tx.one<Int>("""
    select coalesce(max(attempt), 0) + 1 from {own.where(access.in_contest(new.contest_id))}
    where version_id = {new.version_id} and robot = {robot} and object = {object} and pose = {pose}
    """))

  // If another request has just taken that number, `on conflict` has the transaction run again.
  // Without it, this trial would be refused as a duplicate.
  Created(row.required(tx.execute_one<Trial>("""
    insert into {own} (version_id, owner_id, contest_id, robot, object, pose, attempt, success)
    values (
      {new.version_id}, {member.id}, {new.contest_id}, {robot}, {object}, {pose}, {attempt}, {new.success})
    on conflict do nothing returning *
    """)))
}

// A trial, and its voiding if it has one.
data ListedTrial is Json, Row {
  trial: format.Flat<Trial>,
  voided_by: Int?,
  voided_at: Moment?,
  void_reason: Text?,
}

data Filter is http.Query { version_id: Int? = none }

fn list_trials(
  member: Member,
  request: http.Request,
  filter: Filter,
  paging: owned.Wanted<100>,
) -> Page<ListedTrial> {
  check_params(request, ["version_id", "limit", "after"])
  var trials = access.visible_trials(member)
  if filter.version_id is some(version_id) { trials = trials.where("version_id = {version_id}") }
  listed: sql.Rows<ListedTrial> =
    "select * from {trials} left join {access.voidings()} on voiding.trial_id = trial.id"
  db.page<ListedTrial>(listed, "id", paging.page())
}

type Reason = Text
  where it.char_count() <= 1000 and not unicode.trim(it).is_empty(), "must be 1 to 1000 characters"

data NewVoiding is Json { reason: Reason }

// The trial stays in the log, and the version's next valid attempt at that setup takes its place.
fn void_trial(supervisor: Supervisor, edit tx: Tx, id: Int, new: NewVoiding) {
  trial = error.found(tx.find<Trial>(access.all_trials(supervisor), id))
  if trial.contest_id is some(contest_id) { contests.load(edit tx, contest_id).check_open() }

  added = tx.execute_and_count("""
    insert into {access.own_voidings(supervisor)} (trial_id, voided_by, void_reason)
    values ({id}, {supervisor.id}, {new.reason})
    on conflict (trial_id) do nothing
    """)

  if added == 0 {
    fail error.conflict("that trial is already void", code: "already_void")
  }
}
