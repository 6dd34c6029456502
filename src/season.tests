// Contests from start to end, through every route.
import keys
import sql
import tasks
import server/db { Schema }
import server/scenarios { TestClient }
import server/test_db
import ./database
import ./lab {
  add_version, admin, close, enroll, enter, log_all, log_trial, open_contest, places, refused,
  with_contest, with_server,
}
import ./main

with scenarios, Keys, keys.KeyChecks = lab.fake_keys()

// Ann's version is 1, Bo's is 2 and Cy's is 3.
data Students { ann: TestClient, bo: TestClient, cy: TestClient, di: TestClient }

const report_names: List<Text> = ["win-table", "ranking", "comparisons/1/2"]

fn reports(reader: TestClient, contest: Int = 1) -> List<Text> {
  report_names.map(name => {
    reply = reader.get("/contests/{contest}/{name}")
    expect reply.status() == 200
    reply.body
  })
}

// These fields of a comparison in the contest, as in "verdict=tie wins=2".
fn compared(pair: Str, fields: Str, contest: Int = 1) -> Text {
  reply = admin().get("/contests/{contest}/comparisons/{pair}")
  fields.words().map(field => "{field}={reply.json_at(field).trim_chars("\"")}").join(" ")
}

fn open_spring() -> Students {
  lab.add_contest_suite()
  (ann, bo, cy, di) = (enroll("ann"), enroll("bo"), enroll("cy"), enroll("di"))
  expect [add_version(ann, "ann"), add_version(bo, "bo"), add_version(cy, "cy")] == [1, 2, 3]
  log_all(ann, 1, "mug:SS bowl:SS towel:SS")

  expect open_contest(admin(), "Spring").status() == 201
  expect open_contest(admin(), "SPRING ").status() == 409
  for (student, version) in [(cy, 3), (bo, 2), (ann, 1)] {
    expect enter(student, version).status() == 201
  }

  shown = di.get("/contests/1")
  expect shown.int_at("entries.size") == 3
  for at, name in ["ann", "bo", "cy"] {
    expect shown.text_at("entries.{at}.method") == name
      and shown.int_at("entries.{at}.remaining") == 6
  }

  second = ann.post("/methods/1/versions", lab.named("v2")).int_at("id")
  expect refused(enter(ann, second)) == "409 already_entered"
  expect refused(log_trial(ann, second, "mug", true, contest: 1)) == "409 not_entered"
  expect open_contest(ann, "Summer").status() == 403 and close(ann).status() == 403
  expect enter(di, second).status() == 403
  expect enter(admin(), add_version(admin(), "admin")).status() == 403
  Students { ann, bo, cy, di }
}

fn ann_finishes(ann: TestClient) {
  expect log_trial(ann, 1, "mug", true, contest: 1).int_at("attempt") == 1
  log_all(ann, 1, "mug:S bowl:SF towel:FF", contest: 1)  // Her first at the towel is trial 11.
  expect refused(log_trial(ann, 1, "mug", true, contest: 1)) == "409 quota_full"
  expect log_trial(ann, 1, "mugg", true, contest: 1).status() == 400

  entry = ann.get("/contests/1/entries/1")
  expect entry.int_at("remaining") == 0 and entry.json_at("to_run") == "[]"
  expect log_trial(ann, 1, "mug", true).int_at("attempt") == 3
}

fn rivals_run(bo: TestClient, cy: TestClient) {
  log_all(bo, 2, "mug:FF bowl:SF towel:SF", contest: 1)
  log_all(cy, 3, "mug:SS bowl:S towel:SS", contest: 1)
  expect bo.get("/contests/1/entries/3").json_at("to_run")
    == `[{"family":"rigid","robot":"panda","object":"bowl","pose":"upright","remaining":1}]`
  for name in report_names { expect refused(bo.get("/contests/1/{name}")) == "403 sealed" }
  expect bo.get("/trials").int_at("items.size") == 6
  expect bo.get("/trials?version_id=3").int_at("items.size") == 0

  expect compared("1/2", "verdict score opponent_score wins losses")
    == "verdict=tie score=0.375 opponent_score=0.375 wins=2 losses=1"
  expect compared("1/3", "verdict shared_setups complete_setups wins losses opponent_unrun")
    == "verdict=no_verdict shared_setups=3 complete_setups=2 wins=0 losses=2 opponent_unrun=1"
  in_suite = bo.get("/suites/1/win-table")
  expect in_suite.int_at("rows.size") == 1 and in_suite.text_at("rows.0.method") == "ann"
}

fn rerun_towel(ann: TestClient) -> scenarios.Reply {
  log_trial(ann.with_header("idempotency-key", "towel"), 1, "towel", true, contest: 1)
}

// Returns the reply to Ann's fresh attempt.
fn void_and_rerun(ann: TestClient) -> Text {
  expect lab.void(admin(), 11).status() == 204
  expect ann.get("/contests/1/entries/1").int_at("remaining") == 1
  expect places(admin(), contest: 1) == "bo:1 ann:null cy:null"

  rerun = rerun_towel(ann)
  expect rerun.int_at("attempt") == 3
  expect compared("1/2", "verdict score opponent_score wins losses")
    == "verdict=win score=0.625 opponent_score=0.375 wins=3 losses=1"
  rerun.body
}

fn close_spring(students: Students, rerun_reply: Str) {
  Students { ann, bo, cy, di } = students
  expect refused(close(admin())) == "409 unfinished"
  expect bo.get("/contests/1").text_at("status") == "open"
  expect close(admin(), force: true).text_at("status") == "closed"
  expect places(bo, contest: 1) == "ann:1 bo:2 cy:null"

  (final, log) = (reports(bo), admin().get("/trials").body)
  expect refused(log_trial(cy, 3, "bowl", true, contest: 1)) == "409 contest_closed"
  expect refused(enter(di, add_version(di, "di"))) == "409 contest_closed"
  expect refused(lab.void(admin(), bo.get("/trials").int_at("items.0.id"))) == "409 contest_closed"
  expect refused(close(admin(), force: true)) == "409 contest_closed"
  retried = rerun_towel(ann)
  expect retried.status() == 201 and retried.body == rerun_reply
  expect admin().get("/trials").body == log

  expect log_trial(cy, 3, "bowl", true).status() == 201 and lab.void(admin(), 1).status() == 204
  expect reports(bo) == final
}

fn hold_autumn(ann: TestClient, bo: TestClient) {
  spring = reports(bo)
  autumn = open_contest(admin(), "Autumn").int_at("id")
  expect enter(ann, 1, contest: autumn).int_at("remaining") == 6
  log_all(ann, 1, "mug:FF bowl:FF towel:FF", contest: autumn)
  expect enter(bo, 2, contest: autumn).status() == 201
  expect close(admin(), contest: autumn, force: true).status() == 200

  expect places(bo, contest: autumn) == "ann:1 bo:null"
  expect compared("1/2", "verdict shared_setups", contest: autumn)
    == "verdict=no_verdict shared_setups=0"
  expect bo.get("/contests/{autumn}/comparisons/1/3").status() == 404
  expect reports(bo) == spring
}

test "two contests on one suite, from opening to final results" {
  with_server(() => {
    students = open_spring()
    ann_finishes(students.ann)
    rivals_run(students.bo, students.cy)
    close_spring(students, void_and_rerun(students.ann))
    hold_autumn(students.ann, students.bo)
  })
}

test "a trial or a voiding that races a closing is in the results straight after it, or is refused" {
  set_time_limit(5m)
  with_contest(() => {
    (ann, bo) = (lab.contestant("ann"), lab.contestant("bo"))
    log_all(ann, 1, "mug:S bowl:S towel:S", contest: 1)
    log_all(bo, 2, "mug:FF bowl:FF towel:FF", contest: 1)

    (logged, voided, straight_after) = simulate(
      only: [],
      () => tasks.all(
        () => tasks.map(["mug", "towel"], object => log_trial(ann, 1, object, true, contest: 1)),
        () => tasks.map([4, 6], id => lab.void(admin(), id)),
        () => {
          expect close(admin(), force: true).status() == 200
          bo.get("/contests/1/comparisons/1/2")
        },
      ),
    )

    (trials, voidings) =
      (logged.count(reply => reply.status() == 201), voided.count(reply => reply.status() == 204))
    refusals = (logged + voided).filter(reply => reply.status() >= 300).map(reply => refused(reply))
    expect refusals == List.filled(4 - trials - voidings, "409 contest_closed")
    expect straight_after.int_at("wins") == 3 + trials
    expect straight_after.int_at("opponent_unrun") == voidings
    expect bo.get("/contests/1/comparisons/1/2").body == straight_after.body
  })
}

// How many migrations come before "create_contest". New ones go at the end, so this doesn't change.
const steps_before_contests = 21

// Ann's version 1 and Bo's version 2 on a suite, as they were saved before there were contests.
const old_rows: List<Sql> = [
  """
    insert into account (name, name_key, role, token_hash)
    values ('ann', 'ann', 'student', null), ('bo', 'bo', 'student', null)
    """,
  "insert into method (owner_id, name, name_key) values (2, 'ann', 'ann'), (3, 'bo', 'bo')",
  "insert into version (method_id, owner_id, name, name_key) values (1, 2, 'v1', 'v1'), (2, 3, 'v1', 'v1')",
  "insert into suite (name, name_key, quota, min_shared_per_family) values ('Old', 'old', 1, 1)",
  "insert into suite_setup values (1, 0, 'rigid', 'panda', 'mug', 'upright')",
  """
    insert into trial (version_id, owner_id, robot, object, pose, attempt, success, logged_at) values
      (1, 2, 'panda', 'mug', 'upright', 1, false, '2026-01-01Z'),
      (1, 2, 'panda', 'mug', 'upright', 2, true, '2026-01-01Z'),
      (2, 3, 'panda', 'mug', 'upright', 1, false, '2026-01-01Z')
    """,
  "insert into voiding values (1, 1, now(), 'power cut')",
]

test "a database from before there were contests keeps its results, and can hold one" {
  test_db.run(
    main.main,
    database.Migrations.steps[..steps_before_contests],
    inserts: old_rows,
    () => {
      ann = lab.with_token("ann", admin().post("/accounts/2/token", "").text_at("token"))
      expect ann.get("/trials").json_at("items.1")
        == `{"id":2,"version_id":1,"robot":"panda","object":"mug","pose":"upright",`
          + `"attempt":2,"success":true,"logged_at":"2026-01-01T00:00:00.000Z"}`
      expect lab.records(ann) == "v1:1,1"
      before = ann.get("/suites/1/win-table")
      expect before.json_at("rows.0.against.0")
        == `{"opponent_id":2,"verdict":"win","score":1,"opponent_score":0,"shared_setups":1,`
          + `"complete_setups":1,"wins":1,"losses":0,"unrun":0,"opponent_unrun":0}`

      expect open_contest(admin(), "Spring").status() == 201
      expect enter(ann, 1).int_at("remaining") == 1
      expect log_trial(ann, 1, "mug", false, contest: 1).int_at("attempt") == 1
      expect close(admin()).status() == 200 and places(ann, contest: 1) == "ann:1"
      expect log_trial(ann, 1, "mug", false).int_at("attempt") == 3
      expect ann.get("/suites/1/win-table").body == before.body
    },
  )
}
