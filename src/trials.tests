import keys
import random
import tasks
import server/scenarios
import server/test_db
import ./lab {
  add_version, admin, enroll, contestant, refusal, refused, suite_reports, with_contest,
  with_server,
}

with scenarios, Keys, keys.KeyChecks = lab.fake_keys()

test "attempts are numbered for each version and setup, however the setup is spelled" {
  with_server(() => {
    ann = enroll("ann")
    (pinch, scoop) = (add_version(ann, "pinch"), add_version(ann, "scoop"))
    expect lab.log_trial(ann, pinch, "mug", false).int_at("attempt") == 1
    expect lab.log_trial(ann, pinch, "bowl", true).int_at("attempt") == 1
    expect lab.log_trial(ann, scoop, "mug", true).int_at("attempt") == 1

    again = lab.log_trial(ann, pinch, " MUG", true)
    expect again.int_at("attempt") == 2 and again.text_at("object") == "mug"
  })
}

test "only a method's owner logs its trials" {
  with_server(() => {
    (ann, bo) = (enroll("ann"), enroll("bo"))
    pinch = add_version(ann, "pinch")
    expect lab.log_trial(bo, pinch, "mug", false).status() == 403
    expect lab.log_trial(admin(), pinch, "mug", false).status() == 403
    expect lab.log_trial(ann, 99, "mug", false).status() == 404
    expect lab.log_trial(ann, pinch, "", false).status() == 400
    expect admin().get("/trials").int_at("items.size") == 0
  })
}

test "a student sees their own trials, and a supervisor everyone's" {
  with_server(() => {
    (ann, bo) = (enroll("ann"), enroll("bo"))
    (pinch, scoop) = (add_version(ann, "pinch"), add_version(bo, "scoop"))
    _ = lab.log_trial(ann, pinch, "mug", false)
    _ = lab.log_trial(bo, scoop, "bowl", true)

    expect bo.get("/trials").int_at("items.size") == 1
    expect bo.get("/trials?version_id={pinch}").int_at("items.size") == 0
    expect admin().get("/trials").int_at("items.size") == 2
    expect admin().get("/trials?version_id={scoop}").text_at("items.0.object") == "bowl"
  })
}

test "trials that are logged at once get different numbers" {
  with_server(() => {
    ann = enroll("ann")
    pinch = add_version(ann, "pinch")
    attempts = tasks.map_index(4, _ => lab.log_trial(ann, pinch, "mug", true).int_at("attempt"))
    expect attempts.sorted() == [1, 2, 3, 4]
  })
}

test "a retry doesn't use up a second attempt, even if a reply is lost" {
  with_server(() => {
    ann = enroll("ann")
    (pinch, retrying) = (add_version(ann, "pinch"), ann.with_header("idempotency-key", "k"))
    _ = simulate(only: [:lost_reply], () => lab.log_trial(retrying, pinch, "mug", false))
    expect lab.log_trial(retrying, pinch, "mug", false).int_at("attempt") == 1
    expect ann.get("/trials").int_at("items.size") == 1
  })
}

test "the database refuses to change or delete a trial" {
  with_server(() => {
    ann = enroll("ann")
    _ = lab.log_trial(ann, add_version(ann, "pinch"), "mug", false)
    with db.Pool = db.new_pool(), db.Db = test_db.of_scene() {
      expect db.execute("update trial set success = true") fails error.Error { status: 500, .. }
      expect db.execute("delete from trial") fails error.Error { status: 500, .. }
    }

    expect ann.get("/trials").json_at("items.0.success") == "false"
  })
}

// Goes around the routes, to add an attempt by version 1 at the mug.
fn insert_attempt(attempt: Int, owner_id: Int = 2, contest_id: Int? = none) -> Int {
  with db.Pool = db.new_pool(), db.Db = test_db.of_scene() {
    db.execute("""
      insert into trial (version_id, owner_id, robot, object, pose, attempt, success, contest_id)
      values (1, {owner_id}, 'panda', 'mug', 'upright', {attempt}, true, {contest_id})
      """)
  }
}

test "the database refuses a trial ahead of the first, in its place, or in another's name" {
  with_server(() => {
    ann = enroll("ann")
    _ = lab.log_trial(ann, add_version(ann, "pinch"), "mug", false)

    expect refusal(() => insert_attempt(0)) == "trial_attempt_check"
    expect refusal(() => insert_attempt(1)) == "trial_version_id_robot_object_pose_attempt_key"
    expect refusal(() => insert_attempt(2, owner_id: 1)) == "trial_owner_id_version_id_fkey"
    expect insert_attempt(2) == 1
  })
}

test "only a supervisor voids a trial, once and with a reason" {
  with_server(() => {
    ann = enroll("ann")
    id = lab.log_trial(ann, add_version(ann, "pinch"), "mug", false).int_at("id")
    expect lab.void(ann, id).status() == 403
    expect admin().post("/trials/{id}/void", `{"reason":" "}`).status() == 400
    expect lab.void(admin(), 99).status() == 404
    expect not ann.get("/trials").contains("void")

    supervisors = [admin(), enroll("prof", "supervisor")]
    statuses = tasks.map_index(2, i => lab.void(supervisors[i], id).status())
    expect statuses.sorted() == [204, 409]

    listed = ann.get("/trials")
    expect listed.int_at("items.0.voided_by") == if statuses[0] == 204 { 1 } else { 3 }
    expect listed.text_at("items.0.void_reason") == "The gripper's cable was loose."
  })
}

test "the database refuses a student's voiding, and keeps a supervisor's" {
  with_server(() => {
    ann = enroll("ann")
    id = lab.log_trial(ann, add_version(ann, "pinch"), "mug", false).int_at("id")
    with db.Pool = db.new_pool(), db.Db = test_db.of_scene() {
      expect db.execute(
        "insert into voiding values ({id}, 2, now(), 'unlucky')"
      ) fails error.Error { status: 500, .. }
      expect db.execute("insert into voiding values ({id}, 1, now(), 'power cut')") == 1
      expect db.execute("update voiding set void_reason = 'no'") fails error.Error {
        status: 500,
        ..,
      }

      expect db.execute("delete from voiding") fails error.Error { status: 500, .. }
    }
  })
}

// ## In a contest

test "a contest numbers its own attempts, and its trials are listed like any others" {
  with_contest(() => {
    (ann, bo) = (contestant("ann"), contestant("bo"))
    expect lab.open_contest(admin(), "Autumn").int_at("id") == 2
    expect lab.enter(ann, 1, contest: 2).status() == 201

    contests: List<Int?> = [none, 1, 1, none, 2, none]
    logged = contests.map(contest => lab.log_trial(ann, 1, "mug", true, contest))
    expect logged.map(reply => reply.int_at("attempt")) == [1, 1, 2, 2, 1, 3]
    expect logged[1].int_at("contest_id") == 1 and not logged[0].contains("contest_id")

    for reader in [ann, admin()] {
      expect reader.get("/trials?version_id=1").json_at("items.4") == logged[4].body
    }

    expect bo.get("/trials").int_at("items.size") == 0
  })
}

test "a trial whose contest_id is null is an ordinary one" {
  with_contest(() => {
    ann = contestant("ann")
    logged = ann.post("/trials", mug.replace("}", `,"contest_id":null}`))
    expect logged.status() == 201 and not logged.contains("contest_id")
    expect ann.get("/suites/1/win-table").int_at("rows.size") == 1
    expect ann.get("/contests/1/entries/1").int_at("remaining") == 6
  })
}

test "a contest's trial needs an entry, a listed setup and room, which a voiding makes" {
  with_contest(() => {
    (ann, bo) = (contestant("ann"), contestant("bo"))
    expect refused(lab.log_trial(ann, add_version(ann, "scoop"), "mug", true, 1))
      == "409 not_entered"
    expect lab.log_trial(ann, 1, "mugg", true, 1).status() == 400
    expect lab.log_trial(ann, 1, "mug", true, contest: 9).status() == 404
    expect lab.log_trial(ann, 99, "mug", true, 1).status() == 404
    expect lab.log_trial(bo, 1, "mug", true, 1).status() == 403

    for object in ["mug", " MUG"] {
      expect lab.log_trial(ann, 1, object, false, 1).status() == 201
    }

    expect refused(lab.log_trial(ann, 1, "mug", true, 1)) == "409 quota_full"
    expect admin().get("/trials").int_at("items.size") == 2

    expect lab.void(admin(), 1).status() == 204
    expect lab.log_trial(ann, 1, "mug", true, 1).int_at("attempt") == 3
    expect refused(lab.log_trial(ann, 1, "mug", true, 1)) == "409 quota_full"
  })
}

test "of twenty trials that arrive at once, a contest takes just the quota" {
  with_contest(() => {
    ann = contestant("ann")
    replies = tasks.map_index(20, _ => lab.log_trial(ann, 1, "mug", true, 1))
    expect replies.count(reply => reply.status() == 201) == 2
    expect replies
      .filter(reply => reply.status() != 201)
      .all(reply => refused(reply) == "409 quota_full")
    expect ann.get("/trials").int_at("items.size") == 2
  })
}

test "nothing that's logged or voided in a contest changes its suite's reports" {
  with_contest(() => {
    (ann, bo) = (contestant("ann"), contestant("bo"))
    _ = lab.log_trial(ann, 1, "mug", false)
    before = suite_reports()

    _ = lab.log_trial(ann, 1, "mug", true, 1)
    _ = lab.log_trial(bo, 2, "mug", true, 1)
    expect suite_reports() == before
    expect lab.void(admin(), 2).status() == 204 and suite_reports() == before
  })
}

test "the database refuses a contest's trial with no entry, or with a number that's taken" {
  with_contest(() => {
    _ = contestant("ann")
    expect lab.open_contest(admin(), "Autumn").int_at("id") == 2
    expect insert_attempt(1) == 1 and insert_attempt(1, contest_id: 1) == 1
    expect refusal(() => insert_attempt(1, contest_id: 1)) == "trial_in_contest"
    expect refusal(() => insert_attempt(1, contest_id: 2)) == "trial_contest_id_version_id_fkey"
  })
}

// ## Parameters in the address

const mug: Str = `{"version_id":1,"robot":"panda","object":"mug","pose":"upright","success":true}`

fn expect_refused_for(reply: scenarios.Reply, name: Str) {
  expect reply.status() == 400 and reply.text_at("field") == name
  expect reply.text_at("error") == "{name}: isn't a parameter that this route takes"
}

test "a contest that's named in the address doesn't get an ordinary trial" {
  with_contest(() => {
    ann = contestant("ann")
    lab.log_all(ann, 1, "mug:SFS")
    for body in [copy mug, mug.replace("}", `,"contest_id":1}`)] {
      expect_refused_for(ann.post("/trials?contest_id=1", body), "contest_id")
    }

    expect lab.records(ann) == "v1:3,2"
    expect ann.get("/contests/1/entries/1").int_at("remaining") == 6
    expect_refused_for(ann.get("/trials?contest_id=1"), "contest_id")
    expect_refused_for(ann.get("/trials?version=1"), "version")

    first = ann.get("/trials?version_id=1&limit=2")
    expect first.int_at("items.size") == 2 and first.int_at("items.1.id") == 2
    rest = ann.get("/trials?version_id=1&limit=2&after={first.text_at("next")}")
    expect rest.int_at("items.size") == 1 and rest.int_at("items.0.id") == 3
  })
}

// Each is a name as it's sent, and as it's read.
const strays: List<(Text, Text)> = [
  ("contest_id", "contest_id"),
  ("contest%5Fid", "contest_id"),
  ("success", "success"),
  ("Version_id", "Version_id"),
  ("version_id%5B%5D", "version_id[]"),
  ("limits", "limits"),
  ("lim", "lim"),
  ("after+", "after "),
  ("gr%C3%B6sse", "grösse"),
]

// The stray one goes anywhere among some that are taken, with a value, an empty one or none.
fn query_with(edit rng: random.Rng, stray: Str, taken: [Text]) -> Text {
  var params = taken.filter(_ => rng.below(2) == 0)
  params.insert(rng.below(params.size + 1), "{stray}{["=1", "=", ""][rng.below(3)]}")
  params.join("&")
}

test "logging and listing refuse any parameter that they don't take, and save nothing" {
  var rng = random.new(u64(each(0..4)))
  with_contest(() => {
    ann = contestant("ann").with_header("idempotency-key", "mug")
    for (sent, name) in strays {
      query = query_with(edit rng, sent, ["version_id=1", "limit=2", "after="])
      expect_refused_for(ann.get("/trials?{query}"), name)
      expect_refused_for(ann.post("/trials?{query_with(edit rng, sent, [])}", mug), name)
    }

    for name in ["version_id", "limit", "after"] {
      expect_refused_for(ann.post("/trials?{name}=1", mug), name)
    }

    expect ann.post("/trials?", mug).int_at("attempt") == 1
    expect ann.get("/trials?version%5Fid=1&&").int_at("items.size") == 1
    expect ann.get("/trials?version%5Fid=2").int_at("items.size") == 0
    expect ann.get("/methods?contest_id=1").status() == 200
  })
}
