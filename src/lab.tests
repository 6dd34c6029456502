// Helpers for scenes, which run the real server beside an empty database, on a simulated network
// and clock.
import error
import json { Json }
import keys { FakeKeys }
import server/db { Schema }
import server/scenarios { Reply, TestClient, as_user }
import server/test_db
import ./database
import ./main

const admin_token: Str = "the admin's token for tests"

// The test database accepts any client, so its password is empty.
pub fn fake_keys() -> FakeKeys {
  FakeKeys.with_keys([("DATABASE_URL", "".bytes), ("ADMIN_TOKEN", admin_token.bytes)])
}

pub fn with_server(scene: fn()) { test_db.run(main.main, database.Migrations.steps, scene) }

pub fn with_token(name: Str, token: Str) -> TestClient {
  as_user(name).with_header("authorization", "Bearer {token}")
}

pub fn admin() -> TestClient { with_token("admin", admin_token) }

pub fn enroll(name: Str, role: Str = "student") -> TestClient {
  body = json.object().put("name", name).put("role", role).finish()
  with_token(name, admin().post("/accounts", body).text_at("token"))
}

pub fn named(name: Str) -> Text { json.object().put("name", name).finish() }

// Adds a method with one version, and returns the version's id.
pub fn add_version(owner: TestClient, method: Str) -> Int {
  id = owner.post("/methods", named(method)).int_at("id")
  owner.post("/methods/{id}/versions", named("v1")).int_at("id")
}

pub fn trial_json(
  version_id: Int,
  object: Str,
  success: Bool,
  contest: Int? = none,
  robot: Str = "panda",
  pose: Str = "upright",
) -> Text {
  var setup = json.object().put("robot", robot).put("object", object).put("pose", pose)
  if contest is some(id) { setup = setup.put("contest_id", id) }
  setup.put("version_id", version_id).put("success", success).finish()
}

// Logs a trial on the robot "panda", with the object upright.
pub fn log_trial(
  owner: TestClient,
  version_id: Int,
  object: Str,
  success: Bool,
  contest: Int? = none,
) -> Reply {
  owner.post("/trials", trial_json(version_id, object, success, contest))
}

// Logs trials that are written as "mug:FS towel:S".
pub fn log_all(owner: TestClient, version_id: Int, trials: Str, contest: Int? = none) {
  for word in trials.words() {
    (object, outcomes) = word.cut(':')
    for letter in (outcomes else panic("a word has a colon")).bytes {
      expect log_trial(owner, version_id, object, letter == 'S', contest).status() == 201
    }
  }
}

pub fn void(client: TestClient, trial_id: Int) -> Reply {
  client.post("/trials/{trial_id}/void", `{"reason":"The gripper's cable was loose."}`)
}

data SetupBody is Json { robot: Text = "panda", object: Text, pose: Text = "upright" }
data FamilyBody is Json { name: Text, setups: List<SetupBody> }

// Each family is its name and its objects, which are set up as `log_trial` has them.
pub fn suite_json(
  quota: Int,
  min_shared: Int,
  families: [(Text, List<Text>)],
  name: Str = "Spring",
) -> Text {
  bodies = families.map(((family, objects)) => {
    FamilyBody { name: family, setups: objects.map(object => SetupBody { object }) }
  })

  suite = json.object().put("name", name).put("quota", quota)
  suite.put("min_shared_per_family", min_shared).put("families", bodies).finish()
}

// Suite 1, with three setups, a quota of 2 and a minimum of 1.
pub fn add_contest_suite() {
  families: List<(Text, List<Text>)> = [("rigid", ["mug", "bowl"]), ("cloth", ["towel"])]
  expect admin().post("/suites", suite_json(2, 1, families)).int_at("id") == 1
}

pub fn open_contest(client: TestClient, name: Str, suite_id: Int = 1) -> Reply {
  client.post("/contests", json.object().put("name", name).put("suite_id", suite_id).finish())
}

// The server has contest 1 open on that suite.
pub fn with_contest(scene: fn()) {
  with_server(() => {
    add_contest_suite()
    expect open_contest(admin(), "Spring").int_at("id") == 1
    scene()
  })
}

pub fn enter(client: TestClient, version_id: Int, contest: Int = 1) -> Reply {
  client.post("/contests/{contest}/entries", json.object().put("version_id", version_id).finish())
}

pub fn close(client: TestClient, contest: Int = 1, force: Bool = false) -> Reply {
  client.post("/contests/{contest}/close", if force { `{"force":true}` } else { "\{}" })
}

// Adds a student and a method, both called `name`, and enters its version in contest 1.
pub fn contestant(name: Str) -> TestClient {
  student = enroll(name)
  expect enter(student, add_version(student, name)).status() == 201
  student
}

// Each of suite 1's reports, in a lab that has versions 1 and 2.
pub fn suite_reports() -> List<Text> {
  reports: List<Text> = [
    "win-table", "ranking", "comparisons/1/2", "missing-trials", "missing-trials?version_id=2",
  ]
  reports.map(report => {
    reply = admin().get("/suites/1/{report}")
    expect reply.status() == 200
    reply.body
  })
}

// A contest's ranking, as in "bo:1 ann:null".
pub fn places(client: TestClient, contest: Int) -> Text {
  reply = client.get("/contests/{contest}/ranking")
  List
    .filled_by(reply.int_at("ranking.size"), at => {
      "{reply.text_at("ranking.{at}.method")}:{reply.json_at("ranking.{at}.rank")}"
    })
    .join(" ")
}

// Method 1's versions with their trials and successes, as in "v1:5,3 v2:1,0".
pub fn records(client: TestClient, query: Str = "") -> Text {
  reply = client.get("/methods/1/versions{query}")
  List
    .filled_by(reply.int_at("items.size"), at => {
      (trials, successes) =
        (reply.int_at("items.{at}.trials"), reply.int_at("items.{at}.successes"))
      "{reply.text_at("items.{at}.name")}:{trials},{successes}"
    })
    .join(" ")
}

// A refusal's status and code, as in "409 name_taken".
pub fn refused(reply: Reply) -> Text { "{reply.status()} {reply.text_at("code")}" }

// The name of the constraint or rule by which the database refuses a write.
pub fn refusal(write: fn() -> Int fails error.Error) -> Text {
  _ = write() catch e {
    return match e.cause {
      :constraint(name) | :duplicate(name) | :foreign_key(name) => name
      else => "{e.detail()}".trim_prefix("it broke the rule ")
    }
  }

  "accepted"
}
