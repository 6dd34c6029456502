import keys
import server/access_test { Customer }
import server/request_search
import server/scenarios
import server/test_db
import ./lab { add_version, admin, enroll, log_trial, suite_json, with_server }

with scenarios, Keys, keys.KeyChecks = lab.fake_keys()

const supervisor_routes: List<Text> = [
  "/accounts/*",
  "POST /suites",
  "POST /contests",
  "POST /contests/:id/close",
  "POST /trials/:id/void",
]

fn with_suite(scene: fn()) {
  with_server(() => {
    expect admin().post("/suites", suite_json(2, 1, [("rigid", ["mug", "bowl"])])).status() == 201
    expect lab.open_contest(admin(), "Spring").status() == 201
    scene()
  })
}

fn set_up_student(name: Str) -> Customer {
  student = enroll(name)
  (first, second) = (add_version(student, "first {name}"), add_version(student, "second {name}"))
  _ = log_trial(student, first, "mug", true)
  _ = log_trial(student, second, "mug", false)
  _ = log_trial(student, second, "bowl", false)
  _ = lab.void(admin(), log_trial(student, first, "toy of {name}", false).int_at("id"))
  _ = admin().post("/suites", suite_json(1, 1, [("rigid", ["mug"])], name))
  _ = lab.open_contest(admin(), name)
  _ = lab.enter(student, first)
  _ = log_trial(student, first, "bowl", true, contest: 1)
  _ = student.get("/contests/1/entries/{first}")
  rival = enroll("rival of {name}")
  entered = lab.enter(rival, add_version(rival, "rival of {name}")).int_at("version_id")
  _ = admin().get("/contests/1/comparisons/{first}/{entered}")
  _ = student.get("/suites/1/comparisons/{first}/{second}")
  _ = student.get("/trials?after={student.get("/trials?limit=1").text_at("next")}")

  Customer {
    people: [student],
    staff: [admin()],
    staff_only: supervisor_routes,
    never_changes: [
      ([student], "select * from voiding"),
      ([student], "select * from suite"),
      ([student], "select * from contest"),
    ],
  }
}

// This finds each route by itself, including any that are added later.
test "no route lets a student reach another's trials, or act as a supervisor" {
  set_time_limit(5m)
  access_test.run(with_suite, set_up_student, read_rows: test_db.rows, [
    :shared_reply("GET /methods"),
    :shared("GET /methods/:id/versions"),
    :shared("GET /suites/*"),
    :shared("GET /contests/*"),
  ])
}

test "no request gets a 500" (seed: request_search.Seed) {
  set_time_limit(5m)
  request_search.run(with_suite, seed, set_up_student)
}
