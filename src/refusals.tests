// Where each limit lies, how a refusal is worded, and which comes first if several apply.
import json
import keys
import server/scenarios { Reply, TestClient }
import ./lab { add_version, admin, enroll, enter, log_trial, refused, suite_json, trial_json }

with scenarios, Keys, keys.KeyChecks = lab.fake_keys()

const unfit: Str = "must be 1 to 100 characters, with no control characters"
const invisible: Str = "has an invisible character"
const stray_space: Str = "has whitespace other than single plain spaces"

// Suite 1 has the mug and the bowl. The scene is given Ann and Bo, who own versions 1 and 2.
fn with_rivals(scene: fn(TestClient, TestClient)) {
  lab.with_server(() => {
    expect admin().post("/suites", suite_json(2, 1, [("rigid", ["mug", "bowl"])])).status() == 201
    (ann, bo) = (enroll("ann"), enroll("bo"))
    expect add_version(ann, "pinch") == 1 and add_version(bo, "scoop") == 2
    scene(ann, bo)
  })
}

fn post_suite_of(object: Str, name: Str = "Summer", quota: Int = 1) -> Reply {
  admin().post("/suites", suite_json(quota, 1, [("rigid", [object])], name))
}

// The field that a 400 names.
fn bad_field(reply: Reply) -> Text {
  expect reply.status() == 400
  reply.text_at("field")
}

// A refusal's status and wording, as in "400 robot: has an invisible character".
fn worded(reply: Reply) -> Text { "{reply.status()} {reply.text_at("error")}" }

fn expect_object_refused(ann: TestClient, object: Str, message: Str) {
  (in_trial, in_suite) = (log_trial(ann, 1, object, true), post_suite_of(object))
  expect bad_field(in_trial) == "object" and worded(in_trial) == "400 object: {message}"
  field = "families[0].setups[0].object"
  expect bad_field(in_suite) == field and worded(in_suite) == "400 {field}: {message}"
}

test "an object has up to 100 characters, or 400 bytes if it's in its stored form" {
  with_rivals((ann, _) => {
    for at, object in ["a".repeat(400), "A".repeat(100)] {
      expect log_trial(ann, 1, object, true).status() == 201
      expect post_suite_of(object, "suite {at}").status() == 201
    }

    for object in ["a".repeat(401), "A".repeat(101), "\u{958}".repeat(100)] {
      expect_object_refused(ann, object, unfit)
    }

    method = ann.post("/methods", lab.named("a".repeat(101)))
    expect bad_field(method) == "name" and worded(method) == "400 name: {unfit}"
  })
}

test "an object with two faults gets the same message in a trial as in a suite" {
  with_rivals((ann, _) => {
    long = "A".repeat(101)
    expect_object_refused(ann, "{long}\u{200b}", invisible)
    expect_object_refused(ann, "red  bowl\u{200b}", invisible)
    expect_object_refused(ann, "{long}  b", stray_space)
    expect_object_refused(ann, "mug\t", unfit)
  })
}

test "a trial's first fault is named, but one that no suite could excuse comes before it" {
  with_rivals((ann, _) => {
    for (object, field) in [("mug\u{200b}", "robot"), ("", "object")] {
      expect bad_field(ann.post("/trials", trial_json(1, object, true, robot: "big  arm"))) == field
    }
  })
}

test "a malformed trial gets 400 ahead of a 403, a 404 or a closed contest" {
  with_rivals((ann, bo) => {
    expect lab.open_contest(admin(), "Spring").status() == 201 and enter(ann, 1).status() == 201
    expect lab.close(admin(), force: true).status() == 200

    expect bad_field(log_trial(ann, 1, "red  bowl", true, contest: 1)) == "object"
    for version in [1, 99] {
      expect bad_field(log_trial(bo, version, "red  bowl", true)) == "object"
    }

    mug = trial_json(1, "mug", true, contest: 1)
    expect bad_field(ann.post("/trials?x=1", mug)) == "x"
    expect refused(ann.post("/trials", mug)) == "409 contest_closed"
  })
}

test "each route has its own order for a missing contest or suite and its other refusals" {
  with_rivals((_, bo) => {
    expect lab.open_contest(admin(), "Spring").status() == 201
    expect worded(log_trial(bo, 1, "mug", true, contest: 9))
      == "403 only a method's owner can log its trials"

    expect enter(bo, 1, contest: 9).status() == 404
    expect worded(enter(bo, 1)) == "403 only a version's owner can enter it"
    expect enter(admin(), 99, contest: 9).status() == 403

    expect bo.get("/suites/9/comparisons/1/1").status() == 400
    expect bo.get("/suites/9/comparisons/1/2").status() == 404
  })
}

test "a quota, a reason and a list of missing trials may reach their limits, but not pass them" {
  with_rivals((ann, _) => {
    expect bad_field(post_suite_of("mug", quota: 101)) == "quota"
    expect post_suite_of("mug", quota: 100).status() == 201

    path = "/trials/{log_trial(ann, 1, "mug", true).int_at("id")}/void"
    reasons = [1001, 1000].map(size => json.object().put("reason", "é".repeat(size)).finish())
    expect bad_field(admin().post(path, reasons[0])) == "reason"
    expect admin().post(path, reasons[1]).status() == 204

    expect bad_field(ann.get("/suites/1/missing-trials?limit=1001")) == "limit"
    expect ann.get("/suites/1/missing-trials?limit=1000").status() == 200
  })
}

test "a key can't be used for another trial, except by another account" {
  with_rivals((ann, bo) => {
    keyed = bo.with_header("idempotency-key", "k")
    expect log_trial(keyed, 2, "bowl", false).status() == 201
    expect refused(log_trial(keyed, 2, "bowl", true)) == "409 key_reused"
    listed = bo.get("/methods/2/versions")
    expect listed.int_at("items.0.trials") == 1 and listed.int_at("items.0.successes") == 0

    hers = log_trial(ann.with_header("idempotency-key", "k"), 1, "bowl", true)
    expect hers.status() == 201 and hers.int_at("attempt") == 1
  })
}

// README.md warns of this.
test "a key lasts 24 hours, and a later resend uses up another attempt" {
  with_rivals((ann, _) => {
    keyed = ann.with_header("idempotency-key", "k")
    expect log_trial(keyed, 1, "mug", true).int_at("attempt") == 1
    scenarios.move_clock(23h)
    expect log_trial(keyed, 1, "mug", true).int_at("attempt") == 1
    scenarios.move_clock(2h)
    expect log_trial(keyed, 1, "mug", true).int_at("attempt") == 2
  })
}
