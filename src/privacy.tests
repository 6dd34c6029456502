// What a student can and can't learn of a rival's trials. `two_worlds` plays a scene twice, with
// different secrets, and expects that no route sends the rival anything different.
import json
import keys
import server/scenarios { Reply, TestClient }
import server/two_worlds
import ./lab { add_version, admin, enroll, log_trial, suite_json, with_server }

with scenarios, Keys, keys.KeyChecks = lab.fake_keys()

// Ann's version 1 and Bo's version 2, in a suite with a quota of 1. Bo has matched every attempt
// that Ann will make, even on the sponge, which isn't in the suite.
fn rivals() -> (TestClient, TestClient) {
  expect admin().post("/suites", suite_json(1, 1, [("rigid", ["mug", "bowl"])])).status() == 201
  (ann, bo) = (enroll("ann"), enroll("bo"))
  expect add_version(ann, "pinch") == 1 and add_version(bo, "scoop") == 2
  _ = log_trial(ann, 1, "mug", true)
  for object in ["mug", "mug", "bowl", "sponge"] { _ = log_trial(bo, 2, object, false) }
  (ann, bo)
}

// `act` is given Ann, and true in one world and false in the other. It returns her trial.
fn expect_hidden_from_rival(act: concurrent fn(TestClient, Bool) -> Reply) {
  two_worlds.run(with_server, worlds => {
    (ann, bo) = rivals()
    secret = worlds.secretly_either(ann, [bo], () => act(ann, true), () => act(ann, false))
    worlds.also_get([
      "/methods/1/versions",
      "/suites/1/comparisons/1/2",
      "/suites/1/comparisons/2/1",
      "/suites/1/missing-trials?version_id=1",
      "/trials?version_id=1",
    ])

    expect log_trial(bo, 1, "mug", false).status() == 403
    expect lab.void(bo, secret.int_at("id")).status() == 403
  })
}

test "a rival can't learn how a rerun past the quota went" {
  set_time_limit(5m)
  expect_hidden_from_rival((ann, success) => log_trial(ann, 1, "mug", success))
}

test "a rival can't learn what was tried outside the suites, or how it went" {
  set_time_limit(5m)
  expect_hidden_from_rival((ann, success) => {
    log_trial(ann, 1, if success { "sponge" } else { "sock" }, success)
  })
}

test "a rival can't learn afterward how a voided trial went, or why it was voided" {
  set_time_limit(5m)
  expect_hidden_from_rival((ann, success) => {
    logged = log_trial(ann, 1, "bowl", success)
    reason = json.object().put("reason", if success { "nudged" } else { "power cut" }).finish()
    expect admin().post("/trials/{logged.int_at("id")}/void", reason).status() == 204
    logged
  })
}

// Both enter a contest on that suite. Bo finishes, and Ann has only the bowl left, so her attempt
// there decides the verdict. `act` makes it, as in `expect_hidden_from_rival`.
fn expect_hidden_in_contest(act: concurrent fn(TestClient, Bool) -> Reply) {
  two_worlds.run(with_server, worlds => {
    (ann, bo) = rivals()
    expect lab.open_contest(admin(), "Spring").status() == 201
    expect lab.enter(ann, 1).status() == 201 and lab.enter(bo, 2).status() == 201
    lab.log_all(bo, 2, "mug:F bowl:F", contest: 1)
    lab.log_all(ann, 1, "mug:F", contest: 1)

    secret = worlds.secretly_either(ann, [bo], () => act(ann, true), () => act(ann, false))
    worlds.also_get([
      "/contests/1/comparisons/1/2",
      "/contests/1/entries/1",
      "/methods/1/versions",
      "/suites/1/comparisons/1/2",
      "/suites/1/missing-trials?version_id=1",
      "/trials?version_id=1",
    ])

    expect log_trial(bo, 1, "bowl", false, contest: 1).status() == 403
    expect lab.void(bo, secret.int_at("id")).status() == 403
  })
}

test "a rival can't learn how a trial went while its contest is open" {
  set_time_limit(10m)
  expect_hidden_in_contest((ann, success) => log_trial(ann, 1, "bowl", success, contest: 1))
}

test "closing a contest doesn't show how a voided trial went" {
  set_time_limit(10m)
  expect_hidden_in_contest((ann, success) => {
    logged = log_trial(ann, 1, "bowl", success, contest: 1)
    expect lab.void(admin(), logged.int_at("id")).status() == 204
    expect lab.close(admin(), force: true).status() == 200
    logged
  })
}

// README.md warns of this.
test "a rival can read every outcome that counts, by failing with a throwaway version" {
  with_server(() => {
    outcomes = [true, false, false, true, true, true, false, true]
    objects = List.filled_by(outcomes.size, at => "object {at}")
    expect admin().post("/suites", suite_json(1, 1, [("rigid", objects)])).status() == 201
    (ann, bo) = (enroll("ann"), enroll("bo"))
    (pinch, probe) = (add_version(ann, "pinch"), add_version(bo, "probe"))
    for at, object in objects { _ = log_trial(ann, pinch, object, outcomes[at]) }

    var losses = 0
    for at, object in objects {
      _ = log_trial(bo, probe, object, false)
      seen = bo.get("/suites/1/comparisons/{probe}/{pinch}").int_at("losses")
      expect (seen > losses) == outcomes[at]
      losses = seen
    }
  })
}
