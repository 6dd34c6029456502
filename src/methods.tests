import keys
import random
import server/scenarios { TestClient }
import ./lab { admin, enroll, log_all, log_trial, named, records, suite_reports, with_server }

with scenarios, Keys, keys.KeyChecks = lab.fake_keys()

test "everyone sees a method, and only its owner adds versions" {
  with_server(() => {
    (ann, bo) = (enroll("ann"), enroll("bo"))
    id = ann.post("/methods", named("GraspNet")).int_at("id")
    path = "/methods/{id}/versions"
    expect ann.post(path, named("v1")).status() == 201
    expect bo.post(path, named("v2")).status() == 403
    expect admin().post(path, named("v2")).status() == 403

    expect bo.get("/methods").text_at("items.0.name") == "GraspNet"
    expect bo.get(path).json_at("items")
      == `[{"id":1,"method_id":1,"name":"v1","trials":0,"successes":0}]`
    expect bo.get("/methods/9/versions").status() == 404
    expect bo.post("/methods/9/versions", named("v1")).status() == 404
  })
}

test "a method's name is unique in the lab, and a version's in its method" {
  with_server(() => {
    (ann, bo) = (enroll("ann"), enroll("bo"))
    first = ann.post("/methods", named("GraspNet")).int_at("id")
    expect bo.post("/methods", named("graspnet")).text_at("code") == "name_taken"
    second = bo.post("/methods", named("Pinch")).int_at("id")

    expect ann.post("/methods/{first}/versions", named("v1")).status() == 201
    expect ann.post("/methods/{first}/versions", named("V1")).text_at("code") == "name_taken"
    expect bo.post("/methods/{second}/versions", named("v1")).status() == 201
  })
}

test "an account can have 100 methods and 100 versions" {
  with_server(() => {
    ann = enroll("ann")
    for n in 0..100 { _ = lab.add_version(ann, "method {n}") }
    expect ann.post("/methods", named("more")).text_at("code") == "over_quota"
    expect ann.post("/methods/1/versions", named("v2")).text_at("code") == "over_quota"
    expect lab.add_version(enroll("bo"), "more") == 101
  })
}

// ## Track records

// Ann's method 1 has versions 1 and 2.
fn add_pinch() -> TestClient {
  ann = enroll("ann")
  expect lab.add_version(ann, "Pinch") == 1
  expect ann.post("/methods/1/versions", named("v2")).body == `{"id":2,"method_id":1,"name":"v2"}`
  ann
}

test "a version's track record has all of its valid trials" {
  lab.with_contest(() => {
    (ann, bo) = (add_pinch(), enroll("bo"))
    expect records(ann) == "v1:0,0 v2:0,0"

    log_all(ann, 1, "mug:SF bowl:S towel:FS")
    log_all(ann, 2, "mug:F")
    for reader in [ann, admin(), bo] { expect records(reader) == "v1:5,3 v2:1,0" }

    expect lab.void(admin(), 3).status() == 204
    for _ in 0..2 {
      log_all(ann.with_header("idempotency-key", "bowl"), 2, "bowl:S")
    }

    expect records(ann) == "v1:4,2 v2:2,1"
    reports = suite_reports()

    log_all(ann, 1, "mug:S sponge:F")
    expect records(ann) == "v1:6,3 v2:2,1"

    expect lab.enter(ann, 2).status() == 201
    log_all(ann, 2, "mug:SS", contest: 1)
    expect lab.refused(log_trial(ann, 2, "mug", true, contest: 1)) == "409 quota_full"
    for reader in [ann, admin()] { expect records(reader) == "v1:6,3 v2:4,3" }
    expect suite_reports() == reports

    next = ann.get("/methods/1/versions?limit=1").text_at("next")
    expect records(ann, "?limit=1") == "v1:6,3"
      and records(ann, "?limit=1&after={next}") == "v2:4,3"
    expect ann.get("/methods/9/versions").status() == 404
  })
}

test "a rival's counts have a trial only while it counts in a suite or a closed contest" {
  lab.with_contest(() => {
    (ann, bo) = (add_pinch(), enroll("bo"))
    expect lab.enter(ann, 2).status() == 201
    log_all(ann, 1, "mug:FSSS sponge:S")
    log_all(ann, 2, "mug:SS bowl:F", contest: 1)
    expect records(bo) == "v1:2,1 v2:0,0"

    // The third attempt at the mug takes the first one's place.
    expect lab.void(admin(), 1).status() == 204
    expect records(bo) == "v1:2,2 v2:0,0"

    // A new suite lists the sponge, and has a larger quota for the mug.
    wider = lab.suite_json(3, 1, [("all", ["mug", "sponge"])], name: "Summer")
    expect admin().post("/suites", wider).status() == 201
    expect records(bo) == "v1:4,4 v2:0,0"

    expect lab.void(admin(), 6).status() == 204 and lab.close(admin(), force: true).status() == 200
    for reader in [ann, admin(), bo] { expect records(reader) == "v1:4,4 v2:2,1" }
  })
}

test "successes outside the suites don't look like failures to a rival" {
  lab.with_contest(() => {
    (ann, bo) = (add_pinch(), enroll("bo"))
    log_all(ann, 1, "mug:S sponge:SSSSSSSSSS")
    expect records(ann) == "v1:11,11 v2:0,0"
    expect records(bo) == "v1:1,1 v2:0,0"
  })
}

test "a rival's two counts follow a voiding, a new suite and a closing together" {
  with_server(() => {
    spring = lab.suite_json(2, 1, [("rigid", ["mug", "red bowl"])])
    expect admin().post("/suites", spring).status() == 201
    (ann, bo) = (enroll("ann"), enroll("bo"))
    log_all(ann, lab.add_version(ann, "Pinch"), "mug:SFS sponge:SS")
    for reader in [ann, admin()] { expect records(reader) == "v1:5,4" }
    expect records(bo) == "v1:2,1"

    expect lab.void(admin(), 2).status() == 204
    expect records(ann) == "v1:4,4" and records(bo) == "v1:2,2"
    summer = lab.suite_json(1, 1, [("all", ["mug", "sponge"])], name: "Summer")
    expect admin().post("/suites", summer).status() == 201
    expect records(bo) == "v1:3,3"

    expect lab.open_contest(admin(), "Spring").status() == 201 and lab.enter(ann, 1).status() == 201
    log_all(ann, 1, "mug:SF", contest: 1)
    expect records(ann) == "v1:6,5" and records(bo) == "v1:3,3"
    expect lab.close(admin(), force: true).status() == 200
    expect records(bo) == "v1:5,4"
  })
}

// This doesn't ask which trials a reader is shown. Version 1 succeeds wherever version 2 fails, so
// if both counts cover the same trials, then each of those is a success for just one of them.
test "nobody is shown a failure or a success that didn't happen" {
  var rng = random.new(u64(each(0..4)))
  lab.with_contest(() => {
    (ann, bo, cy) = (lab.contestant("ann"), lab.contestant("bo"), enroll("cy"))
    for step in 1..=30 {
      (object, success) = (["mug", "bowl", "sponge"][rng.below(3)], rng.below(2) == 0)
      contest: Int? = if rng.below(3) == 0 { 1 } else { none }
      logged = [
        log_trial(ann, 1, object, success, contest),
        log_trial(bo, 2, object, not success, contest),
      ]
      if logged[0].status() == 201 and rng.below(5) == 0 {
        for trial in logged { expect lab.void(admin(), trial.int_at("id")).status() == 204 }
      }

      if step == 20 { expect lab.close(admin(), force: true).status() == 200 }
      for readers in [[ann, bo], [admin(), admin()], [bo, ann], [cy, cy]] {
        (first, second) =
          (readers[0].get("/methods/1/versions"), readers[1].get("/methods/2/versions"))
        successes = first.int_at("items.0.successes") + second.int_at("items.0.successes")
        expect first.int_at("items.0.trials") == successes
        expect second.int_at("items.0.trials") == successes
      }
    }
  })
}
