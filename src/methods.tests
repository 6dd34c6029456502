import keys
import server/scenarios
import ./lab { admin, enroll, named, with_server }

with scenarios, Keys, keys.KeyChecks = lab.fake_keys()

test "everyone sees a method, and only its owner adds versions" {
  with_server(() => {
    (ann, bo) = (enroll("ann"), enroll("bo"))
    id = ann.post("/methods", named("GraspNet")).int_at("id")
    path = "/methods/{id}/versions"
    expect ann.post(path, named("v1")).status() == 201
    expect bo.post(path, named("v2")).status() == 403
    expect admin().post(path, named("v2")).status() == 403

    expect bo.get("/methods").text_at("items.0.name") == "GraspNet"
    expect bo.get(path).json_at("items") == `[{"id":1,"method_id":1,"name":"v1"}]`
    expect bo.get("/methods/9/versions").status() == 404
    expect bo.post("/methods/9/versions", named("v1")).status() == 404
  })
}

test "a method's name is unique in the lab, and a version's in its method" {
  with_server(() => {
    (ann, bo) = (enroll("ann"), enroll("bo"))
    first = ann.post("/methods", named("GraspNet")).int_at("id")
    expect bo.post("/methods", named("graspnet")).text_at("code") == "name_taken"
    second = bo.post("/methods", named("Pinch")).int_at("id")

    expect ann.post("/methods/{first}/versions", named("v1")).status() == 201
    expect ann.post("/methods/{first}/versions", named("V1")).text_at("code") == "name_taken"
    expect bo.post("/methods/{second}/versions", named("v1")).status() == 201
  })
}

test "an account can have 100 methods and 100 versions" {
  with_server(() => {
    ann = enroll("ann")
    for n in 0..100 { _ = lab.add_version(ann, "method {n}") }
    expect ann.post("/methods", named("more")).text_at("code") == "over_quota"
    expect ann.post("/methods/1/versions", named("v2")).text_at("code") == "over_quota"
    expect lab.add_version(enroll("bo"), "more") == 101
  })
}
