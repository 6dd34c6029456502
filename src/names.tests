import json
import keys
import server/scenarios
import ./lab { add_version, admin, enroll, named, with_server }

with scenarios, Keys, keys.KeyChecks = lab.fake_keys()

test "a byte order mark doesn't lose a trial" {
  with_server(() => {
    ann = enroll("ann")
    setup = json.object().put("robot", "\u{feff}panda").put("object", "mug").put("pose", "upright")
    body = setup.put("version_id", add_version(ann, "pinch")).put("success", true).finish()
    expect ann.post("/trials", body).status() == 400
    expect ann.get("/trials").int_at("items.size") == 0
  })
}

test "a zero-width space doesn't let a method pass for a rival's" {
  with_server(() => {
    expect enroll("ann").post("/methods", named("Pinch")).status() == 201
    expect enroll("bo").post("/methods", named("Pinch\u{200b}")).status() == 400
    expect admin().get("/methods").int_at("items.size") == 1
  })
}
