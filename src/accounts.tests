import keys
import server/scenarios { anonymous }
import ./lab { enroll, admin, with_server }

with scenarios, Keys, keys.KeyChecks = lab.fake_keys()

test "only a supervisor adds accounts" {
  with_server(() => {
    body = `{"name":"Bo","role":"supervisor"}`
    expect anonymous().post("/accounts", body).status() == 401
    expect enroll("ann").post("/accounts", body).status() == 403
    expect enroll("prof", "supervisor").post("/accounts", body).status() == 201
  })
}

test "an account needs a role, and a name of its own" {
  with_server(() => {
    _ = enroll("ann")
    expect admin().post("/accounts", `{"name":"Ann ","role":"student"}`).status() == 409
    expect admin().post("/accounts", `{"name":" ","role":"student"}`).status() == 400
    expect admin().post("/accounts", `{"name":"bo"}`).status() == 400
  })
}
