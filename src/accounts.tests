import keys
import server/scenarios { anonymous }
import ./lab { enroll, admin, with_server }

with scenarios, Keys, keys.KeyChecks = lab.fake_keys()

test "only a supervisor adds accounts" {
  with_server(() => {
    body = `{"name":"Bo","role":"supervisor"}`
    expect anonymous().post("/accounts", body).status() == 401
    expect enroll("ann").post("/accounts", body).status() == 403
    expect enroll("prof", "supervisor").post("/accounts", body).status() == 201
  })
}

test "an account needs a role, and a name of its own" {
  with_server(() => {
    _ = enroll("ann")
    expect admin().post("/accounts", `{"name":"Ann ","role":"student"}`).status() == 409
    expect admin().post("/accounts", `{"name":" ","role":"student"}`).status() == 400
    expect admin().post("/accounts", `{"name":"bo"}`).status() == 400
  })
}

test "a new token ends the last one" {
  with_server(() => {
    prof = enroll("prof", "supervisor")
    expect prof.get("/accounts").text_at("items.1.name") == "prof"
    expect enroll("ann").post("/accounts/2/token", "").status() == 403

    token = admin().post("/accounts/2/token", "").text_at("token")
    expect prof.get("/accounts").status() == 401
    expect lab.with_token("prof", token).get("/accounts").status() == 200

    expect admin().post("/accounts/1/token", "").status() == 409
    expect admin().post("/accounts/99/token", "").status() == 404
  })
}
