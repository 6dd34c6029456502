import keys
import tasks
import server/scenarios { anonymous }
import ./lab { enroll, admin, with_server }

with scenarios, Keys, keys.KeyChecks = lab.fake_keys()

test "only a supervisor adds accounts" {
  with_server(() => {
    body = `{"name":"Bo","role":"supervisor"}`
    expect anonymous().post("/accounts", body).status() == 401
    expect enroll("ann").post("/accounts", body).status() == 403
    expect enroll("prof", "supervisor").post("/accounts", body).status() == 201
  })
}

test "an account needs a role, and a name of its own" {
  with_server(() => {
    _ = enroll("ann")
    expect admin().post("/accounts", `{"name":"Ann ","role":"student"}`).status() == 409
    expect admin().post("/accounts", `{"name":" ","role":"student"}`).status() == 400
    expect admin().post("/accounts", `{"name":"bo"}`).status() == 400
  })
}

test "a new token ends the last one" {
  with_server(() => {
    prof = enroll("prof", "supervisor")
    expect prof.get("/accounts").text_at("items.1.name") == "prof"
    expect enroll("ann").post("/accounts/2/token", "").status() == 403

    token = admin().post("/accounts/2/token", "").text_at("token")
    expect prof.get("/accounts").status() == 401
    expect lab.with_token("prof", token).get("/accounts").status() == 200

    expect admin().post("/accounts/1/token", "").status() == 409
    expect admin().post("/accounts/99/token", "").status() == 404
  })
}

test "a request that's under way when its token is replaced saves nothing" {
  with_server(() => {
    slow = enroll("prof", "supervisor").with_slow_body(500ms)
    statuses = tasks.map_index(2, at => {
      if at == 0 {
        return slow.post("/accounts", `{"name":"spare","role":"supervisor"}`).status()
      }

      scenarios.wait(100ms)
      admin().post("/accounts/2/token", "").status()
    })

    expect statuses == [401, 201]
    expect admin().get("/accounts").int_at("items.size") == 2
  })
}

test "of two supervisors who shut each other out at once, only one succeeds" {
  with_server(() => {
    profs = [enroll("ada", "supervisor"), enroll("ben", "supervisor")]
    statuses = tasks.map_index(2, at => profs[at].post("/accounts/{3 - at}/token", "").status())
    expect statuses.sorted() == [201, 401]
  })
}

// NOTES.md warns of this.
test "a supervisor can log a student's trial by replacing their token, which locks them out" {
  with_server(() => {
    (ann, prof) = (enroll("ann"), enroll("prof", "supervisor"))
    pinch = lab.add_version(ann, "pinch")
    expect lab.log_trial(prof, pinch, "mug", false).status() == 403

    as_ann = lab.with_token("prof", prof.post("/accounts/2/token", "").text_at("token"))
    expect lab.log_trial(as_ann, pinch, "mug", false).int_at("attempt") == 1
    expect ann.get("/trials").status() == 401

    // The token has only the student's rights.
    expect lab.void(as_ann, 1).status() == 403
  })
}

test "a token is shown only when it's issued" {
  with_server(() => {
    (retrying, body) =
      (admin().with_header("idempotency-key", "k"), `{"name":"ann","role":"student"}`)
    token = retrying.post("/accounts", body).text_at("token")
    again = retrying.post("/accounts", body)
    expect again.status() == 409 and not again.contains(token)
    expect admin().get("/accounts").json_at("items.1") == `{"id":2,"name":"ann","role":"student"}`
  })
}

test "while the database is down a token gets 503, and it works again afterward" {
  with_server(() => {
    callers = [admin(), enroll("ann")]
    scenarios.set_peer("sql", :down)
    for caller in callers {
      expect caller.post("/methods", lab.named("pinch")).status() == 503
    }

    scenarios.set_peer("sql", :ok)
    scenarios.wait(10s)
    for caller in callers { expect caller.get("/methods").int_at("items.size") == 0 }
  })
}
