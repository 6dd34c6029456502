import keys
import server/scenarios
import ./lab { admin, enroll, open_contest, with_server }

with scenarios, Keys, keys.KeyChecks = lab.fake_keys()

test "only a supervisor opens a contest, on a suite and under a name of its own" {
  with_server(() => {
    lab.add_contest_suite()
    expect open_contest(enroll("ann"), "Spring").status() == 403
    expect open_contest(admin(), "Spring", suite_id: 9).status() == 404
    expect open_contest(admin(), " ").status() == 400

    // The suite has this name too.
    opened = open_contest(admin(), "Spring")
    expect opened.status() == 201
    expect opened.body == `{"id":1,"name":"Spring","suite_id":1,"status":"open"}`
    expect lab.refused(open_contest(admin(), "SPRING ")) == "409 name_taken"
    expect admin().get("/contests").int_at("items.size") == 1
  })
}

test "anyone sees the contests, in pages" {
  with_server(() => {
    lab.add_contest_suite()
    for name in ["Spring", "Autumn"] { expect open_contest(admin(), name).status() == 201 }

    ann = enroll("ann")
    first = ann.get("/contests?limit=1")
    expect first.json_at("items") == `[{"id":1,"name":"Spring","suite_id":1,"status":"open"}]`
    expect ann.get("/contests?after={first.text_at("next")}").text_at("items.0.name") == "Autumn"
    expect ann.get("/contests/2").text_at("name") == "Autumn"
    expect ann.get("/contests/3").status() == 404
  })
}
