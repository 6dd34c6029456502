import keys
import tasks
import server/scenarios
import ./lab { add_version, admin, enroll, enter, refused, with_contest }

with scenarios, Keys, keys.KeyChecks = lab.fake_keys()

test "entries are named as in a ranking, and listed oldest version first" {
  with_contest(() => {
    (ann, bo) = (enroll("ann"), enroll("bo"))
    (pinch, scoop) = (add_version(ann, "pinch"), add_version(bo, "scoop"))
    expect bo.get("/contests/1").json_at("entries") == "[]"

    entered = enter(bo, scoop)
    expect entered.status() == 201
    expect entered.body
      == `{"version_id":2,"method":"scoop","version":"v1","owner_id":3,"remaining":6}`
    expect bo.get("/contests/1/entries/{pinch}").status() == 404

    expect enter(ann, pinch).status() == 201
    shown = bo.get("/contests/1")
    expect shown.text_at("entries.0.method") == "pinch"
      and shown.json_at("entries.1") == entered.body
    expect bo.get("/contests/1/entries/{pinch}").text_at("method") == "pinch"
    expect bo.get("/contests/9/entries/{pinch}").status() == 404
  })
}

test "only a student enters, and only a version of their own" {
  with_contest(() => {
    (ann, bo, prof) = (enroll("ann"), enroll("bo"), enroll("prof", "supervisor"))
    pinch = add_version(ann, "pinch")
    expect enter(bo, pinch).status() == 403 and enter(prof, pinch).status() == 403
    expect enter(prof, add_version(prof, "scoop")).status() == 403
    expect enter(ann, 99).status() == 404 and enter(ann, pinch, contest: 9).status() == 404
    expect ann.get("/contests/1").int_at("entries.size") == 0
  })
}

test "an account has one entry in each contest, even if it sends several at once" {
  with_contest(() => {
    ann = enroll("ann")
    versions = [add_version(ann, "pinch"), add_version(ann, "scoop")]
    statuses = tasks.map_index(4, at => enter(ann, versions[at % 2]).status())
    expect statuses.sorted() == [201, 409, 409, 409]
    for version in versions { expect refused(enter(ann, version)) == "409 already_entered" }

    shown = ann.get("/contests/1")
    expect shown.int_at("entries.size") == 1
    expect lab.open_contest(admin(), "Autumn").int_at("id") == 2
    expect enter(ann, shown.int_at("entries.0.version_id"), contest: 2).status() == 201
  })
}

fn left_at(family: Str, object: Str, remaining: Int) -> Text {
  setup = json.object().put("family", family).put("robot", "panda").put("object", object)
  setup.put("pose", "upright").put("remaining", remaining).finish()
}

test "anyone sees what an entry has left to run, in the suite's order" {
  with_contest(() => {
    (ann, bo) = (lab.contestant("ann"), lab.contestant("bo"))
    for object in ["towel", "bowl", "bowl"] { _ = lab.log_trial(ann, 1, object, true, contest: 1) }
    _ = lab.log_trial(ann, 1, "mug", true)

    (mug, towel) = (left_at("rigid", "mug", 2), left_at("cloth", "towel", 1))
    shown = bo.get("/contests/1/entries/1")
    expect shown.int_at("remaining") == 3 and shown.json_at("to_run") == "[{mug},{towel}]"

    expect lab.void(admin(), 2).status() == 204
    expect bo.get("/contests/1/entries/1").json_at("to_run")
      == "[{mug},{left_at("rigid", "bowl", 1)},{towel}]"
    listed = bo.get("/contests/1")
    expect listed.int_at("entries.0.remaining") == 4 and listed.int_at("entries.1.remaining") == 6
  })
}
