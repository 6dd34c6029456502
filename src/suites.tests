import json
import keys
import random
import server/scenarios
import ./lab { admin, enroll, suite_json, with_server }

with scenarios, Keys, keys.KeyChecks = lab.fake_keys()

test "a supervisor defines a suite, and everyone can read it" {
  with_server(() => {
    ann = enroll("ann")
    body = suite_json(3, 1, [("Rigid", ["Mug", "bowl"]), ("Cloth", ["towel"])])
    expect ann.post("/suites", body).status() == 403
    id = admin().post("/suites", body).int_at("id")
    expect admin().post("/suites", body).text_at("code") == "name_taken"

    suite = ann.get("/suites/{id}")
    expect suite.int_at("quota") == 3 and suite.int_at("min_shared_per_family") == 1
    expect suite.int_at("families.size") == 2 and suite.text_at("families.1.name") == "Cloth"
    expect suite.int_at("families.0.setups.size") == 2
    expect suite.json_at("families.0.setups.0")
      == `{"robot":"panda","object":"mug","pose":"upright"}`
    expect ann.get("/suites").int_at("items.size") == 1
    expect ann.get("/suites/99").status() == 404
  })
}

fn why_refused(body: Str) -> Text {
  reply = admin().post("/suites", body)
  expect reply.status() == 400
  reply.text_at("error")
}

test "a suite that couldn't be scored fairly is refused" {
  with_server(() => {
    expect why_refused(suite_json(0, 1, [("rigid", ["mug"])])).contains("quota")
    expect why_refused(suite_json(1, 0, [("rigid", ["mug"])])).contains("min_shared_per_family")
    expect why_refused(suite_json(1, 1, [])) == "a suite has 1 to 50 families"
    expect why_refused(suite_json(1, 1, [("rigid", [])]))
      .starts_with("families[0] has fewer setups")
    expect why_refused(suite_json(1, 2, [("rigid", ["mug", "bowl"]), ("cloth", ["towel"])]))
      .starts_with("families[1] has fewer setups")
    expect why_refused(suite_json(1, 1, [("rigid", ["mug"]), ("Rigid", ["bowl"])]))
      == "families[1] repeats a family's name"
    expect why_refused(suite_json(1, 1, [("rigid", ["mug"]), ("handled", ["pan", "MUG"])]))
      == "families[1].setups[1] is already in the suite"
    expect admin().get("/suites").int_at("items.size") == 0
  })
}

test "a suite over the limits is refused" {
  with_server(() => {
    objects = List.filled_by(2001, n => "object {n}")
    expect why_refused(suite_json(1, 1, [("rigid", objects)])) == "a suite has at most 2000 setups"

    families = List.filled_by(51, n => ("family {n}", copy objects[n..n + 1]))
    expect why_refused(suite_json(1, 1, families)) == "a suite has 1 to 50 families"
  })
}

// It has 1 to 100 characters, and often the most. Some of them grow or merge in a name's key.
fn odd_name(edit rng: random.Rng) -> Text {
  chars = "Aé ßẞİﬃΐΣ한\u{301}🤖".char_list()
  var name = "N"
  for _ in 0..min(rng.below(200), 99) { name.push_char(chars[rng.below(chars.size)]) }
  name
}

// A robot, an object or a pose can't have two spaces in a row inside it.
fn odd_setup_name(edit rng: random.Rng) -> Text { odd_name(edit rng).replace("  ", " A") }

fn post_suite(name: Str, families: [Family]) -> Int {
  body = json.object().put("name", name).put("quota", 1).put("min_shared_per_family", 1)
  admin().post("/suites", body.put("families", families).finish()).int_at("id")
}

test "a setup can be sent back as it's shown, in a suite or a trial, and is the same setup" {
  var rng = random.new(u64(each(0..4)))
  with_server(() => {
    typed = List.filled_by(8, _ => {
      Setup {
        robot: odd_setup_name(edit rng),
        object: odd_setup_name(edit rng),
        pose: odd_setup_name(edit rng),
      }
    })

    id = post_suite("typed", [Family { name: odd_name(edit rng), setups: typed }])
    shown = json.decode<Suite>(admin().get("/suites/{id}").body).families
    copy_id = post_suite("copied", shown)
    expect json.decode<Suite>(admin().get("/suites/{copy_id}").body).families == shown

    ann = enroll("ann")
    for method, setups in [typed, shown[0].setups] {
      version_id = lab.add_version(ann, "method {method}")
      for setup in setups {
        body = lab.trial_json(version_id, setup.object, true, robot: setup.robot, pose: setup.pose)
        expect ann.post("/trials", body).status() == 201
      }
    }

    expect ann.get("/suites/{id}/comparisons/1/2").int_at("shared_setups") == typed.size
  })
}
