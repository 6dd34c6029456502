import json
import keys
import random
import server/db
import server/scenarios { Reply }
import server/test_db
import ./lab { add_version, admin, enroll, log_trial, named, suite_json, trial_json, with_server }

with scenarios, Keys, keys.KeyChecks = lab.fake_keys()

test "a byte order mark doesn't lose a trial" {
  with_server(() => {
    ann = enroll("ann")
    body = trial_json(add_version(ann, "pinch"), "mug", true, robot: "\u{feff}panda")
    expect ann.post("/trials", body).status() == 400
    expect ann.get("/trials").int_at("items.size") == 0
  })
}

test "a zero-width space doesn't let a method pass for a rival's" {
  with_server(() => {
    expect enroll("ann").post("/methods", named("Pinch")).status() == 201
    expect enroll("bo").post("/methods", named("Pinch\u{200b}")).status() == 400
    expect admin().get("/methods").int_at("items.size") == 1
  })
}

test "names in other alphabets are still accepted" {
  with_server(() => {
    for name in ["Zürich", "Gefäß", "抓取"] {
      student = enroll(name)
      expect log_trial(student, add_version(student, name), name, true).status() == 201
    }
  })
}

// These go around the routes, to save what they used to accept.
fn add_old_names() {
  (method, object) = ("Pinch\u{200b}", "m\u{200b}ug")
  with db.Pool = db.new_pool(), db.Db = test_db.of_scene() {
    _ = db.execute(
      "insert into method (owner_id, name, name_key) values (2, {method}, {key(method)})"
    )
    _ = db.execute(
      "insert into suite (name, name_key, quota, min_shared_per_family) values ({method}, {key(method)}, 1, 1)"
    )
    _ = db.execute("insert into suite_setup values (1, 0, {method}, 'panda', {object}, 'upright')")
  }
}

test "a stored name with an invisible character still shows, and its setup still takes trials" {
  with_server(() => {
    (ann, bo) = (enroll("ann"), enroll("bo"))
    add_old_names()
    expect bo.get("/methods").text_at("items.0.name") == "Pinch\u{200b}"
    expect bo.get("/suites").text_at("items.0.name") == "Pinch\u{200b}"
    shown = bo.get("/suites/1").text_at("families.0.setups.0.object")
    expect shown == "m\u{200b}ug"

    expect ann.post("/methods/1/versions", named("v1")).int_at("id") == 1
    expect log_trial(ann, 1, shown, true).status() == 201
    scoop = add_version(bo, "scoop")
    expect bo.get("/suites/1/missing-trials?version_id={scoop}").text_at("missing_trials.0.object")
      == shown
    expect log_trial(bo, scoop, "M\u{200b}UG ", false).status() == 201

    expect bo.get("/suites/1/comparisons/1/{scoop}").text_at("verdict") == "win"
    expect bo.get("/suites/1/win-table").text_at("rows.0.method") == "Pinch\u{200b}"
    expect bo.get("/suites/1/ranking").text_at("ranking.0.method") == "Pinch\u{200b}"
  })
}

test "a contest on such a suite can be finished" {
  with_server(() => {
    ann = enroll("ann")
    add_old_names()
    scoop = add_version(ann, "scoop")
    expect lab.open_contest(admin(), "Spring").status() == 201
    expect lab.enter(ann, scoop).status() == 201

    shown = ann.get("/contests/1/entries/{scoop}").text_at("to_run.0.object")
    expect log_trial(ann, scoop, shown, true, contest: 1).status() == 201
    expect lab.close(admin()).status() == 200
  })
}

test "an old suite excuses only trials, and only at the whole setup that it lists" {
  with_server(() => {
    ann = enroll("ann")
    add_old_names()
    scoop = add_version(ann, "scoop")
    expect log_trial(ann, scoop, "mu\u{200b}g", true).text_at("field") == "object"
    for (robot, pose) in [("ur5", "upright"), ("panda", "tipped")] {
      body = trial_json(scoop, "m\u{200b}ug", true, robot: robot, pose: pose)
      expect ann.post("/trials", body).text_at("field") == "object"
    }

    expect admin().post("/suites", suite_json(1, 1, [("rigid", ["m\u{200b}ug"])])).text_at("field")
      == "families[0].setups[0].object"
  })
}

// ## Any invisible character, in any name

// Default_Ignorable_Code_Point in Unicode 17, as the first and last of each range.
const invisible_ranges: List<(Int, Int)> = [
  (0xad, 0xad),
  (0x34f, 0x34f),
  (0x61c, 0x61c),
  (0x115f, 0x1160),
  (0x17b4, 0x17b5),
  (0x180b, 0x180f),
  (0x200b, 0x200f),
  (0x202a, 0x202e),
  (0x2060, 0x206f),
  (0x3164, 0x3164),
  (0xfe00, 0xfe0f),
  (0xfeff, 0xfeff),
  (0xffa0, 0xffa0),
  (0xfff0, 0xfff8),
  (0x1bca0, 0x1bca3),
  (0x1d173, 0x1d17a),
  (0xe0000, 0xe0fff),
]

// Each route that takes names, and a body for it with each name's field between < and >.
const forms: List<(Text, Text)> = [
  ("/accounts", `{"name":"<name>","role":"student"}`),
  ("/methods", `{"name":"<name>"}`),
  ("/methods/1/versions", `{"name":"<name>"}`),
  ("/contests", `{"name":"<name>","suite_id":1}`),
  (
    "/trials",
    `{"version_id":1,"robot":"<robot>","object":"<object>","pose":"<pose>","success":true}`,
  ),
  (
    "/suites",
    `{"name":"<name>","quota":1,"min_shared_per_family":1,"families":[{"name":"<families[0].name>",`
      + `"setups":[{"robot":"<families[0].setups[0].robot>",`
      + `"object":"<families[0].setups[0].object>","pose":"<families[0].setups[0].pose>"}]}]}`,
  ),
]

fn fields_of(form: Str) -> List<Text> {
  form.split('<').list()[1..].map(rest => copy rest.cut('>').0)
}

fn saved_rows() -> List<List<Text?>> {
  test_db.rows("""
    select (select count(*) from account), (select count(*) from method), (select count(*) from version),
      (select count(*) from trial), (select count(*) from suite), (select count(*) from suite_setup),
      (select count(*) from contest)
    """)
}

// Sends the name in each field of each route in turn.
fn expect_refused_everywhere(name: Str) {
  before = saved_rows()
  for (path, form) in forms {
    for field in fields_of(form) {
      reply = admin().post(path, form.replace("\"<{field}>\"", json.quote(name)))
      expect reply.status() == 400 and reply.text_at("field") == field
      expect reply.text_at("error") == "{field}: has an invisible character"
    }
  }

  expect saved_rows() == before
}

test "the invisible characters that get pasted in are refused" {
  with_server(() => {
    expect add_version(admin(), "pinch") == 1
    for name in ["\u{feff}panda", "\u{ad}", "Pinch\u{200b}", "up\u{2060}right"] {
      expect_refused_everywhere(name)
    }
  })
}

test "no route saves a name with an invisible character, and each says where it is" {
  var rng = random.new(u64(each(0..4)))
  with_server(() => {
    expect add_version(admin(), "pinch") == 1
    for (first, last) in invisible_ranges {
      hidden = Char.of(u32(first + rng.below(last - first + 1))) else panic("it's a character")
      around: List<Text> = ["", "Pinch", " ", "ß".repeat(50)]
      expect_refused_everywhere("{around[rng.below(4)]}{hidden}{around[rng.below(4)]}")
    }
  })
}

// A name is checked as it's sent, and one that's shown as its key has to be accepted again.
test "a character is invisible exactly when Unicode says so, in a name and in its key" {
  set_time_limit(2m)
  for code in 0..=0x10ffff {
    name = "a{Char.of(u32(code)) else continue}"
    is_hidden = invisible_ranges.any(((first, last)) => first <= code <= last)
    expect is_visible(name) != is_hidden and is_visible(key(name)) != is_hidden
  }
}

// ## Whitespace in a setup

fn expect_stray_space(reply: Reply, field: Str) {
  expect reply.status() == 400 and reply.text_at("field") == field
  expect reply.text_at("error") == "{field}: has whitespace other than single plain spaces"
}

test "a stray space doesn't lose a trial" {
  with_server(() => {
    spring = suite_json(2, 1, [("rigid", ["mug", "red bowl"])])
    expect admin().post("/suites", spring).status() == 201
    ann = enroll("ann")
    pinch = add_version(ann, "pinch")
    for gap in ["  ", "\u{a0}", "\u{202f}", "\u{3000}"] {
      expect_stray_space(log_trial(ann, pinch, "red{gap}bowl", true), "object")
      summer = suite_json(2, 1, [("rigid", ["mug", "red{gap}bowl"])], name: "Summer")
      expect_stray_space(admin().post("/suites", summer), "families[0].setups[1].object")
    }

    padded = log_trial(ann, pinch, "\u{a0}Red bowl\u{a0}", true)
    expect padded.status() == 201
    expect padded.int_at("attempt") == 1 and padded.text_at("object") == "red bowl"
    expect lab.records(ann) == "v1:1,1" and lab.records(enroll("bo")) == "v1:1,1"
  })
}

// White_Space in Unicode 17, apart from the control characters and the two separators.
const blanks: Str = " \u{a0}\u{1680}\u{2000}\u{2001}\u{2002}\u{2003}\u{2004}\u{2005}\u{2006}\u{2007}\u{2008}\u{2009}\u{200a}\u{202f}\u{205f}\u{3000}"

const breaks: Str = "\t\n\u{b}\u{c}\r\u{85}\u{2028}\u{2029}"

fn draw_blanks(edit rng: random.Rng, count: Int) -> Text {
  all = blanks.char_list()
  List.filled_by(count, _ => "{all[rng.below(2) * rng.below(all.size)]}").join("")
}

test "no route saves a setup with any other whitespace inside, and each says where it is" {
  var rng = random.new(u64(each(0..2)))
  with_server(() => {
    expect add_version(admin(), "pinch") == 1
    before = saved_rows()
    alone = "{blanks[1..]}{breaks}".char_list().map(char => "{char}")
    for gap in alone + List.filled_by(6, at => draw_blanks(edit rng, 2 + at % 2)) {
      words = [["red", "bowl"], ["a red", "bowl"], ["red", "bowl lid"]][rng.below(3)]
      name = "{draw_blanks(edit rng, rng.below(2))}{words[0]}{gap}{words[1]}"
      for (path, form) in forms {
        for field in fields_of(form).filter(field => not field.ends_with("name")) {
          reply = admin().post(path, form.replace("\"<{field}>\"", json.quote(name)))
          expect_stray_space(reply, field)
        }
      }
    }

    expect saved_rows() == before
  })
}

test "whitespace is dropped from a setup's ends, and other names may have it anywhere" {
  var rng = random.new(u64(each(0..2)))
  with_server(() => {
    ann = enroll("ann  lee")
    pinch = add_version(ann, "pinch\u{a0}2")
    family: (Text, List<Text>) = ("very  rigid", ["  a red bowl\u{3000}"])
    suite = suite_json(100, 1, [family], name: "Spring\u{a0}27")
    expect admin().post("/suites", suite).status() == 201
    for attempt in 1..=10 {
      (start, end) = (draw_blanks(edit rng, rng.below(4)), draw_blanks(edit rng, rng.below(4)))
      expect log_trial(ann, pinch, "{start}a red bowl{end}", true).int_at("attempt") == attempt
    }

    expect lab.records(enroll("bo")) == "v1:10,10"
  })
}

// Goes around the routes, to save what they used to accept. Version 1 fails at the setup, and
// version 2 succeeds.
fn add_old_setup(object: Str) {
  with db.Pool = db.new_pool(), db.Db = test_db.of_scene() {
    _ = db.execute(
      "insert into suite (name, name_key, quota, min_shared_per_family) values ('Old', 'old', 2, 1)"
    )
    _ = db.execute("insert into suite_setup values (1, 0, 'rigid', 'panda', {object}, 'upright')")
    _ = db.execute("""
      insert into trial (version_id, owner_id, robot, object, pose, attempt, success)
      select id, owner_id, 'panda', {object}, 'upright', 1, id = 2 from version
      """)
  }
}

test "a stored setup with a stray space still shows, counts and takes trials" {
  object = each("red\u{a0}bowl", "red  bowl")
  with_server(() => {
    (ann, bo) = (enroll("ann"), enroll("bo"))
    expect add_version(ann, "pinch") == 1 and add_version(bo, "scoop") == 2
    add_old_setup(object)
    shown = ann.get("/suites/1").text_at("families.0.setups.0.object")
    expect shown == object and ann.get("/trials").text_at("items.0.object") == object
    expect ann.get("/suites/1/comparisons/2/1").int_at("wins") == 1
    expect ann.get("/suites/1/missing-trials").text_at("missing_trials.0.object") == object

    expect log_trial(ann, 1, shown, false).int_at("attempt") == 2
    expect log_trial(bo, 2, shown, true).int_at("attempt") == 2
    expect ann.get("/suites/1/comparisons/2/1").text_at("verdict") == "win"
    expect lab.open_contest(admin(), "Spring").status() == 201 and lab.enter(ann, 1).status() == 201
    expect log_trial(ann, 1, shown, true, contest: 1).int_at("attempt") == 1

    // That excuses neither another setup nor a new suite.
    expect_stray_space(ann.post("/trials", trial_json(1, shown, true, pose: "tipped")), "object")
    again = suite_json(1, 1, [("rigid", [shown])])
    expect_stray_space(admin().post("/suites", again), "families[0].setups[0].object")
  })
}

// A name is checked as it's sent, and stored as its key, so the two have to agree.
test "a character is stray whitespace exactly when Unicode says so, in a name and in its key" {
  set_time_limit(2m)
  strays = "{blanks[1..]}{breaks}".char_list()
  for code in 0..=0x10ffff {
    char = Char.of(u32(code)) else continue
    (name, is_stray) = ("a{char}b", strays.has(char))
    expect is_single_spaced(name) != is_stray and is_single_spaced(key(name)) != is_stray
  }
}
