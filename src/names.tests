import json
import keys
import random
import server/scenarios
import server/test_db
import ./lab { add_version, admin, enroll, named, with_server }

with scenarios, Keys, keys.KeyChecks = lab.fake_keys()

test "a byte order mark doesn't lose a trial" {
  with_server(() => {
    ann = enroll("ann")
    setup = json.object().put("robot", "\u{feff}panda").put("object", "mug").put("pose", "upright")
    body = setup.put("version_id", add_version(ann, "pinch")).put("success", true).finish()
    expect ann.post("/trials", body).status() == 400
    expect ann.get("/trials").int_at("items.size") == 0
  })
}

test "a zero-width space doesn't let a method pass for a rival's" {
  with_server(() => {
    expect enroll("ann").post("/methods", named("Pinch")).status() == 201
    expect enroll("bo").post("/methods", named("Pinch\u{200b}")).status() == 400
    expect admin().get("/methods").int_at("items.size") == 1
  })
}

// ## Any invisible character, in any name

// Default_Ignorable_Code_Point in Unicode 17, as the first and last of each range.
const invisible_ranges: List<(Int, Int)> = [
  (0xad, 0xad),
  (0x34f, 0x34f),
  (0x61c, 0x61c),
  (0x115f, 0x1160),
  (0x17b4, 0x17b5),
  (0x180b, 0x180f),
  (0x200b, 0x200f),
  (0x202a, 0x202e),
  (0x2060, 0x206f),
  (0x3164, 0x3164),
  (0xfe00, 0xfe0f),
  (0xfeff, 0xfeff),
  (0xffa0, 0xffa0),
  (0xfff0, 0xfff8),
  (0x1bca0, 0x1bca3),
  (0x1d173, 0x1d17a),
  (0xe0000, 0xe0fff),
]

// Each route that takes names, and a body for it with each name's field between < and >.
const forms: List<(Text, Text)> = [
  ("/accounts", `{"name":"<name>","role":"student"}`),
  ("/methods", `{"name":"<name>"}`),
  ("/methods/1/versions", `{"name":"<name>"}`),
  (
    "/trials",
    `{"version_id":1,"robot":"<robot>","object":"<object>","pose":"<pose>","success":true}`,
  ),
  (
    "/suites",
    `{"name":"<name>","quota":1,"min_shared_per_family":1,"families":[{"name":"<families[0].name>",`
      + `"setups":[{"robot":"<families[0].setups[0].robot>",`
      + `"object":"<families[0].setups[0].object>","pose":"<families[0].setups[0].pose>"}]}]}`,
  ),
]

fn fields_of(form: Str) -> List<Text> {
  form.split('<').list()[1..].map(rest => copy rest.cut('>').0)
}

fn saved_rows() -> List<List<Text?>> {
  test_db.rows("""
    select (select count(*) from account), (select count(*) from method), (select count(*) from version),
      (select count(*) from trial), (select count(*) from suite), (select count(*) from suite_setup)
    """)
}

// Sends the name in each field of each route in turn.
fn expect_refused_everywhere(name: Str) {
  before = saved_rows()
  for (path, form) in forms {
    for field in fields_of(form) {
      reply = admin().post(path, form.replace("\"<{field}>\"", json.quote(name)))
      expect reply.status() == 400 and reply.text_at("field") == field
      expect reply.text_at("error") == "{field}: has an invisible character"
    }
  }

  expect saved_rows() == before
}

test "no route saves a name with an invisible character, and each says where it is" {
  var rng = random.new(u64(each(0..4)))
  with_server(() => {
    expect add_version(admin(), "pinch") == 1
    for (first, last) in invisible_ranges {
      hidden = Char.of(u32(first + rng.below(last - first + 1))) else panic("it's a character")
      around: List<Text> = ["", "Pinch", " ", "ß".repeat(50)]
      expect_refused_everywhere("{around[rng.below(4)]}{hidden}{around[rng.below(4)]}")
    }
  })
}
