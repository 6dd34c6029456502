import keys
import random
import server/scenarios
import server/test_db
import ./lab { add_version, admin, enroll, suite_json, with_server }

with scenarios, Keys, keys.KeyChecks = lab.fake_keys()

// Logs a few attempts or hundreds for a version of the first student's, and has some of the first
// voided. Returns the valid outcomes. It goes around the route, which would be slow.
fn pile_up(edit rng: random.Rng, version_id: Int, object: Str) -> List<Bool> {
  outcomes = List.filled_by(1 + rng.below(6) + 500 * rng.below(2), _ => rng.below(2) == 0)
  _ = db.execute("""
    insert into trial (version_id, owner_id, robot, object, pose, attempt, success)
    select {version_id}, 2, 'panda', {object}, 'upright', attempt, success
    from unnest({outcomes}::boolean[]) with ordinality as logged (success, attempt)
    """)

  first_ids = db.all<Int>("""
    select id from trial where version_id = {version_id} and object = {object}
    order by attempt limit 6
    """)

  var valid = List<Bool>()
  for at, success in outcomes {
    if first_ids.get(at) is some(id) and rng.below(2) == 0 {
      expect lab.void(admin(), id).status() == 204
    } else {
      valid.push(success)
    }
  }

  valid
}

// No report can read trials except through this module (package.stet).
test "a report reads few rows, however much is logged past the quota or outside the suite" {
  var rng = random.new(u64(each(0..8)))
  with_server(() => {
    (ann, quota) = (enroll("ann"), 1 + rng.below(3))
    families: List<(Text, List<Text>)> = [("rigid", ["mug", "bowl"]), ("cloth", ["towel"])]
    expect admin().post("/suites", suite_json(quota, 1, families)).int_at("id") == 1

    var database = test_db.of_scene()
    database.set_max_result_bytes(8 << 10)  // That's about 70 trials.
    with db.Pool = db.new_pool(), db.Db = database {
      var sheets = List<Sheet>()
      for method in ["pinch", "scoop"] {
        id = add_version(ann, method)
        _ = pile_up(edit rng, id, "sponge")
        sheets.push(families.map(((_, objects)) => {
          objects.map(object => copy pile_up(edit rng, id, object).first_items(quota))
        }))
      }

      db.snapshot(tx => {
        suite = competitions.of_suite(edit tx, 1)
        expect [1, 2].map(id => load(edit tx, suite, id).sheet) == sheets
        expect load_all(edit tx, suite).map(entrant => entrant.sheet)
          == sheets.filter(sheet => sheet.any(family => family.any(setup => not setup.is_empty())))
      })
    }
  })
}
