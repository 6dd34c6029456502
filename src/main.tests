// Tests of the whole server.
import json { Json }
import keys
import random
import server/scenarios { TestClient }
import ./lab { admin, enroll, named, with_server }
import ./model { Advice, Family, Logged, Model, Setup }

with scenarios, Keys, keys.KeyChecks = lab.fake_keys()

data SeenCell is Json {
  opponent_id: Int,
  verdict: Text,
  score: F64?,
  shared_setups: Int,
  wins: Int,
  losses: Int,
}

data SeenRow is Json { version_id: Int, against: List<SeenCell> }
data SeenPlace is Json { version_id: Int, rank: Int?, outranks: Int }

fn fetch<T: Json + Owned>(suite: Int, report: Str, field: Str) -> List<T> {
  json.decode<List<T>>(admin().get("/suites/{suite}/{report}").json_at(field))
}

fn expect_results(suite: Int, expected: Model) {
  entered = expected.entrants()
  rows = fetch<SeenRow>(suite, "win-table", "rows")
  expect rows.map(row => row.version_id) == entered
  for row in rows {
    a = row.version_id
    expect row.against.map(cell => cell.opponent_id) == entered.filter(other => other != a)
    for cell in row.against {
      b = cell.opponent_id
      expect cell.verdict == expected.verdict(a, b) and cell.shared_setups == expected.shared(a, b)
      expect cell.wins == expected.wins(a, b) and cell.losses == expected.wins(b, a)
      expect ((cell.score else -1.0) - (expected.score(a, b) else -1.0)).abs() < model.rounding
    }
  }

  places = entered.map(id => SeenPlace {
    version_id: id,
    rank: expected.rank(id),
    outranks: expected.outranks(id),
  })

  expect fetch<SeenPlace>(suite, "ranking", "ranking")
    == places.sorted_by(place => place.rank else 99)
  expect fetch<Advice>(suite, "missing-trials?limit=1000", "missing_trials")
    == expected.missing_trials()
}

// ## A random lab

// Each setup has others that differ only in the robot, only in the object and only in the pose.
fn all_setups() -> List<Setup> {
  List.filled_by(8, n => Setup {
    robot: ["panda", "ur5"][n % 2],
    object: ["mug", "towel"][n / 2 % 2],
    pose: ["upright", "tipped"][n / 4],
  })
}

// The account that owns each version. The first two students have one method with several versions.
const owner_ids: List<Int> = [2, 3, 2, 4, 3, 2]

// Returns each version's owner.
fn add_versions() -> List<TestClient> {
  students = List.filled_by(3, at => enroll("student {at}"))
  for at, student in students { _ = student.post("/methods", named("method {at + 1}")) }
  List.filled_by(owner_ids.size, at => {
    method = owner_ids[at] - 1
    added = students[method - 1].post("/methods/{method}/versions", named("v{at + 1}"))
    expect added.int_at("id") == at + 1
    students[method - 1]
  })
}

// Defines a suite whose families have these sizes, with the setups in a random order.
fn add_suite(edit rng: random.Rng, id: Int, sizes: [Int]) -> Model {
  var setups = all_setups(), families = List<Family>()
  rng.shuffle(edit setups)
  for at, size in sizes {
    name = ["rigid", "cloth", "shiny"][at]
    families.push(Family { name, setups: setups.split_off(setups.size - size) })
  }

  (quota, min_shared) = (1 + rng.below(3), 1 + rng.below(2))
  body = json.object()
    .put("name", "suite {id}")
    .put("quota", quota)
    .put("min_shared_per_family", min_shared)
    .put("families", families)
    .finish()
  expect admin().post("/suites", body).int_at("id") == id
  Model { families, quota, min_shared, versions: owner_ids.size }
}

fn post_trial(owner: TestClient, trial: Logged) -> Int {
  body = json.object()
    .put("version_id", trial.version)
    .put("success", trial.success)
    .put("robot", trial.setup.robot)
    .put("object", trial.setup.object)
    .put("pose", trial.setup.pose)
  owner.post("/trials", body.finish()).int_at("id")
}

// The results are compared as the log grows, from no verdicts to mostly full quotas. The two suites
// share setups, and the second is defined after many of its trials.
test "the server agrees with a plain model" {
  set_time_limit(5m)
  var rng = random.new(u64(each(0..12)))
  with_server(() => {
    owners = add_versions()
    var suites: List<Model> = [add_suite(edit rng, 1, [4, 2])], log = List<Logged>()

    // One version logs nothing, so that an entrant's id isn't always its place in the table.
    idle = 1 + rng.below(owners.size)
    active = List.filled_by(owners.size, at => at + 1).filter(version => version != idle)

    for step in 1..=140 {
      trial = Logged {
        version: active[rng.below(active.size)],
        setup: all_setups()[rng.below(8)],
        success: rng.below(2) == 0,
      }

      expect post_trial(owners[trial.version - 1], trial) == step
      log.push(trial)

      if rng.below(6) == 0 {
        at = rng.below(step)
        expect lab.void(admin(), at + 1).status() == if log[at].is_void { 409 } else { 204 }
        log[at].is_void = true
      }

      if step == 30 { suites.push(add_suite(edit rng, 2, [2, 3, 2])) }
      if step % 10 == 0 {
        for at, suite in suites { expect_results(at + 1, Model { ..suite, log }) }
      }
    }
  })
}
