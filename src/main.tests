// Tests of the whole server.
import format
import json { Json }
import keys
import random
import server/scenarios { TestClient }
import ./lab { admin, enroll, named, with_server }
import ./model { Advice, Family, Logged, Model, Setup }

with scenarios, Keys, keys.KeyChecks = lab.fake_keys()

// ## Each report, against the model

data SeenVersion is Json { version_id: Int, method: Text, version: Text, owner_id: Int }

data SeenCell is Json {
  opponent_id: Int,
  verdict: Text,
  score: F64?,
  opponent_score: F64?,
  shared_setups: Int,
  complete_setups: Int,
  wins: Int,
  losses: Int,
  unrun: Int,
  opponent_unrun: Int,
}

data SeenRow is Json { version: format.Flat<SeenVersion>, against: List<SeenCell> }

data SeenPair is Json {
  version_id: Int,
  cell: format.Flat<SeenCell>,
  families: List<model.FamilyDetail>,
}

data SeenPlace is Json {
  version: format.Flat<SeenVersion>,
  rank: Int?,
  outranks: Int,
  won: Int,
  lost: Int,
  tied: Int,
  undecided: Int,
}

fn fetch<T: Json + Owned>(suite: Int, report: Str, field: Str) -> List<T> {
  json.decode<List<T>>(admin().get("/suites/{suite}/{report}").json_at(field))
}

fn is_near(seen: F64?, expected: F64?) -> Bool {
  ((seen else -1.0) - (expected else -1.0)).abs() < model.rounding
}

fn expect_cell(cell: SeenCell, a: Int, expected: Model) {
  b = cell.opponent_id
  expect cell.verdict == expected.verdict(a, b) and cell.shared_setups == expected.shared(a, b)
  expect cell.wins == expected.wins(a, b) and cell.losses == expected.wins(b, a)
  families = expected.by_family(a, b)
  expect cell.complete_setups == families.sum(family => family.complete_setups)
  expect cell.unrun == families.sum(family => family.unrun)
  expect cell.opponent_unrun == families.sum(family => family.opponent_unrun)
  expect is_near(cell.score, expected.score(a, b))
  expect is_near(cell.opponent_score, expected.score(b, a))
}

fn expect_win_table(suite: Int, expected: Model) {
  entered = expected.entrants()
  rows = fetch<SeenRow>(suite, "win-table", "rows")
  expect rows.map(row => row.version.value) == entered.map(id => described(id))
  for row in rows {
    a = row.version.value.version_id
    expect row.against.map(cell => cell.opponent_id) == entered.filter(other => other != a)
    for cell in row.against { expect_cell(cell, a, expected) }
  }
}

fn expect_ranking(suite: Int, expected: Model) {
  places = expected.entrants().map(id => SeenPlace {
    version: format.Flat(described(id)),
    rank: expected.rank(id),
    outranks: expected.outranks(id),
    won: expected.opponents(id, "win"),
    lost: expected.opponents(id, "loss"),
    tied: expected.opponents(id, "tie"),
    undecided: expected.opponents(id, "no_verdict"),
  })

  expect fetch<SeenPlace>(suite, "ranking", "ranking")
    == places.sorted_by(place => place.rank else 99)
}

// `version` needn't be an entrant.
fn expect_comparisons(suite: Int, version: Int, expected: Model) {
  for opponent in 1..=expected.versions {
    if opponent == version { continue }
    reply = admin().get("/suites/{suite}/comparisons/{version}/{opponent}")
    pair = json.decode_strict<SeenPair>(reply.body)
    expect pair.version_id == version and pair.cell.value.opponent_id == opponent
    expect pair.families == expected.by_family(version, opponent)
    expect_cell(pair.cell.value, version, expected)
  }
}

fn expect_missing_trials(suite: Int, version: Int, limit: Int, expected: Model) {
  everyones = expected.missing_trials(expected.entrants())
  expect fetch<Advice>(suite, "missing-trials?limit=1000", "missing_trials") == everyones
  expect fetch<Advice>(suite, "missing-trials?limit={limit}", "missing_trials")
    == everyones.first_items(limit)
  expect fetch<Advice>(suite, "missing-trials?version_id={version}", "missing_trials")
    == expected.missing_trials([version])
}

// The reports that are about one version are asked for a random one.
fn expect_results(edit rng: random.Rng, suite: Int, expected: Model) {
  expect_win_table(suite, expected)
  expect_ranking(suite, expected)
  expect_comparisons(suite, 1 + rng.below(expected.versions), expected)
  expect_missing_trials(suite, 1 + rng.below(expected.versions), 1 + rng.below(6), expected)
}

// ## A random lab

// Each setup has others that differ only in the robot, only in the object and only in the pose.
fn all_setups() -> List<Setup> {
  List.filled_by(8, n => Setup {
    robot: ["panda", "ur5"][n % 2],
    object: ["mug", "towel"][n / 2 % 2],
    pose: ["upright", "tipped"][n / 4],
  })
}

// The account that owns each version. The first two students have one method with several versions.
const owner_ids: List<Int> = [2, 3, 2, 4, 3, 2]

// Returns each version's owner.
fn add_versions() -> List<TestClient> {
  students = List.filled_by(3, at => enroll("student {at}"))
  for at, student in students { _ = student.post("/methods", named("method {at + 1}")) }
  List.filled_by(owner_ids.size, at => {
    method = owner_ids[at] - 1
    added = students[method - 1].post("/methods/{method}/versions", named("v{at + 1}"))
    expect added.int_at("id") == at + 1
    students[method - 1]
  })
}

// How a report shows a version that `add_versions` added.
fn described(id: Int) -> SeenVersion {
  owner_id = owner_ids[id - 1]
  SeenVersion { version_id: id, method: "method {owner_id - 1}", version: "v{id}", owner_id }
}

// Defines a suite whose families have these sizes, with the setups in a random order.
fn add_suite(edit rng: random.Rng, id: Int, sizes: [Int]) -> Model {
  var setups = all_setups(), families = List<Family>()
  rng.shuffle(edit setups)
  for at, size in sizes {
    name = ["rigid", "cloth", "shiny"][at]
    families.push(Family { name, setups: setups.split_off(setups.size - size) })
  }

  (quota, min_shared) = (1 + rng.below(3), 1 + rng.below(2))
  body = json.object()
    .put("name", "suite {id}")
    .put("quota", quota)
    .put("min_shared_per_family", min_shared)
    .put("families", families)
    .finish()
  expect admin().post("/suites", body).int_at("id") == id
  Model { families, quota, min_shared, versions: owner_ids.size }
}

fn post_trial(owner: TestClient, trial: Logged) -> Int {
  body = json.object()
    .put("version_id", trial.version)
    .put("success", trial.success)
    .put("robot", trial.setup.robot)
    .put("object", trial.setup.object)
    .put("pose", trial.setup.pose)
  owner.post("/trials", body.finish()).int_at("id")
}

// The results are compared as the log grows, from no verdicts to mostly full quotas. The two suites
// share setups, and the second is defined after many of its trials.
test "the server agrees with a plain model" {
  set_time_limit(5m)
  var rng = random.new(u64(each(0..12)))
  with_server(() => {
    owners = add_versions()
    var suites: List<Model> = [add_suite(edit rng, 1, [4, 2])], log = List<Logged>()

    // One version logs nothing, so that an entrant's id isn't always its place in the table.
    idle = 1 + rng.below(owners.size)
    active = List.filled_by(owners.size, at => at + 1).filter(version => version != idle)

    for step in 1..=140 {
      trial = Logged {
        version: active[rng.below(active.size)],
        setup: all_setups()[rng.below(8)],
        success: rng.below(2) == 0,
      }

      expect post_trial(owners[trial.version - 1], trial) == step
      log.push(trial)

      if rng.below(6) == 0 {
        at = rng.below(step)
        expect lab.void(admin(), at + 1).status() == if log[at].is_void { 409 } else { 204 }
        log[at].is_void = true
      }

      if step == 30 { suites.push(add_suite(edit rng, 2, [2, 3, 2])) }
      if step % 10 == 0 {
        for at, suite in suites { expect_results(edit rng, at + 1, Model { ..suite, log }) }
      }
    }
  })
}
