// Tests of the whole server.
import format
import json { Json }
import keys
import random
import server/scenarios { Reply, TestClient }
import ./lab { admin, enroll, named, with_server }
import ./model { Advice, Family, Logged, Model, Setup }

with scenarios, Keys, keys.KeyChecks = lab.fake_keys()

// ## Each report, against the model

data SeenVersion is Json { version_id: Int, method: Text, version: Text, owner_id: Int }

data SeenCell is Json {
  opponent_id: Int,
  verdict: Text,
  score: F64?,
  opponent_score: F64?,
  shared_setups: Int,
  complete_setups: Int,
  wins: Int,
  losses: Int,
  unrun: Int,
  opponent_unrun: Int,
}

data SeenRow is Json { version: format.Flat<SeenVersion>, against: List<SeenCell> }

data SeenPair is Json {
  version_id: Int,
  cell: format.Flat<SeenCell>,
  families: List<model.FamilyDetail>,
}

data SeenPlace is Json {
  version: format.Flat<SeenVersion>,
  rank: Int?,
  outranks: Int,
  won: Int,
  lost: Int,
  tied: Int,
  undecided: Int,
}

// `path` is a suite's or a contest's.
fn fetch<T: Json + Owned>(path: Str, report: Str, field: Str) -> List<T> {
  json.decode<List<T>>(admin().get("{path}/{report}").json_at(field))
}

fn is_near(seen: F64?, expected: F64?) -> Bool {
  ((seen else -1.0) - (expected else -1.0)).abs() < model.rounding
}

fn expect_cell(cell: SeenCell, a: Int, expected: Model) {
  b = cell.opponent_id
  expect cell.verdict == expected.verdict(a, b) and cell.shared_setups == expected.shared(a, b)
  expect cell.wins == expected.wins(a, b) and cell.losses == expected.wins(b, a)
  families = expected.by_family(a, b)
  expect cell.complete_setups == families.sum(family => family.complete_setups)
  expect cell.unrun == families.sum(family => family.unrun)
  expect cell.opponent_unrun == families.sum(family => family.opponent_unrun)
  expect is_near(cell.score, expected.score(a, b))
  expect is_near(cell.opponent_score, expected.score(b, a))
}

fn expect_win_table(path: Str, expected: Model) {
  entered = expected.entrants()
  rows = fetch<SeenRow>(path, "win-table", "rows")
  expect rows.map(row => row.version.value) == entered.map(id => described(id))
  for row in rows {
    a = row.version.value.version_id
    expect row.against.map(cell => cell.opponent_id) == entered.filter(other => other != a)
    for cell in row.against { expect_cell(cell, a, expected) }
  }
}

fn expect_ranking(path: Str, expected: Model) {
  places = expected.entrants().map(id => SeenPlace {
    version: format.Flat(described(id)),
    rank: expected.rank(id),
    outranks: expected.outranks(id),
    won: expected.opponents(id, "win"),
    lost: expected.opponents(id, "loss"),
    tied: expected.opponents(id, "tie"),
    undecided: expected.opponents(id, "no_verdict"),
  })

  expect fetch<SeenPlace>(path, "ranking", "ranking")
    == places.sorted_by(place => place.rank else 99)
}

// `version` needn't be an entrant, except in a contest.
fn expect_comparisons(path: Str, version: Int, expected: Model) {
  for opponent in 1..=expected.versions {
    if opponent == version { continue }
    reply = admin().get("{path}/comparisons/{version}/{opponent}")
    if expected.contest is not none
        and not [version, opponent].all(id => expected.entries.has(id)) {
      expect reply.status() == 404
      continue
    }

    pair = json.decode_strict<SeenPair>(reply.body)
    expect pair.version_id == version and pair.cell.value.opponent_id == opponent
    expect pair.families == expected.by_family(version, opponent)
    expect_cell(pair.cell.value, version, expected)
  }
}

fn expect_missing_trials(path: Str, version: Int, limit: Int, expected: Model) {
  everyones = expected.missing_trials(expected.entrants())
  expect fetch<Advice>(path, "missing-trials?limit=1000", "missing_trials") == everyones
  expect fetch<Advice>(path, "missing-trials?limit={limit}", "missing_trials")
    == everyones.first_items(limit)
  expect fetch<Advice>(path, "missing-trials?version_id={version}", "missing_trials")
    == expected.missing_trials([version])
}

// The reports that are about one version are asked for a random one.
fn expect_results(edit rng: random.Rng, path: Str, expected: Model) {
  expect_win_table(path, expected)
  expect_ranking(path, expected)
  expect_comparisons(path, 1 + rng.below(expected.versions), expected)
  expect_missing_trials(path, 1 + rng.below(expected.versions), 1 + rng.below(6), expected)
}

data SeenRecord is Json { id: Int, trials: Int, successes: Int }

fn record_seen_by(reader: TestClient, version: Int) -> (Int, Int) {
  reply = reader.get("/methods/{owner_ids[version - 1] - 1}/versions")
  listed = json.decode<List<SeenRecord>>(reply.json_at("items"))
  seen = listed.first_where(each => each.id == version) else panic("its method lists a version")
  (seen.trials, seen.successes)
}

// `public` has the suites and the closed contests, each with the whole log.
fn expect_track_records(owners: [TestClient], public: [Model]) {
  log = public[0].log
  for version in 1..=owners.size {
    whole = model.track_record(log, version, _ => true)
    for reader in [owners[version - 1], admin()] { expect record_seen_by(reader, version) == whole }

    rival = owner_ids.find_where(id => id != owner_ids[version - 1]) else panic("there are three")
    expect record_seen_by(owners[rival], version)
      == model.track_record(log, version, at => public.any(results => results.counts(at)))
  }
}

// ## A random lab

// Each setup has others that differ only in the robot, only in the object and only in the pose.
fn all_setups() -> List<Setup> {
  List.filled_by(8, n => Setup {
    robot: ["panda", "ur5"][n % 2],
    object: ["mug", "towel"][n / 2 % 2],
    pose: ["upright", "tipped"][n / 4],
  })
}

// The account that owns each version. The first two students have one method with several versions.
const owner_ids: List<Int> = [2, 3, 2, 4, 3, 2]

// Returns each version's owner.
fn add_versions() -> List<TestClient> {
  students = List.filled_by(3, at => enroll("student {at}"))
  for at, student in students { _ = student.post("/methods", named("method {at + 1}")) }
  List.filled_by(owner_ids.size, at => {
    method = owner_ids[at] - 1
    added = students[method - 1].post("/methods/{method}/versions", named("v{at + 1}"))
    expect added.int_at("id") == at + 1
    students[method - 1]
  })
}

// How a report shows a version that `add_versions` added.
fn described(id: Int) -> SeenVersion {
  owner_id = owner_ids[id - 1]
  SeenVersion { version_id: id, method: "method {owner_id - 1}", version: "v{id}", owner_id }
}

// Defines a suite whose families have these sizes, with the setups in a random order.
fn add_suite(edit rng: random.Rng, id: Int, sizes: [Int]) -> Model {
  var setups = all_setups(), families = List<Family>()
  rng.shuffle(edit setups)
  for at, size in sizes {
    name = ["rigid", "cloth", "shiny"][at]
    families.push(Family { name, setups: setups.split_off(setups.size - size) })
  }

  (quota, min_shared) = (1 + rng.below(3), 1 + rng.below(2))
  body = json.object()
    .put("name", "suite {id}")
    .put("quota", quota)
    .put("min_shared_per_family", min_shared)
    .put("families", families)
    .finish()
  expect admin().post("/suites", body).int_at("id") == id
  Model { families, quota, min_shared, versions: owner_ids.size }
}

fn post_trial(owner: TestClient, trial: Logged) -> Reply {
  Setup { robot, object, pose } = trial.setup
  owner.post(
    "/trials",
    lab.trial_json(trial.version, object, trial.success, trial.contest, robot, pose),
  )
}

// The results are compared as the log grows, from no verdicts to mostly full quotas. The two suites
// share setups, and the second is defined after many of its trials.
test "the server agrees with a plain model" {
  set_time_limit(5m)
  var rng = random.new(u64(each(0..12)))
  with_server(() => {
    owners = add_versions()
    var suites: List<Model> = [add_suite(edit rng, 1, [4, 2])], log = List<Logged>()

    // One version logs nothing, so that an entrant's id isn't always its place in the table.
    idle = 1 + rng.below(owners.size)
    active = List.filled_by(owners.size, at => at + 1).filter(version => version != idle)

    for step in 1..=140 {
      trial = Logged {
        version: active[rng.below(active.size)],
        setup: all_setups()[rng.below(8)],
        success: rng.below(2) == 0,
      }

      expect post_trial(owners[trial.version - 1], trial).int_at("id") == step
      log.push(trial)

      if rng.below(6) == 0 {
        at = rng.below(step)
        expect lab.void(admin(), at + 1).status() == if log[at].is_void { 409 } else { 204 }
        log[at].is_void = true
      }

      if step == 30 { suites.push(add_suite(edit rng, 2, [2, 3, 2])) }
      if step % 10 == 0 {
        for at, suite in suites {
          expect_results(edit rng, "/suites/{at + 1}", Model { ..suite, log })
        }
      }

      if step % 20 == 0 {
        expect_track_records(owners, suites.map(suite => Model { ..suite, log }))
      }
    }
  })
}

// ## Contests in a random lab

data SeenEntry is Json { version: format.Flat<SeenVersion>, remaining: Int }

fn expect_contest(edit rng: random.Rng, id: Int, expected: Model) {
  path = "/contests/{id}"
  expect_win_table(path, expected)
  expect_ranking(path, expected)
  expect_comparisons(path, 1 + rng.below(expected.versions), expected)

  entries = expected.entrants().map(version => {
    to_run = expected.to_run(version)
    expect fetch<model.ToRun>(path, "entries/{version}", "to_run") == to_run
    SeenEntry {
      version: format.Flat(described(version)),
      remaining: to_run.sum(each => each.remaining),
    }
  })

  expect json.decode<List<SeenEntry>>(admin().get(path).json_at("entries")) == entries
}

fn outcome_of(reply: Reply) -> Text {
  if reply.status() == 409 { reply.text_at("code") } else { "{reply.status()}" }
}

// A suite, and contests 1 and 2 on it, with what should have been saved.
data Season { suite: Model, owners: List<TestClient>, entries: List<List<Int>>, closed: List<Int> }

fn Season.contest(self, id: Int) -> Model {
  Model { ..copy @suite, contest: id, entries: @entries[id - 1] }
}

fn Season.try_entering(edit self, id: Int, version: Int) {
  has_entry = @entries[id - 1].any(other => owner_ids[other - 1] == owner_ids[version - 1])
  expected = if @closed.has(id) {
    "contest_closed"
  } else if has_entry {
    "already_entered"
  } else {
    "201"
  }

  expect outcome_of(lab.enter(@owners[version - 1], version, id)) == expected
  if expected == "201" { @entries[id - 1].push(version) }
}

fn Season.outcome_of_logging(self, trial: Logged) -> Str {
  id = trial.contest else return "201"
  if @closed.has(id) { return "contest_closed" }
  if not @entries[id - 1].has(trial.version) { return "not_entered" }
  if not @suite.families.any(family => family.setups.has(trial.setup)) { return "400" }
  if @contest(id).remaining(trial.version, trial.setup) == 0 { "quota_full" } else { "201" }
}

fn Season.try_logging(edit self, trial: Logged) {
  (expected, reply) =
    (copy @outcome_of_logging(trial), post_trial(@owners[trial.version - 1], trial))
  expect outcome_of(reply) == expected
  if expected != "201" { return }

  @suite.log.push(trial)
  expect reply.int_at("attempt") == @suite.log.count(other => {
    (other.contest, other.version) == (trial.contest, trial.version) and other.setup == trial.setup
  })
}

fn Season.try_voiding(edit self, at: Int) {
  is_closed = @suite.log[at].contest is some(id) and @closed.has(id)
  expected = if is_closed {
    "contest_closed"
  } else if @suite.log[at].is_void {
    "already_void"
  } else {
    "204"
  }

  expect outcome_of(lab.void(admin(), at + 1)) == expected
  if expected == "204" { @suite.log[at].is_void = true }
}

fn Season.close(edit self, id: Int) {
  is_over = @entries[id - 1].all(version => @contest(id).is_finished(version))
  expect outcome_of(lab.close(admin(), id)) == if is_over { "200" } else { "unfinished" }
  if not is_over { expect lab.close(admin(), id, force: true).status() == 200 }
  @closed.push(id)
}

// Most trials are ones that an entry has left to run, so that some finish. The rest are of any
// kind.
fn Season.draw_trial(self, edit rng: random.Rng) -> Logged {
  (id, success) = (1 + rng.below(2), rng.below(2) == 0)
  left = @entries[id - 1].flat_map(version => {
    @contest(id)
      .to_run(version)
      .map(each => Logged { version, setup: each.setup.value, success, contest: id })
  })

  if not left.is_empty() and rng.below(5) < 3 { return left[rng.below(left.size)] }
  Logged {
    version: 1 + rng.below(owner_ids.size),
    setup: all_setups()[rng.below(8)],
    success,
    contest: if rng.below(2) == 0 { id } else { none },
  }
}

test "a suite and two contests on it each agree with the model" {
  set_time_limit(5m)
  var rng = random.new(u64(each(0..8)))
  with_server(() => {
    owners = add_versions()
    var season = Season {
      suite: add_suite(edit rng, 1, [3, 2]),
      owners,
      entries: [[], []],
      closed: [],
    }

    for name in ["Spring", "Autumn"] { expect lab.open_contest(admin(), name).status() == 201 }

    for step in 1..=160 {
      if rng.below(1 + step / 8) == 0 {
        season.try_entering(1 + rng.below(2), 1 + rng.below(owner_ids.size))
      }

      season.try_logging(season.draw_trial(edit rng))
      if rng.below(8) == 0 and not season.suite.log.is_empty() {
        season.try_voiding(rng.below(season.suite.log.size))
      }

      if step == 100 { season.close(1) }
      if step == 150 { season.close(2) }
      if step % 20 == 0 {
        expect_results(edit rng, "/suites/1", season.suite)
        for id in [1, 2] { expect_contest(edit rng, id, season.contest(id)) }
        closed = season.closed.map(id => season.contest(id))
        expect_track_records(season.owners, [season.suite] + closed)
      }
    }
  })
}
