// Tests of the whole server.
import json { Json }
import keys
import random
import server/scenarios { Reply }
import ./lab { add_version, admin, enroll, log_trial, suite_json, with_server }
import ./model { Advice, Logged, Model }

with scenarios, Keys, keys.KeyChecks = lab.fake_keys()

data SeenCell is Json {
  opponent_id: Int,
  verdict: Text,
  score: F64?,
  shared_setups: Int,
  wins: Int,
  losses: Int,
}

data SeenRow is Json { version_id: Int, against: List<SeenCell> }
data SeenPlace is Json { version_id: Int, rank: Int?, outranks: Int }

fn fetch<T: Json + Owned>(report: Str, field: Str) -> List<T> {
  json.decode<List<T>>(admin().get("/suites/1/{report}").json_at(field))
}

fn expect_results(expected: Model) {
  entered = expected.entrants()
  rows = fetch<SeenRow>("win-table", "rows")
  expect rows.map(row => row.version_id) == entered
  for row in rows {
    a = row.version_id
    expect row.against.map(cell => cell.opponent_id) == entered.filter(other => other != a)
    for cell in row.against {
      b = cell.opponent_id
      expect cell.verdict == expected.verdict(a, b) and cell.shared_setups == expected.shared(a, b)
      expect cell.wins == expected.wins(a, b) and cell.losses == expected.wins(b, a)
      expect ((cell.score else -1.0) - (expected.score(a, b) else -1.0)).abs() < model.rounding
    }
  }

  places = entered.map(id => SeenPlace {
    version_id: id,
    rank: expected.rank(id),
    outranks: expected.outranks(id),
  })

  expect fetch<SeenPlace>("ranking", "ranking") == places.sorted_by(place => place.rank else 99)
  expect fetch<Advice>("missing-trials?limit=1000", "missing_trials") == expected.missing_trials()
}

// The results are compared as the log grows, from no verdicts to mostly full quotas.
test "the server agrees with a plain model" {
  set_time_limit(5m)
  var rng = random.new(u64(each(0..12)))
  var expected = Model {
    families: [("rigid", ["mug", "bowl", "ball", "pan"]), ("cloth", ["towel", "sock"])],
    quota: 1 + rng.below(3),
    min_shared: 1 + rng.below(2),
    versions: 5,
  }

  objects = ["mug", "bowl", "ball", "pan", "towel", "sock", "sponge"]
  with_server(() => {
    _ = admin().post("/suites", suite_json(expected.quota, expected.min_shared, expected.families))
    owners = List.filled_by(expected.versions, at => enroll("student {at}"))
    for at, owner in owners { expect add_version(owner, "method {at}") == at + 1 }

    for step in 1..=120 {
      trial = Logged {
        version: 1 + rng.below(5),
        object: objects[rng.below(7)],
        success: rng.below(2) == 0,
      }

      reply = log_trial(owners[trial.version - 1], trial.version, trial.object, trial.success)
      expect reply.int_at("id") == step
      expected.log.push(trial)

      if rng.below(6) == 0 {
        at = rng.below(step)
        expect lab.void(admin(), at + 1).status()
          == if expected.log[at].is_void { 409 } else { 204 }
        expected.log[at].is_void = true
      }

      if step % 10 == 0 { expect_results(expected) }
    }
  })
}
