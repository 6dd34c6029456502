import random
import ./sheets { sheet }

fn verdict_of(own: Str, opponent: Str, min_shared: Int = 1) -> Verdict {
  compare(sheet(own), sheet(opponent), min_shared).verdict
}

test "easy objects that the opponent didn't try gain nothing" {
  expect verdict_of("F S S S S", "S - - - -") == :loss
  expect verdict_of("F S S S S", "S S S S S") == :loss
}

test "reruns that the opponent hasn't matched gain nothing" {
  expect verdict_of("FSS", "S") == :loss
  expect verdict_of("FSS", "F") == :tie
  expect verdict_of("S", "SFF") == :tie
}

test "a small family weighs as much as a large one" {
  // This wins three rounds and loses one, but the one is a whole family.
  expect verdict_of("S S S S | F", "F F F S | S") == :loss
  expect verdict_of("SSS SSS | F", "FFF FFF | S") == :tie
}

test "every family needs enough shared setups" {
  expect verdict_of("S S | S -", "F F | F F", min_shared: 1) == :win
  expect verdict_of("S S | S -", "F F | F F", min_shared: 2) == :no_verdict
  expect verdict_of("S S | S -", "F F | - F") == :no_verdict
  expect verdict_of("SSS -", "FFF F", min_shared: 2) == :no_verdict
}

test "a tie is exact, though 0.1 + 0.2 isn't 0.3 in floats" {
  expect verdict_of("SFFFFFFFFF | SSFFFFFFFF | FFFFFFFFFF", "FFFFFFFFFF | FFFFFFFFFF | SSSFFFFFFF")
    == :tie
}

test "a tally has every round, and the scores average the families" {
  found = compare(sheet("SSFF S - | S"), sheet("SFSFS F S | S"), 1)
  expect found.families[0]
    == Tally { shared_setups: 2, rounds: 5, wins: 2, losses: 1, both_succeeded: 1 }

  // (3/5 + 1) / 2 against (2/5 + 1) / 2
  scores = found.scores else panic("there's enough overlap")
  expect "{scores.own} {scores.opponent} {scores.whole}" == "8 7 10"
}

test "one round decides among 50 families of different sizes" {
  opponent: Sheet = List.filled_by(50, family => [List.filled(51 + family, true)])
  var own = copy opponent
  own[49][0][0] = false
  expect compare(own, opponent, 1).verdict == :loss
}

// Two families of three setups, with up to `quota` attempts at each.
fn random_sheet(edit rng: random.Rng, quota: Int) -> Sheet {
  List.filled_by(2, _ => List.filled_by(3, _ => {
    List.filled_by(min(rng.below(quota + 2), quota), _ => rng.below(2) == 0)
  }))
}

table merit(verdict: Verdict) -> Int {
  :no_verdict => 0
  :loss       => 1
  :tie        => 2
  :win        => 3
}

test "no attempt at a setup that I've begun worsens my verdict, in any order" (seed: u64) {
  var rng = random.new(seed)
  quota = 1 + rng.below(4)
  var own = random_sheet(edit rng, quota)
  opponent = random_sheet(edit rng, quota)

  for _ in 0..30 {
    before = compare(own, opponent, 1).verdict
    edit outcomes = own[rng.below(2)][rng.below(3)]
    if 0 < outcomes.size < quota { outcomes.push(rng.below(2) == 0) }
    expect merit(compare(own, opponent, 1).verdict) >= merit(before)
  }
}
