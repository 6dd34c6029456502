import random
import ./sheets { sheet }

fn verdict_of(own: Str, opponent: Str, quota: Size = 1, min_complete: Int = 1) -> Verdict {
  compare(sheet(own), sheet(opponent), Rules { quota, overlap: :at_least(min_complete) }).verdict
}

test "easy objects that the opponent didn't try gain nothing" {
  expect verdict_of("F S S S S", "S - - - -") == :loss
  expect verdict_of("F S S S S", "S S S S S") == :loss
}

test "an attempt that hasn't been run is a failure, and a rerun needn't wait to be matched" {
  expect verdict_of("SSS S", "SSS SFF", quota: 3) == :tie
  expect verdict_of("SSS SS", "SSS FSF", quota: 3) == :win
  expect verdict_of("SSS FSS", "SSS S", quota: 3) == :win
  expect verdict_of("SSS S", "SSS FSS", quota: 3) == :loss
}

test "a small family weighs as much as a large one" {
  // This wins three rounds and loses one, but the one is a whole family.
  expect verdict_of("S S S S | F", "F F F S | S") == :loss
  expect verdict_of("SSS SSS | FFF", "FFF FFF | SSS", quota: 3) == :tie
}

test "every family needs enough complete setups" {
  expect verdict_of("S S | S -", "F F | F F", min_complete: 1) == :win
  expect verdict_of("S S | S -", "F F | F F", min_complete: 2) == :no_verdict
  expect verdict_of("S S | S -", "F F | - F") == :no_verdict
  expect verdict_of("SSS -", "FFF F", quota: 3, min_complete: 2) == :no_verdict
  expect verdict_of("SS | SS", "FF | F", quota: 2) == :no_verdict
  expect verdict_of("SS S", "F FF", quota: 2) == :no_verdict
}

test "where every setup is needed, one attempt short on either side leaves no verdict" {
  rules = Rules { quota: 2, overlap: :every_setup }
  finished = sheet("SS SF FF | SS")
  expect compare(finished, sheet("SS SS SS | FF"), rules).verdict == :win

  short = sheet(each("SS SS S | FF", "SS SS SS | F", "- SS SS | FF"))
  expect compare(finished, short, rules).verdict == :no_verdict
  expect compare(short, finished, rules).verdict == :no_verdict
}

test "a tie is exact, though 0.1 + 0.2 isn't 0.3 in floats" {
  expect verdict_of(
    "SFFFFFFFFF | SSFFFFFFFF | FFFFFFFFFF",
    "FFFFFFFFFF | FFFFFFFFFF | SSSFFFFFFF",
    quota: 10,
  ) == :tie
}

test "a tally has every round, and the scores average the families" {
  rules = Rules { quota: 5, overlap: :at_least(1) }
  found = compare(sheet("SSFSF S - | SSSSS"), sheet("SFSFS FF S | SSSSS"), rules)
  expect found.families[0] == Tally {
    shared_setups: 2,
    complete_setups: 1,
    rounds: 10,
    wins: 3,
    losses: 2,
    both_succeeded: 1,
    unrun: 4,
    opponent_unrun: 3,
  }

  // (4/10 + 1) / 2 against (3/10 + 1) / 2
  scores = found.scores else panic("there's enough overlap")
  expect "{scores.own} {scores.opponent} {scores.whole}" == "70 65 100"
}

test "one round decides among 50 families of different sizes" {
  opponent: Sheet = List.filled_by(50, family => List.filled(51 + family, [true]))
  var own = copy opponent
  own[49][0][0] = false
  expect compare(own, opponent, Rules { quota: 1, overlap: :at_least(1) }).verdict == :loss
}

// Two families of three setups, with up to `quota` attempts at each.
fn random_sheet(edit rng: random.Rng, quota: Int) -> Sheet {
  List.filled_by(2, _ => List.filled_by(3, _ => {
    List.filled_by(min(rng.below(quota + 2), quota), _ => rng.below(2) == 0)
  }))
}

table merit(verdict: Verdict) -> Int {
  :no_verdict => 0
  :loss       => 1
  :tie        => 2
  :win        => 3
}

test "no attempt at a setup that I've begun worsens my verdict, in any order" (seed: u64) {
  var rng = random.new(seed)
  quota = 1 + rng.below(4)
  rules = Rules { quota, overlap: :at_least(1) }
  var own = random_sheet(edit rng, quota)
  opponent = random_sheet(edit rng, quota)

  for _ in 0..30 {
    before = compare(own, opponent, rules).verdict
    edit outcomes = own[rng.below(2)][rng.below(3)]
    if 0 < outcomes.size < quota { outcomes.push(rng.below(2) == 0) }
    expect merit(compare(own, opponent, rules).verdict) >= merit(before)
  }
}
