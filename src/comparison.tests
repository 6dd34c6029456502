import ./sheets { sheet }

fn verdict_of(own: Str, opponent: Str, min_shared: Int = 1) -> Verdict {
  compare(sheet(own), sheet(opponent), min_shared).verdict
}

test "easy objects that the opponent didn't try gain nothing" {
  expect verdict_of("F S S S S", "S - - - -") == :loss
  expect verdict_of("F S S S S", "S S S S S") == :loss
}

test "reruns that the opponent hasn't matched gain nothing" {
  expect verdict_of("FSS", "S") == :loss
  expect verdict_of("FSS", "F") == :tie
  expect verdict_of("S", "SFF") == :tie
}

test "a small family weighs as much as a large one" {
  // This wins three rounds and loses one, but the one is a whole family.
  expect verdict_of("S S S S | F", "F F F S | S") == :loss
  expect verdict_of("SSS SSS | F", "FFF FFF | S") == :tie
}

test "every family needs enough shared setups" {
  expect verdict_of("S S | S -", "F F | F F", min_shared: 1) == :win
  expect verdict_of("S S | S -", "F F | F F", min_shared: 2) == :no_verdict
  expect verdict_of("S S | S -", "F F | - F") == :no_verdict
  expect verdict_of("SSS -", "FFF F", min_shared: 2) == :no_verdict
}

test "a tie is exact, though 0.1 + 0.2 isn't 0.3 in floats" {
  expect verdict_of("SFFFFFFFFF | SSFFFFFFFF | FFFFFFFFFF", "FFFFFFFFFF | FFFFFFFFFF | SSSFFFFFFF")
    == :tie
}

test "a tally has every round, and the scores average the families" {
  found = compare(sheet("SSFF S - | S"), sheet("SFSFS F S | S"), 1)
  expect found.families[0]
    == Tally { shared_setups: 2, rounds: 5, wins: 2, losses: 1, both_succeeded: 1 }

  // (3/5 + 1) / 2 against (2/5 + 1) / 2
  scores = found.scores else panic("there's enough overlap")
  expect "{scores.own} {scores.opponent} {scores.whole}" == "8 7 10"
}

test "one round decides among 50 families of different sizes" {
  opponent: Sheet = List.filled_by(50, family => [List.filled(51 + family, true)])
  var own = copy opponent
  own[49][0][0] = false
  expect compare(own, opponent, 1).verdict == :loss
}
