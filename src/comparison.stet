// Compares two versions on a suite.
//
// At a setup that both attempted, their counted attempts are paired off in order, for as long as
// both have one. Each pair is a *round*, which one wins if it succeeded where the other failed. So
// both are judged on the same setups, and on the same number of attempts at each.
part comparison_rules

import big { Integer }
import json { Json }
import ./counting { Outcomes }

// One version's outcomes in a suite, by family and then by setup.
pub type Sheet = List<List<Outcomes>>

// How a version did against its opponent in one family.
pub data Tally {
  shared_setups: Int = 0,
  rounds: Int = 0,
  wins: Int = 0,
  losses: Int = 0,
  both_succeeded: Int = 0,
}

pub type Verdict = win | loss | tie | no_verdict
pub Verdict is Json

// Each side's success rate, averaged over the families, as exact fractions of `whole`.
pub data Scores { own: Integer, opponent: Integer, whole: Integer }

pub data Comparison {
  families: List<Tally>,
  scores: Scores?,  // None if there's too little overlap.
  verdict: Verdict,
}

pub fn compare(own: Sheet, opponent: Sheet, min_shared: Int) -> Comparison {
  require own.size == opponent.size and min_shared >= 1

  claim is_comparison_of(result, own, opponent, min_shared)

  families = List.filled_by(own.size, family => tally(own[family], opponent[family]))
  if families.any(family => family.shared_setups < min_shared) {
    return Comparison { families, scores: none, verdict: :no_verdict }
  }

  scores = weigh(families)
  order = scores.own.compare(scores.opponent)
  verdict: Verdict = if order > 0 { :win } else if order < 0 { :loss } else { :tie }
  Comparison { families, scores, verdict }
}

fn tally(own: [Outcomes], opponent: [Outcomes]) -> Tally {
  require own.size == opponent.size

  claim is_tally_of(result, own, opponent)
  claim result.rounds >= result.shared_setups

  var total = Tally {}
  for setup in 0..own.size {
    invariant total.rounds == range_list(0, setup).sum(at => rounds_at(own[at], opponent[at]))
    invariant total.wins == range_list(0, setup).sum(at => wins_at(own[at], opponent[at]))
    invariant total.losses == range_list(0, setup).sum(at => wins_at(opponent[at], own[at]))
    invariant total.wins + total.both_succeeded
      == range_list(0, setup).sum(at => successes_at(own[at], opponent[at]))
    invariant total.losses + total.both_succeeded
      == range_list(0, setup).sum(at => successes_at(opponent[at], own[at]))

    (ours, theirs) = (own[setup][..], opponent[setup][..])
    rounds = min(ours.size, theirs.size)
    if rounds > 0 { total.shared_setups += 1 }
    total.rounds += rounds
    spec before = total
    for round in 0..rounds {
      invariant total.wins
        == before.wins + range_list(0, round).count(at => ours[at] and not theirs[at])
      invariant total.losses
        == before.losses + range_list(0, round).count(at => theirs[at] and not ours[at])
      invariant total.wins + total.both_succeeded
        == before.wins + before.both_succeeded + range_list(0, round).count(at => ours[at])
      invariant total.losses + total.both_succeeded
        == before.losses + before.both_succeeded + range_list(0, round).count(at => theirs[at])

      total.wins += Int(ours[round] and not theirs[round])
      total.losses += Int(theirs[round] and not ours[round])
      total.both_succeeded += Int(ours[round] and theirs[round])
    }
  }

  total
}

// The common denominator outgrows an Int, and floats would turn some ties into wins.
fn weigh(families: [Tally]) -> Scores {
  claim are_scores_of(result, families)
  claim result.own.value() - result.opponent.value() == lead(families)

  var own = Integer.from_int(0), opponent = Integer.from_int(0), denominator = Integer.from_int(1)
  for at, family in families {
    // Over `denominator`, these are the sums of each side's success rates so far.
    invariant own.value() == sum_of_rates(families[..at], :own)
    invariant opponent.value() == sum_of_rates(families[..at], :opponent)
    invariant denominator.value() == product_of_rounds(families[..at])

    own = own.mul_int(family.rounds).add(denominator.mul_int(family.wins + family.both_succeeded))
    opponent = opponent.mul_int(family.rounds)
      .add(denominator.mul_int(family.losses + family.both_succeeded))
    denominator = denominator.mul_int(family.rounds)
  }

  Scores { own, opponent, whole: denominator.mul_int(families.size) }
}
