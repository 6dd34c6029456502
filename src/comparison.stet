// Compares two versions on a suite.
//
// A setup that both attempted has one *round* for each attempt of the quota. First attempt meets
// first, and so on, and one side wins a round if it succeeded where the other didn't. An attempt
// that hasn't been run counts as a failure, so nobody gains by holding one back.
part comparison_rules

import big { Integer }
import json { Json }
import ./counting { Outcomes }

// One version's outcomes in a suite, by family and then by setup.
pub type Sheet = List<List<Outcomes>>

// How many complete setups a verdict needs in each family. A setup is complete when both have
// filled the quota there.
pub type Overlap = at_least(MinComplete) | every_setup
pub type MinComplete = Int where it >= 1

pub data Rules { quota: Size, overlap: Overlap } where quota >= 1

// What a verdict needs in a family with this many setups.
pub fn Rules.min_complete(self, setups: Int) -> Int {
  claim result == complete_needed(self, setups)

  match @overlap {
    :at_least(minimum) => minimum
    :every_setup => setups
  }
}

// How a version did against its opponent in one family.
pub data Tally {
  shared_setups: Int = 0,
  complete_setups: Int = 0,
  rounds: Int = 0,
  wins: Int = 0,
  losses: Int = 0,
  both_succeeded: Int = 0,
  unrun: Int = 0,  // How many attempts it has left at the shared setups.
  opponent_unrun: Int = 0,
}

pub type Verdict = win | loss | tie | no_verdict
pub Verdict is Json

// Each side's success rate, averaged over the families, as exact fractions of `whole`.
pub data Scores { own: Integer, opponent: Integer, whole: Integer }

pub data Comparison {
  families: List<Tally>,
  scores: Scores?,  // None if there's too little overlap.
  verdict: Verdict,
}

pub fn compare(own: Sheet, opponent: Sheet, rules: Rules) -> Comparison {
  require own.size == opponent.size

  claim is_comparison_of(result, own, opponent, rules)

  families = List.filled_by(own.size, family => tally(own[family], opponent[family], rules.quota))
  for at, family in families {
    if family.complete_setups < rules.min_complete(own[at].size) {
      return Comparison { families, scores: none, verdict: :no_verdict }
    }
  }

  scores = weigh(families)
  order = scores.own.compare(scores.opponent)
  verdict: Verdict = if order > 0 { :win } else if order < 0 { :loss } else { :tie }
  Comparison { families, scores, verdict }
}

fn tally(own: [Outcomes], opponent: [Outcomes], quota: Size) -> Tally {
  require own.size == opponent.size and quota >= 1

  claim is_tally_of(result, own, opponent, quota)
  claim result.rounds >= result.shared_setups

  var total = Tally {}
  for setup in 0..own.size {
    invariant total.complete_setups
      == range_list(0, setup).count(at => own[at].size >= quota and opponent[at].size >= quota)
    invariant total.rounds
      == range_list(0, setup).sum(at => rounds_at(own[at], opponent[at], quota))
    invariant total.wins == range_list(0, setup).sum(at => wins_at(own[at], opponent[at]))
    invariant total.losses == range_list(0, setup).sum(at => wins_at(opponent[at], own[at]))
    invariant total.wins + total.both_succeeded
      == range_list(0, setup).sum(at => successes_at(own[at], opponent[at]))
    invariant total.losses + total.both_succeeded
      == range_list(0, setup).sum(at => successes_at(opponent[at], own[at]))
    invariant total.unrun == range_list(0, setup).sum(at => unrun_at(own[at], opponent[at], quota))
    invariant total.opponent_unrun
      == range_list(0, setup).sum(at => unrun_at(opponent[at], own[at], quota))

    (ours, theirs) = (own[setup][..], opponent[setup][..])
    if ours.is_empty() or theirs.is_empty() { continue }

    (wins, losses, both_succeeded) = play_rounds(ours, theirs, quota)
    total.shared_setups += 1
    if ours.size == quota and theirs.size == quota { total.complete_setups += 1 }
    total.rounds += quota
    total.wins += wins
    total.losses += losses
    total.both_succeeded += both_succeeded
    total.unrun += quota - ours.size
    total.opponent_unrun += quota - theirs.size
  }

  total
}

// How many of a shared setup's rounds were won, lost, and a success for both.
fn play_rounds(ours: [Bool], theirs: [Bool], quota: Size) -> (Int, Int, Int) {
  require 0 < ours.size <= quota and 0 < theirs.size <= quota

  claim result.0 == wins_at(ours, theirs) and result.1 == wins_at(theirs, ours)
  claim result.0 + result.2 == successes_at(ours, theirs)
  claim result.1 + result.2 == successes_at(theirs, ours)

  var both = 0
  for round in 0..min(ours.size, theirs.size) {
    invariant both
      == range_list(0, round).count(at => succeeded(ours, at) and succeeded(theirs, at))

    both += Int(ours[round] and theirs[round])
  }

  proof successes_split(ours, theirs)
  proof successes_split(theirs, ours)
  (ours.count(success => success) - both, theirs.count(success => success) - both, both)
}

// The common denominator outgrows an Int, and floats would turn some ties into wins.
fn weigh(families: [Tally]) -> Scores {
  claim are_scores_of(result, families)
  claim result.own.value() - result.opponent.value() == lead(families)

  var own = Integer.from_int(0), opponent = Integer.from_int(0), denominator = Integer.from_int(1)
  for at, family in families {
    // Over `denominator`, these are the sums of each side's success rates so far.
    invariant own.value() == sum_of_rates(families[..at], :own)
    invariant opponent.value() == sum_of_rates(families[..at], :opponent)
    invariant denominator.value() == product_of_rounds(families[..at])

    own = own.mul_int(family.rounds).add(denominator.mul_int(family.wins + family.both_succeeded))
    opponent = opponent.mul_int(family.rounds)
      .add(denominator.mul_int(family.losses + family.both_succeeded))
    denominator = denominator.mul_int(family.rounds)
  }

  Scores { own, opponent, whole: denominator.mul_int(families.size) }
}
