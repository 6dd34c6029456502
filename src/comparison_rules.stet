// The rules that `compare` is proved to keep. None of this runs.
part of comparison

// ## What the claims mean

// What `compare` returns. There's a verdict exactly when every family has enough shared setups.
spec fn is_comparison_of(found: Comparison, own: Sheet, opponent: Sheet, min_shared: Int) -> Bool {
  own.size == opponent.size
    and found.families.size == own.size
    and (every at in 0..own.size { is_tally_of(found.families[at], own[at], opponent[at]) })
    and (found.verdict == :no_verdict)
      == (any at in 0..own.size { shared_in(own[at], opponent[at]) < min_shared })
    and (found.verdict == :no_verdict) == (found.scores is none)
    and if found.verdict != :no_verdict {
      (found.verdict == :win) == (lead(found.families) > 0)
        and (found.verdict == :loss) == (lead(found.families) < 0)
    }
}

spec fn rounds_at(ours: [Bool], theirs: [Bool]) -> Int { min(ours.size, theirs.size) }

spec fn wins_at(ours: [Bool], theirs: [Bool]) -> Int {
  range_list(0, rounds_at(ours, theirs)).count(round => ours[round] and not theirs[round])
}

spec fn shared_in(own: [Outcomes], opponent: [Outcomes]) -> Int {
  range_list(0, min(own.size, opponent.size))
    .count(at => own[at].size > 0 and opponent[at].size > 0)
}

spec fn rounds_in(own: [Outcomes], opponent: [Outcomes]) -> Int {
  range_list(0, min(own.size, opponent.size)).sum(at => rounds_at(own[at], opponent[at]))
}

spec fn wins_in(own: [Outcomes], opponent: [Outcomes]) -> Int {
  range_list(0, min(own.size, opponent.size)).sum(at => wins_at(own[at], opponent[at]))
}

spec fn is_tally_of(found: Tally, own: [Outcomes], opponent: [Outcomes]) -> Bool {
  found.shared_setups == shared_in(own, opponent)
    and found.rounds == rounds_in(own, opponent)
    and found.wins == wins_in(own, opponent)
    and found.losses == wins_in(opponent, own)
}

spec fn product_of_rounds(families: [Tally]) -> Int {
  last = families.last() else return 1
  product_of_rounds(families[..families.size - 1]) * last.rounds
}

// The sum of each family's (wins - losses) / rounds, times `product_of_rounds` to keep it whole.
spec fn lead(families: [Tally]) -> Int {
  last = families.last() else return 0
  earlier = families[..families.size - 1]
  lead(earlier) * last.rounds + (last.wins - last.losses) * product_of_rounds(earlier)
}

// ## What's proved of every comparison

// My wins against you are your losses against me, in every family and in the verdict.
pub proof fn both_sides_agree(
  a: Sheet,
  b: Sheet,
  min_shared: Int,
  ours: Comparison,
  theirs: Comparison,
) {
  require is_comparison_of(ours, a, b, min_shared), is_comparison_of(theirs, b, a, min_shared)

  claim every at in 0..a.size { are_mirrored(ours.families[at], theirs.families[at]) }
  claim (ours.verdict == :win) == (theirs.verdict == :loss)
  claim (ours.verdict == :tie) == (theirs.verdict == :tie)
  claim (ours.verdict == :no_verdict) == (theirs.verdict == :no_verdict)

  prove every at in 0..a.size { are_mirrored(ours.families[at], theirs.families[at]) }

  mirrored_lead(ours.families, theirs.families)
}

spec fn are_mirrored(ours: Tally, theirs: Tally) -> Bool {
  ours.wins == theirs.losses
    and ours.losses == theirs.wins
    and ours.rounds == theirs.rounds
    and ours.shared_setups == theirs.shared_setups
}

proof fn mirrored_lead(ours: [Tally], theirs: [Tally]) {
  require ours.size == theirs.size, every at in 0..ours.size { are_mirrored(ours[at], theirs[at]) }

  claim lead(ours) == -lead(theirs) and product_of_rounds(ours) == product_of_rounds(theirs)

  if ours.size > 0 {
    mirrored_lead(ours[..ours.size - 1], theirs[..theirs.size - 1])
  }
}

// Attempts that the opponent hasn't matched make no difference, whether they're reruns or are at
// setups that the opponent hasn't tried. `a` and `other` may differ in those, and in nothing else.
pub proof fn unmatched_attempts_gain_nothing(
  a: Sheet,
  other: Sheet,
  b: Sheet,
  min_shared: Int,
  first: Comparison,
  second: Comparison,
) {
  require is_comparison_of(first, a, b, min_shared), is_comparison_of(second, other, b, min_shared)
  require every at in 0..b.size { agree_where_matched(a[at], other[at], b[at]) }

  claim first.verdict == second.verdict
  claim every at in 0..b.size { are_alike(first.families[at], second.families[at]) }

  prove every at in 0..b.size { are_alike(first.families[at], second.families[at]) } by {
    same_tally(a[at], other[at], b[at])
  }

  same_lead(first.families, second.families)
}

spec fn are_alike(first: Tally, second: Tally) -> Bool {
  first.wins == second.wins
    and first.losses == second.losses
    and first.rounds == second.rounds
    and first.shared_setups == second.shared_setups
}

proof fn same_lead(first: [Tally], second: [Tally]) {
  require first.size == second.size, every at in 0..first.size { are_alike(first[at], second[at]) }

  claim lead(first) == lead(second) and product_of_rounds(first) == product_of_rounds(second)

  if first.size > 0 {
    same_lead(first[..first.size - 1], second[..second.size - 1])
  }
}

spec fn agree_where_matched(a: [Outcomes], other: [Outcomes], b: [Outcomes]) -> Bool {
  a.size == b.size and other.size == b.size and every at in 0..b.size {
    a[at][..min(a[at].size, b[at].size)] == other[at][..min(other[at].size, b[at].size)]
  }
}

proof fn same_tally(a: [Outcomes], other: [Outcomes], b: [Outcomes]) {
  require agree_where_matched(a, other, b)

  claim shared_in(a, b) == shared_in(other, b) and rounds_in(a, b) == rounds_in(other, b)
  claim wins_in(a, b) == wins_in(other, b) and wins_in(b, a) == wins_in(b, other)
}

// Give every family the same number of points, and split them evenly among its rounds. The verdict
// then goes to whoever's wins are worth more.
pub proof fn families_weigh_the_same(
  a: Sheet,
  b: Sheet,
  min_shared: Int,
  points: Int,
  per_round: [Int],
  found: Comparison,
) {
  require is_comparison_of(found, a, b, min_shared)
  require points > 0 and per_round.size == a.size
  require every at in 0..a.size { per_round[at] * rounds_in(a[at], b[at]) == points }

  spec margin =
    range_list(0, a.size).sum(at => per_round[at] * (wins_in(a[at], b[at]) - wins_in(b[at], a[at])))
  claim if found.verdict != :no_verdict {
    (found.verdict == :win) == (margin > 0) and (found.verdict == :loss) == (margin < 0)
  }

  lead_in_points(found.families, points, per_round)
}

proof fn lead_in_points(families: [Tally], points: Int, per_round: [Int]) {
  require points > 0 and per_round.size >= families.size
  require every at in 0..families.size {
    families[at].rounds >= 0 and per_round[at] * families[at].rounds == points
  }

  spec margin = range_list(0, families.size)
    .sum(at => per_round[at] * (families[at].wins - families[at].losses))
  claim product_of_rounds(families) > 0
  claim lead(families) * points == margin * product_of_rounds(families)

  if families.size > 0 {
    lead_in_points(families[..families.size - 1], points, per_round)
  }
}

// Nobody loses to an opponent who never succeeded where they failed.
pub proof fn no_loss_without_a_lost_round(a: Sheet, b: Sheet, min_shared: Int, found: Comparison) {
  require is_comparison_of(found, a, b, min_shared)
  require every family in found.families { family.losses == 0 }

  claim found.verdict != :loss

  unbeaten_lead(found.families)
}

proof fn unbeaten_lead(families: [Tally]) {
  require every family in families {
    family.losses == 0 and family.wins >= 0 and family.rounds >= 0
  }

  claim lead(families) >= 0 and product_of_rounds(families) >= 0

  if families.size > 0 { unbeaten_lead(families[..families.size - 1]) }
}
