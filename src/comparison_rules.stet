// The rules that `compare` is proved to keep. None of this runs.
part of comparison

// ## What the claims mean

// What `compare` returns. There's a verdict exactly when every family has enough complete setups.
pub spec fn is_comparison_of(found: Comparison, own: Sheet, opponent: Sheet, rules: Rules) -> Bool {
  have_same_setups(own, opponent)
    and found.families.size == own.size
    and (every at in 0..own.size {
      is_tally_of(found.families[at], own[at], opponent[at], rules.quota)
    })
    and (found.verdict != :no_verdict) == have_enough_overlap(own, opponent, rules)
    and (found.verdict == :no_verdict) == (found.scores is none)
    and (if found.scores is some(scores) { are_scores_of(scores, found.families) })
    and if found.verdict != :no_verdict {
      (found.verdict == :win) == (lead(found.families) > 0)
        and (found.verdict == :loss) == (lead(found.families) < 0)
    }
}

pub spec fn have_enough_overlap(own: Sheet, opponent: Sheet, rules: Rules) -> Bool {
  every at in 0..min(own.size, opponent.size) {
    complete_in(own[at], opponent[at], rules.quota) >= complete_needed(rules, own[at].size)
  }
}

// How many of a family's setups have to be complete.
pub spec fn complete_needed(rules: Rules, setups: Int) -> Int {
  if rules.overlap is :at_least(minimum) { minimum } else { setups }
}

// It has filled the quota at every setup.
pub spec fn is_finished(sheet: Sheet, quota: Int) -> Bool {
  every family in sheet {
    every outcomes in family { outcomes.size >= quota }
  }
}

pub spec fn have_same_setups(a: Sheet, b: Sheet) -> Bool {
  a.size == b.size and every at in 0..a.size { a[at].size == b[at].size }
}

spec fn is_shared(ours: [Bool], theirs: [Bool]) -> Bool { ours.size > 0 and theirs.size > 0 }

// An attempt that hasn't been run is a failure.
spec fn succeeded(outcomes: [Bool], round: Int) -> Bool {
  0 <= round < outcomes.size and outcomes[round]
}

spec fn rounds_at(ours: [Bool], theirs: [Bool], quota: Int) -> Int {
  if is_shared(ours, theirs) { quota } else { 0 }
}

spec fn wins_at(ours: [Bool], theirs: [Bool]) -> Int {
  if not is_shared(ours, theirs) { return 0 }
  range_list(0, ours.size).count(round => succeeded(ours, round) and not succeeded(theirs, round))
}

spec fn successes_at(ours: [Bool], theirs: [Bool]) -> Int {
  if is_shared(ours, theirs) { ours.count(success => success) } else { 0 }
}

spec fn unrun_at(ours: [Bool], theirs: [Bool], quota: Int) -> Int {
  if is_shared(ours, theirs) { quota - ours.size } else { 0 }
}

spec fn shared_in(own: [Outcomes], opponent: [Outcomes]) -> Int {
  range_list(0, min(own.size, opponent.size))
    .count(at => own[at].size > 0 and opponent[at].size > 0)
}

pub spec fn complete_in(own: [Outcomes], opponent: [Outcomes], quota: Int) -> Int {
  range_list(0, min(own.size, opponent.size))
    .count(at => own[at].size >= quota and opponent[at].size >= quota)
}

spec fn rounds_in(own: [Outcomes], opponent: [Outcomes], quota: Int) -> Int {
  range_list(0, min(own.size, opponent.size)).sum(at => rounds_at(own[at], opponent[at], quota))
}

spec fn unrun_in(own: [Outcomes], opponent: [Outcomes], quota: Int) -> Int {
  range_list(0, min(own.size, opponent.size)).sum(at => unrun_at(own[at], opponent[at], quota))
}

spec fn wins_in(own: [Outcomes], opponent: [Outcomes]) -> Int {
  range_list(0, min(own.size, opponent.size)).sum(at => wins_at(own[at], opponent[at]))
}

spec fn successes_in(own: [Outcomes], opponent: [Outcomes]) -> Int {
  range_list(0, min(own.size, opponent.size)).sum(at => successes_at(own[at], opponent[at]))
}

spec fn is_tally_of(found: Tally, own: [Outcomes], opponent: [Outcomes], quota: Int) -> Bool {
  found.shared_setups == shared_in(own, opponent)
    and found.complete_setups == complete_in(own, opponent, quota)
    and found.rounds == rounds_in(own, opponent, quota)
    and found.wins == wins_in(own, opponent)
    and found.losses == wins_in(opponent, own)
    and found.wins + found.both_succeeded == successes_in(own, opponent)
    and found.losses + found.both_succeeded == successes_in(opponent, own)
    and found.unrun == unrun_in(own, opponent, quota)
    and found.opponent_unrun == unrun_in(opponent, own, quota)
}

// `scores_are_mean_rates` says what these fractions come to.
spec fn are_scores_of(found: Scores, families: [Tally]) -> Bool {
  found.own.value() == sum_of_rates(families, :own)
    and found.opponent.value() == sum_of_rates(families, :opponent)
    and found.whole.value() == product_of_rounds(families) * families.size
}

spec fn product_of_rounds(families: [Tally]) -> Int {
  last = families.last() else return 1
  product_of_rounds(families[..families.size - 1]) * last.rounds
}

// The sum of each family's (wins - losses) / rounds, times `product_of_rounds` to keep it whole.
spec fn lead(families: [Tally]) -> Int {
  last = families.last() else return 0
  earlier = families[..families.size - 1]
  lead(earlier) * last.rounds + (last.wins - last.losses) * product_of_rounds(earlier)
}

spec type Side = own | opponent

spec fn successes_of(family: Tally, side: Side) -> Int {
  family.both_succeeded + if side == :own { family.wins } else { family.losses }
}

// The sum of each family's successes / rounds, also times `product_of_rounds`.
spec fn sum_of_rates(families: [Tally], side: Side) -> Int {
  last = families.last() else return 0
  earlier = families[..families.size - 1]
  sum_of_rates(earlier, side) * last.rounds + successes_of(last, side) * product_of_rounds(earlier)
}

// Each of my successes is either a win, or in a round where we both succeeded.
proof fn successes_split(ours: [Bool], theirs: [Bool]) {
  require is_shared(ours, theirs)

  claim successes_at(ours, theirs)
    == wins_at(ours, theirs) + range_list(0, min(ours.size, theirs.size))
      .count(at => succeeded(ours, at) and succeeded(theirs, at))

  if ours.size > 1 { successes_split(ours[..ours.size - 1], theirs) }
}

// ## What's proved of every comparison

// My wins against you are your losses against me, in every family and in the verdict. And we're
// shown the same two scores.
pub proof fn both_sides_agree(
  a: Sheet,
  b: Sheet,
  rules: Rules,
  ours: Comparison,
  theirs: Comparison,
) {
  require is_comparison_of(ours, a, b, rules), is_comparison_of(theirs, b, a, rules)

  claim every at in 0..a.size { are_mirrored(ours.families[at], theirs.families[at]) }
  claim (ours.verdict == :win) == (theirs.verdict == :loss)
  claim (ours.verdict == :tie) == (theirs.verdict == :tie)
  claim (ours.verdict == :no_verdict) == (theirs.verdict == :no_verdict)
  claim if ours.scores is some(mine) and theirs.scores is some(yours) {
    mine.own.value() == yours.opponent.value() and mine.whole.value() == yours.whole.value()
  }

  prove every at in 0..a.size { are_mirrored(ours.families[at], theirs.families[at]) } by {
    tallies_mirror(ours.families[at], theirs.families[at], a[at], b[at], rules.quota)
  }

  mirrored_lead(ours.families, theirs.families)
}

spec fn are_mirrored(ours: Tally, theirs: Tally) -> Bool {
  ours.wins == theirs.losses
    and ours.losses == theirs.wins
    and ours.both_succeeded == theirs.both_succeeded
    and ours.rounds == theirs.rounds
    and ours.shared_setups == theirs.shared_setups
    and ours.complete_setups == theirs.complete_setups
    and ours.unrun == theirs.opponent_unrun
    and ours.opponent_unrun == theirs.unrun
}

proof fn tallies_mirror(ours: Tally, theirs: Tally, a: [Outcomes], b: [Outcomes], quota: Int) {
  require is_tally_of(ours, a, b, quota), is_tally_of(theirs, b, a, quota)

  claim are_mirrored(ours, theirs)
}

proof fn mirrored_lead(ours: [Tally], theirs: [Tally]) {
  require ours.size == theirs.size, every at in 0..ours.size { are_mirrored(ours[at], theirs[at]) }

  claim lead(ours) == -lead(theirs) and product_of_rounds(ours) == product_of_rounds(theirs)
  claim sum_of_rates(ours, :own) == sum_of_rates(theirs, :opponent)

  if ours.size > 0 {
    mirrored_lead(ours[..ours.size - 1], theirs[..theirs.size - 1])
  }
}

// Attempts at setups that the opponent hasn't tried make no difference. `a` and `other` may differ
// in those, and in nothing else.
pub proof fn unshared_setups_gain_nothing(
  a: Sheet,
  other: Sheet,
  b: Sheet,
  rules: Rules,
  first: Comparison,
  second: Comparison,
) {
  require is_comparison_of(first, a, b, rules), is_comparison_of(second, other, b, rules)
  require every at in 0..b.size { agree_where_tried(a[at], other[at], b[at]) }

  claim first.verdict == second.verdict and first.families == second.families
  claim if first.scores is some(was) and second.scores is some(now) {
    was.own.value() == now.own.value()
      and was.opponent.value() == now.opponent.value()
      and was.whole.value() == now.whole.value()
  }

  prove every at in 0..b.size { first.families[at] == second.families[at] } by {
    same_tally(a[at], other[at], b[at], rules.quota)
  }
}

spec fn agree_where_tried(a: [Outcomes], other: [Outcomes], b: [Outcomes]) -> Bool {
  a.size == b.size and other.size == b.size and every at in 0..b.size {
    if b[at].size > 0 { a[at] == other[at] }
  }
}

proof fn same_tally(a: [Outcomes], other: [Outcomes], b: [Outcomes], quota: Int) {
  require agree_where_tried(a, other, b), quota >= 1

  claim shared_in(a, b) == shared_in(other, b)
  claim complete_in(a, b, quota) == complete_in(other, b, quota)
  claim rounds_in(a, b, quota) == rounds_in(other, b, quota)
  claim wins_in(a, b) == wins_in(other, b) and wins_in(b, a) == wins_in(b, other)
  claim successes_in(a, b) == successes_in(other, b)
  claim unrun_in(a, b, quota) == unrun_in(other, b, quota)
  claim unrun_in(b, a, quota) == unrun_in(b, other, quota)
}

// Once I have a verdict, more attempts at setups that I've begun never worsen it, however they go.
// So no choice of where to repeat, or when to stop, earns a win that finishing wouldn't.
pub proof fn finishing_never_hurts(
  a: Sheet,
  later: Sheet,
  b: Sheet,
  rules: Rules,
  was: Comparison,
  now: Comparison,
) {
  require is_comparison_of(was, a, b, rules), is_comparison_of(now, later, b, rules)
  require every at in 0..b.size { goes_on_from(a[at], later[at]) }

  claim if was.verdict != :no_verdict { now.verdict != :no_verdict }
  claim if was.verdict == :win { now.verdict == :win }
  claim if was.verdict == :tie { now.verdict != :loss }

  prove every at in 0..b.size { is_no_worse(now.families[at], was.families[at]) } by {
    successes_only_grow(a[at], later[at], b[at], rules.quota)
  }

  prove every at in 0..b.size {
    complete_in(later[at], b[at], rules.quota) >= complete_in(a[at], b[at], rules.quota)
  }

  lead_only_grows(was.families, now.families)
}

spec fn is_no_worse(now: Tally, was: Tally) -> Bool {
  now.rounds == was.rounds and was.rounds >= 0 and now.wins - now.losses >= was.wins - was.losses
}

proof fn successes_only_grow(a: [Outcomes], later: [Outcomes], b: [Outcomes], quota: Size) {
  require goes_on_from(a, later)

  claim rounds_in(later, b, quota) == rounds_in(a, b, quota) and rounds_in(a, b, quota) >= 0
  claim successes_in(later, b) >= successes_in(a, b)
  claim successes_in(b, later) == successes_in(b, a)

  spec size = min(a.size, b.size)
  prove every at in 0..size { successes_at(a[at], b[at]) <= successes_at(later[at], b[at]) } by {
    count_join(a[at], later[at][a[at].size..], success => success)
  }

  sum_le(
    range_list(0, size),
    at => successes_at(a[at], b[at]),
    at => successes_at(later[at], b[at]),
  )
}

proof fn lead_only_grows(was: [Tally], now: [Tally]) {
  require was.size == now.size, every at in 0..was.size { is_no_worse(now[at], was[at]) }

  claim product_of_rounds(now) == product_of_rounds(was) and product_of_rounds(was) >= 0
  claim lead(now) >= lead(was)

  if was.size > 0 { lead_only_grows(was[..was.size - 1], now[..now.size - 1]) }
}

// `later` has all of `first`'s attempts, and perhaps more at the setups that it had begun.
spec fn goes_on_from(first: [Outcomes], later: [Outcomes]) -> Bool {
  first.size == later.size and every at in 0..first.size {
    (first[at].size > 0) == (later[at].size > 0)
      and first[at].size <= later[at].size
      and later[at][..first[at].size] == first[at]
  }
}

// Where every setup is needed, a pair has a verdict exactly when both are finished.
pub proof fn verdict_waits_for_both_to_finish(a: Sheet, b: Sheet, rules: Rules, found: Comparison) {
  require is_comparison_of(found, a, b, rules) and rules.overlap is :every_setup

  claim (found.verdict != :no_verdict)
    == (is_finished(a, rules.quota) and is_finished(b, rules.quota))
}

// With a quota of 1, a shared setup is complete and is one round, in which both sides really ran.
// So nothing waits for a quota, and no failure is made up.
pub proof fn quota_of_one_leaves_nothing_unrun(
  found: Tally,
  own: [Outcomes],
  opponent: [Outcomes],
) {
  require is_tally_of(found, own, opponent, 1) and own.size == opponent.size
  require every at in 0..own.size { own[at].size <= 1 and opponent[at].size <= 1 }

  claim found.complete_setups == found.shared_setups and found.rounds == found.shared_setups
  claim found.unrun == 0 and found.opponent_unrun == 0
  claim found.wins
    == range_list(0, own.size).count(at => own[at] == [true] and opponent[at] == [false])
}

// Give every family the same number of points, and split them evenly among its rounds. The verdict
// then goes to whoever's wins are worth more.
pub proof fn families_weigh_the_same(
  a: Sheet,
  b: Sheet,
  rules: Rules,
  points: Int,
  per_round: [Int],
  found: Comparison,
) {
  require is_comparison_of(found, a, b, rules)
  require points > 0 and per_round.size == a.size
  require every at in 0..a.size {
    per_round[at] * rounds_in(a[at], b[at], rules.quota) == points
  }

  spec margin =
    range_list(0, a.size).sum(at => per_round[at] * (wins_in(a[at], b[at]) - wins_in(b[at], a[at])))
  claim if found.verdict != :no_verdict {
    (found.verdict == :win) == (margin > 0) and (found.verdict == :loss) == (margin < 0)
  }

  lead_in_points(found.families, points, per_round)
}

proof fn lead_in_points(families: [Tally], points: Int, per_round: [Int]) {
  require points > 0 and per_round.size >= families.size
  require every at in 0..families.size {
    families[at].rounds >= 0 and per_round[at] * families[at].rounds == points
  }

  spec margin = range_list(0, families.size)
    .sum(at => per_round[at] * (families[at].wins - families[at].losses))
  claim product_of_rounds(families) > 0
  claim lead(families) * points == margin * product_of_rounds(families)

  if families.size > 0 {
    lead_in_points(families[..families.size - 1], points, per_round)
  }
}

// With points shared out in the same way, each side's score is the fraction of all the points that
// its successes earn. That's its success rate in each family, averaged over the families.
pub proof fn scores_are_mean_rates(
  a: Sheet,
  b: Sheet,
  rules: Rules,
  points: Int,
  per_round: [Int],
  found: Comparison,
) {
  require is_comparison_of(found, a, b, rules)
  require points > 0 and per_round.size == a.size and a.size > 0
  require every at in 0..a.size {
    per_round[at] * rounds_in(a[at], b[at], rules.quota) == points
  }

  spec ours = range_list(0, a.size).sum(at => per_round[at] * successes_in(a[at], b[at]))
  spec theirs = range_list(0, a.size).sum(at => per_round[at] * successes_in(b[at], a[at]))
  claim if found.scores is some(scores) {
    scores.whole.value() > 0
      and scores.own.value() * points * a.size == ours * scores.whole.value()
      and scores.opponent.value() * points * a.size == theirs * scores.whole.value()
  }

  rates_in_points(found.families, :own, points, per_round)
  rates_in_points(found.families, :opponent, points, per_round)
  prove points_earned(found.families, :own, per_round) == ours by {
    sum_same(
      range_list(0, a.size),
      at => per_round[at] * successes_of(found.families[at], :own),
      at => per_round[at] * successes_in(a[at], b[at]),
    )
  }

  prove points_earned(found.families, :opponent, per_round) == theirs by {
    sum_same(
      range_list(0, a.size),
      at => per_round[at] * successes_of(found.families[at], :opponent),
      at => per_round[at] * successes_in(b[at], a[at]),
    )
  }
}

spec fn points_earned(families: [Tally], side: Side, per_round: [Int]) -> Int {
  range_list(0, min(families.size, per_round.size))
    .sum(at => per_round[at] * successes_of(families[at], side))
}

proof fn rates_in_points(families: [Tally], side: Side, points: Int, per_round: [Int]) {
  require points > 0 and per_round.size >= families.size
  require every at in 0..families.size {
    families[at].rounds >= 0 and per_round[at] * families[at].rounds == points
  }

  claim product_of_rounds(families) > 0
  claim sum_of_rates(families, side) * points
    == points_earned(families, side, per_round) * product_of_rounds(families)

  if families.last() is some(last) {
    spec earlier = families[..families.size - 1]
    rates_in_points(earlier, side, points, per_round)
    prove points_earned(families, side, per_round)
      == points_earned(earlier, side, per_round)
        + per_round[earlier.size] * successes_of(last, side)
    prove per_round[earlier.size] * last.rounds == points
  }
}

// Nobody loses to an opponent who never succeeded where they failed.
pub proof fn no_loss_without_a_lost_round(a: Sheet, b: Sheet, rules: Rules, found: Comparison) {
  require is_comparison_of(found, a, b, rules)
  require every family in found.families { family.losses == 0 }

  claim found.verdict != :loss

  unbeaten_lead(found.families)
}

proof fn unbeaten_lead(families: [Tally]) {
  require every family in families {
    family.losses == 0 and family.wins >= 0 and family.rounds >= 0
  }

  claim lead(families) >= 0 and product_of_rounds(families) >= 0

  if families.size > 0 { unbeaten_lead(families[..families.size - 1]) }
}
