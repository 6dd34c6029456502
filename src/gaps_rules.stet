// The rules that `best` is proved to keep. None of this runs.
part of gaps

// ## What the claims mean

// The entrant's quota isn't full at the setup, and each count is of the opponents for whom filling
// it would make that difference.
pub spec fn is_gap_of(gap: Gap, sheets: [Sheet], rules: Rules) -> Bool {
  is_missing(sheets, gap.entrant, gap.family, gap.setup, rules.quota)
    and counts_first(gap, sheets, sheets.size, rules)
}

spec fn is_missing(sheets: [Sheet], entrant: Int, family: Int, setup: Int, quota: Int) -> Bool {
  0 <= entrant < sheets.size and is_open(sheets[entrant], family, setup, quota)
}

spec fn has_setup(sheet: Sheet, family: Int, setup: Int) -> Bool {
  0 <= family < sheet.size and 0 <= setup < sheet[family].size
}

spec fn is_open(sheet: Sheet, family: Int, setup: Int, quota: Int) -> Bool {
  has_setup(sheet, family, setup) and sheet[family][setup].size < quota
}

spec fn has_attempted(sheet: Sheet, family: Int, setup: Int) -> Bool {
  has_setup(sheet, family, setup) and sheet[family][setup].size > 0
}

spec fn counts_first(gap: Gap, sheets: [Sheet], done: Int, rules: Rules) -> Bool {
  if not is_missing(sheets, gap.entrant, gap.family, gap.setup, rules.quota) or done > sheets.size {
    return false
  }

  own = sheets[gap.entrant]
  after = with_outcomes(own, gap.family, gap.setup, all_successes(rules.quota))
  gap.remaining == rules.quota - own[gap.family][gap.setup].size
    and gap.completes == range_list(0, done)
      .count(at => at != gap.entrant and completes(own, after, sheets[at], rules))
    and gap.advances == range_list(0, done)
      .count(at => at != gap.entrant and advances(own, after, sheets[at], rules))
    and gap.shares == range_list(0, done)
      .count(at => at != gap.entrant and has_attempted(sheets[at], gap.family, gap.setup))
}

spec fn all_successes(quota: Int) -> [Bool] { range_list(0, quota).map(_ => true) }

spec fn with_outcomes(sheet: Sheet, family: Int, setup: Int, outcomes: Outcomes) -> Sheet {
  if not has_setup(sheet, family, setup) { return sheet }
  sheet.with_item_at(family, sheet[family].with_item_at(setup, outcomes))
}

spec fn completes(before: Sheet, after: Sheet, opponent: Sheet, rules: Rules) -> Bool {
  opaque
  not have_enough_overlap(before, opponent, rules) and have_enough_overlap(after, opponent, rules)
}

spec fn advances(before: Sheet, after: Sheet, opponent: Sheet, rules: Rules) -> Bool {
  opaque
  steps_needed(after, opponent, rules) < steps_needed(before, opponent, rules)
}

spec fn steps_needed(own: Sheet, opponent: Sheet, rules: Rules) -> Int {
  range_list(0, min(own.size, opponent.size)).sum(at => needed_in(own[at], opponent[at], rules))
}

// Each setup that's lacking takes one step while there are half-done ones, and then two.
spec fn needed_in(own: [Outcomes], opponent: [Outcomes], rules: Rules) -> Int {
  claim result >= 0
  claim (result == 0)
    == (complete_in(own, opponent, rules.quota) >= complete_needed(rules, own.size))

  lacking = max(complete_needed(rules, own.size) - complete_in(own, opponent, rules.quota), 0)
  2 * lacking - min(lacking, half_done_in(own, opponent, rules.quota))
}

spec fn half_done_in(own: [Outcomes], opponent: [Outcomes], quota: Int) -> Int {
  range_list(0, min(own.size, opponent.size))
    .count(at => (own[at].size >= quota) != (opponent[at].size >= quota))
}

spec fn helps(gap: Gap) -> Bool { gap.completes > 0 or gap.advances > 0 or gap.shares > 0 }

spec fn is_useful(gap: Gap, sheets: [Sheet], rules: Rules) -> Bool {
  opaque
  is_gap_of(gap, sheets, rules) and helps(gap)
}

spec fn is_as_good(gap: Gap, other: Gap) -> Bool {
  if gap.completes != other.completes { return gap.completes > other.completes }
  if gap.advances != other.advances { return gap.advances > other.advances }
  if gap.shares != other.shares { return gap.shares > other.shares }
  gap.remaining <= other.remaining
}

spec fn is_best_first(gaps: [Gap]) -> Bool {
  every later in 0..gaps.size {
    every at in 0..later { is_as_good(gaps[at], gaps[later]) }
  }
}

spec fn is_crowded_out(gap: Gap, listed: [Gap], limit: Int) -> Bool {
  listed.size == limit and every other in listed { is_as_good(other, gap) }
}

// ## What's proved of every gap

// Running a gap's remaining attempts gives exactly as many new verdicts as it `completes`, however
// they go, and takes none away. `full` is the setup's outcomes after that, and `was` and `now`
// compare the entrant with each sheet.
pub proof fn trial_gives_promised_verdicts(
  gap: Gap,
  sheets: [Sheet],
  rules: Rules,
  full: Outcomes,
  was: [Comparison],
  now: [Comparison],
) {
  require is_gap_of(gap, sheets, rules)
  require every sheet in sheets { have_same_setups(sheet, sheets[0]) }

  spec own = sheets[gap.entrant]
  spec after = with_outcomes(own, gap.family, gap.setup, full)

  require full.size == own[gap.family][gap.setup].size + gap.remaining
  require was.size == sheets.size and now.size == sheets.size
  require every at, sheet in sheets {
    is_comparison_of(was[at], own, sheet, rules) and is_comparison_of(now[at], after, sheet, rules)
  }

  claim gap.completes == range_list(0, sheets.size).count(at => {
    at != gap.entrant and was[at].verdict == :no_verdict and now[at].verdict != :no_verdict
  })

  claim every at in 0..sheets.size {
    if was[at].verdict != :no_verdict { now[at].verdict != :no_verdict }
  }

  spec promised = with_outcomes(own, gap.family, gap.setup, all_successes(rules.quota))
  prove every at in 0..sheets.size {
    completes(own, promised, sheets[at], rules)
        == (was[at].verdict == :no_verdict and now[at].verdict != :no_verdict)
      and if was[at].verdict != :no_verdict { now[at].verdict != :no_verdict }
  } by {
    effect_of_step(own, sheets[at], gap.family, gap.setup, all_successes(rules.quota), rules)
    effect_of_step(own, sheets[at], gap.family, gap.setup, full, rules)
    none_needed(own, sheets[at], rules)
  }
}

// ## What one step does to one pair

spec fn is_need_of(found: Need, own: [Outcomes], opponent: [Outcomes], rules: Rules) -> Bool {
  found.setups == max(complete_needed(rules, own.size) - complete_in(own, opponent, rules.quota), 0)
    and found.half_done == half_done_in(own, opponent, rules.quota)
}

proof fn effect_in_family(
  own: [Outcomes],
  opponent: [Outcomes],
  setup: Int,
  full: Outcomes,
  quota: Int,
) {
  require own.size == opponent.size and 0 <= setup < own.size
  require own[setup].size < quota and full.size == quota

  spec after = own.with_item_at(setup, full)
  spec is_complete = opponent[setup].size >= quota
  claim complete_in(after, opponent, quota) == complete_in(own, opponent, quota) + Int(is_complete)
  claim half_done_in(after, opponent, quota)
    == half_done_in(own, opponent, quota) + if is_complete { -1 } else { 1 }
  claim if is_complete { half_done_in(own, opponent, quota) > 0 }

  count_differs_at(
    range_list(0, own.size),
    setup,
    at => own[at].size >= quota and opponent[at].size >= quota,
    at => after[at].size >= quota and opponent[at].size >= quota,
  )
}

proof fn none_needed(own: Sheet, opponent: Sheet, rules: Rules) {
  claim steps_needed(own, opponent, rules) >= 0
  claim (steps_needed(own, opponent, rules) == 0) == have_enough_overlap(own, opponent, rules)
}

proof fn effect_of_step(
  own: Sheet,
  opponent: Sheet,
  family: Int,
  setup: Int,
  full: Outcomes,
  rules: Rules,
) {
  require have_same_setups(own, opponent), is_open(own, family, setup, rules.quota)
  require full.size == rules.quota

  spec after = with_outcomes(own, family, setup, full)
  spec lacking = complete_needed(rules, own[family].size)
    - complete_in(own[family], opponent[family], rules.quota)
  spec is_cut = if opponent[family][setup].size >= rules.quota {
    lacking > 0
  } else {
    lacking > half_done_in(own[family], opponent[family], rules.quota)
  }

  claim steps_needed(after, opponent, rules) == steps_needed(own, opponent, rules) - Int(is_cut)
  claim advances(own, after, opponent, rules) == is_cut
  claim completes(own, after, opponent, rules)
    == (is_cut and steps_needed(own, opponent, rules) == 1)

  effect_in_family(own[family], opponent[family], setup, full, rules.quota)
  none_needed(own, opponent, rules)
  none_needed(after, opponent, rules)
  prove needed_in(after[family], opponent[family], rules)
    == needed_in(own[family], opponent[family], rules) - Int(is_cut)
  prove every at in 0..own.size { at == family or after[at] == own[at] }
  prove steps_needed(after, opponent, rules) == steps_needed(own, opponent, rules) - Int(is_cut)
}

// ## Counting the opponents

// A family's gaps, with the first `done` sheets counted. A setup that's been filled helps nobody.
spec fn has_counted(
  gaps: [Gap],
  sheets: [Sheet],
  entrant: Int,
  family: Int,
  done: Int,
  rules: Rules,
) -> Bool {
  0 <= entrant < sheets.size
    and 0 <= family < sheets[entrant].size
    and gaps.size == sheets[entrant][family].size
    and every setup, gap in gaps {
      gap.entrant == entrant
        and gap.family == family
        and gap.setup == setup
        and if is_missing(sheets, entrant, family, setup, rules.quota) {
          counts_first(gap, sheets, done, rules)
        } else {
          not helps(gap)
        }
    }
}

spec fn are_raised(
  before: [Gap],
  after: [Gap],
  own: [Outcomes],
  opponent: [Outcomes],
  lack: Need,
  is_one_short: Bool,
  quota: Int,
) -> Bool {
  after.size == before.size
    and own.size == before.size
    and opponent.size == before.size
    and every at in 0..before.size {
      is_raised(
        before[at],
        after[at],
        own[at].size < quota,
        opponent[at].size,
        lack,
        is_one_short,
        quota,
      )
    }
}

spec fn is_raised(
  before: Gap,
  after: Gap,
  has_room: Bool,
  opponent_attempts: Int,
  lack: Need,
  is_one_short: Bool,
  quota: Int,
) -> Bool {
  is_cut = has_room and lack.setups > if opponent_attempts >= quota { 0 } else { lack.half_done }
  after.entrant == before.entrant
    and after.family == before.family
    and after.setup == before.setup
    and after.remaining == before.remaining
    and after.shares == before.shares + Int(has_room and opponent_attempts > 0)
    and after.advances == before.advances + Int(is_cut)
    and after.completes == before.completes + Int(is_cut and is_one_short)
}

proof fn one_more_opponent(
  before: [Gap],
  after: [Gap],
  sheets: [Sheet],
  entrant: Int,
  family: Int,
  other: Int,
  rules: Rules,
  lack: Need,
) {
  require has_counted(before, sheets, entrant, family, other, rules)
  require 0 <= other < sheets.size and other != entrant

  spec own = sheets[entrant]
  spec opponent = sheets[other]

  require have_same_setups(own, opponent), is_need_of(lack, own[family], opponent[family], rules)
  require are_raised(
    before,
    after,
    own[family],
    opponent[family],
    lack,
    steps_needed(own, opponent, rules) == 1,
    rules.quota,
  )

  claim has_counted(after, sheets, entrant, family, other + 1, rules)

  prove every setup in 0..after.size {
    if is_missing(sheets, entrant, family, setup, rules.quota) {
      counts_first(after[setup], sheets, other + 1, rules)
    }
  } by {
    effect_of_step(own, opponent, family, setup, all_successes(rules.quota), rules)
    prove counts_first(before[setup], sheets, other, rules)
  }
}

// ## Choosing the best

spec fn those_that_help(by_family: [List<Gap>]) -> [Gap] {
  by_family.flat_map(gaps => gaps.filter(gap => helps(gap)))
}

// `by_family` may have only the first few families.
proof fn useful_is_listed_once(
  gap: Gap,
  by_family: [List<Gap>],
  sheets: [Sheet],
  entrant: Int,
  rules: Rules,
) {
  require every at, gaps in by_family { has_counted(gaps, sheets, entrant, at, sheets.size, rules) }

  spec is_wanted = gap.entrant == entrant and is_useful(gap, sheets, rules)
  claim those_that_help(by_family).count_of(gap) == Int(is_wanted and gap.family < by_family.size)

  if by_family.last() is some(last) {
    spec earlier = by_family[..by_family.size - 1]
    useful_is_listed_once(gap, earlier, sheets, entrant, rules)
    only_at_its_setup(gap, last)
  }
}

proof fn only_at_its_setup(gap: Gap, gaps: [Gap]) {
  require every at, each in gaps { each.setup == at }

  claim gaps.filter(each => helps(each)).count_of(gap)
    == Int(0 <= gap.setup < gaps.size and gaps[gap.setup] == gap and helps(gap))

  if gaps.size > 0 { only_at_its_setup(gap, gaps[..gaps.size - 1]) }
}

proof fn good_ones_come_first(gaps: [Gap], gap: Gap, limit: Int) {
  require is_best_first(gaps), 0 <= limit <= gaps.count(listed => is_as_good(listed, gap))

  claim is_crowded_out(gap, gaps[..limit], limit)
}
