// The rules that `best` is proved to keep. None of this runs.
part of gaps

// ## What the claims mean

// The entrant hasn't attempted the setup, and each count is of the opponents for whom a trial there
// would make that difference.
pub spec fn is_gap_of(gap: Gap, sheets: [Sheet], rules: Rules) -> Bool {
  is_missing(sheets, gap.entrant, gap.family, gap.setup)
    and counts_first(gap, sheets, sheets.size, rules)
}

spec fn is_missing(sheets: [Sheet], entrant: Int, family: Int, setup: Int) -> Bool {
  0 <= entrant < sheets.size and is_untried(sheets[entrant], family, setup)
}

spec fn is_untried(sheet: Sheet, family: Int, setup: Int) -> Bool {
  0 <= family < sheet.size and 0 <= setup < sheet[family].size and sheet[family][setup].size == 0
}

spec fn counts_first(gap: Gap, sheets: [Sheet], done: Int, rules: Rules) -> Bool {
  if not is_missing(sheets, gap.entrant, gap.family, gap.setup) or done > sheets.size {
    return false
  }

  own = sheets[gap.entrant]
  after = with_trial(own, gap.family, gap.setup, true)
  gap.completes == range_list(0, done)
      .count(at => at != gap.entrant and completes(own, after, sheets[at], rules))
    and gap.advances == range_list(0, done)
      .count(at => at != gap.entrant and advances(own, after, sheets[at], rules))
    and gap.shares
      == range_list(0, done).count(at => at != gap.entrant and shares(own, after, sheets[at]))
}

spec fn with_trial(sheet: Sheet, family: Int, setup: Int, success: Bool) -> Sheet {
  if not is_untried(sheet, family, setup) { return sheet }
  sheet.with_item_at(family, sheet[family].with_item_at(setup, [success]))
}

spec fn completes(before: Sheet, after: Sheet, opponent: Sheet, rules: Rules) -> Bool {
  opaque
  not have_enough_overlap(before, opponent, rules) and have_enough_overlap(after, opponent, rules)
}

spec fn advances(before: Sheet, after: Sheet, opponent: Sheet, rules: Rules) -> Bool {
  opaque
  trials_needed(after, opponent, rules) < trials_needed(before, opponent, rules)
}

spec fn shares(before: Sheet, after: Sheet, opponent: Sheet) -> Bool {
  opaque
  any at in 0..min(min(before.size, after.size), opponent.size) {
    shared_in(after[at], opponent[at]) > shared_in(before[at], opponent[at])
  }
}

spec fn trials_needed(own: Sheet, opponent: Sheet, rules: Rules) -> Int {
  range_list(0, min(own.size, opponent.size)).sum(at => needed_in(own[at], opponent[at], rules))
}

// Each setup that's lacking takes one trial while there are half-done ones, and then two.
spec fn needed_in(own: [Outcomes], opponent: [Outcomes], rules: Rules) -> Int {
  claim result >= 0 and (result == 0) == (shared_in(own, opponent) >= rules.min_shared)

  lacking = max(rules.min_shared - shared_in(own, opponent), 0)
  2 * lacking - min(lacking, half_done_in(own, opponent))
}

spec fn half_done_in(own: [Outcomes], opponent: [Outcomes]) -> Int {
  range_list(0, min(own.size, opponent.size))
    .count(at => (own[at].size > 0) != (opponent[at].size > 0))
}

spec fn helps(gap: Gap) -> Bool { gap.completes > 0 or gap.advances > 0 or gap.shares > 0 }

spec fn is_useful(gap: Gap, sheets: [Sheet], rules: Rules) -> Bool {
  opaque
  is_gap_of(gap, sheets, rules) and helps(gap)
}

spec fn is_as_good(gap: Gap, other: Gap) -> Bool {
  if gap.completes != other.completes { return gap.completes > other.completes }
  if gap.advances != other.advances { return gap.advances > other.advances }
  gap.shares >= other.shares
}

spec fn is_best_first(gaps: [Gap]) -> Bool {
  every later in 0..gaps.size {
    every at in 0..later { is_as_good(gaps[at], gaps[later]) }
  }
}

spec fn is_crowded_out(gap: Gap, listed: [Gap], limit: Int) -> Bool {
  listed.size == limit and every other in listed { is_as_good(other, gap) }
}

spec fn are_same_shape(a: Sheet, b: Sheet) -> Bool {
  a.size == b.size and every family in 0..a.size { a[family].size == b[family].size }
}

// ## What's proved of every gap

// Running a missing trial gives exactly as many new verdicts as it `completes`, whether it succeeds
// or fails, and takes none away. `was` and `now` compare its entrant with each sheet.
pub proof fn trial_gives_promised_verdicts(
  gap: Gap,
  sheets: [Sheet],
  rules: Rules,
  success: Bool,
  was: [Comparison],
  now: [Comparison],
) {
  require is_gap_of(gap, sheets, rules)
  require every sheet in sheets { are_same_shape(sheet, sheets[0]) }

  spec own = sheets[gap.entrant]
  spec after = with_trial(own, gap.family, gap.setup, success)

  require was.size == sheets.size and now.size == sheets.size
  require every at, sheet in sheets {
    is_comparison_of(was[at], own, sheet, rules) and is_comparison_of(now[at], after, sheet, rules)
  }

  claim gap.completes == range_list(0, sheets.size).count(at => {
    at != gap.entrant and was[at].verdict == :no_verdict and now[at].verdict != :no_verdict
  })

  claim every at in 0..sheets.size {
    if was[at].verdict != :no_verdict { now[at].verdict != :no_verdict }
  }

  spec promised = with_trial(own, gap.family, gap.setup, true)
  prove every at in 0..sheets.size {
    completes(own, promised, sheets[at], rules)
        == (was[at].verdict == :no_verdict and now[at].verdict != :no_verdict)
      and if was[at].verdict != :no_verdict { now[at].verdict != :no_verdict }
  } by {
    effect_of_trial(own, sheets[at], gap.family, gap.setup, true, rules)
    effect_of_trial(own, sheets[at], gap.family, gap.setup, success, rules)
    none_needed(own, sheets[at], rules)
  }
}

// ## What one trial does to one pair

spec fn is_need_of(found: Need, own: [Outcomes], opponent: [Outcomes], rules: Rules) -> Bool {
  found.setups == max(rules.min_shared - shared_in(own, opponent), 0)
    and found.half_done == half_done_in(own, opponent)
}

proof fn effect_in_family(own: [Outcomes], opponent: [Outcomes], setup: Int, success: Bool) {
  require own.size == opponent.size and 0 <= setup < own.size and own[setup].size == 0

  spec after = own.with_item_at(setup, [success])
  spec is_shared = opponent[setup].size > 0
  claim shared_in(after, opponent) == shared_in(own, opponent) + Int(is_shared)
  claim half_done_in(after, opponent)
    == half_done_in(own, opponent) + if is_shared { -1 } else { 1 }
  claim if is_shared { half_done_in(own, opponent) > 0 }

  count_differs_at(
    range_list(0, own.size),
    setup,
    at => own[at].size > 0 and opponent[at].size > 0,
    at => after[at].size > 0 and opponent[at].size > 0,
  )
}

proof fn none_needed(own: Sheet, opponent: Sheet, rules: Rules) {
  claim trials_needed(own, opponent, rules) >= 0
  claim (trials_needed(own, opponent, rules) == 0) == have_enough_overlap(own, opponent, rules)
}

proof fn effect_of_trial(
  own: Sheet,
  opponent: Sheet,
  family: Int,
  setup: Int,
  success: Bool,
  rules: Rules,
) {
  require are_same_shape(own, opponent), is_untried(own, family, setup)

  spec after = with_trial(own, family, setup, success)
  spec is_shared = opponent[family][setup].size > 0
  spec lacking = rules.min_shared - shared_in(own[family], opponent[family])
  spec is_cut = if is_shared {
    lacking > 0
  } else {
    lacking > half_done_in(own[family], opponent[family])
  }

  claim trials_needed(after, opponent, rules) == trials_needed(own, opponent, rules) - Int(is_cut)
  claim shares(own, after, opponent) == is_shared
  claim advances(own, after, opponent, rules) == is_cut
  claim completes(own, after, opponent, rules)
    == (is_cut and trials_needed(own, opponent, rules) == 1)

  effect_in_family(own[family], opponent[family], setup, success)
  none_needed(own, opponent, rules)
  none_needed(after, opponent, rules)
  prove needed_in(after[family], opponent[family], rules)
    == needed_in(own[family], opponent[family], rules) - Int(is_cut)
  prove every at in 0..own.size { at == family or after[at] == own[at] }
  prove trials_needed(after, opponent, rules) == trials_needed(own, opponent, rules) - Int(is_cut)
}

// ## Counting the opponents

// A family's gaps, with the first `done` sheets counted. A setup that's been attempted helps
// nobody.
spec fn has_counted(
  gaps: [Gap],
  sheets: [Sheet],
  entrant: Int,
  family: Int,
  done: Int,
  rules: Rules,
) -> Bool {
  0 <= entrant < sheets.size
    and 0 <= family < sheets[entrant].size
    and gaps.size == sheets[entrant][family].size
    and every setup, gap in gaps {
      gap.entrant == entrant
        and gap.family == family
        and gap.setup == setup
        and if is_missing(sheets, entrant, family, setup) {
          counts_first(gap, sheets, done, rules)
        } else {
          not helps(gap)
        }
    }
}

spec fn are_raised(
  before: [Gap],
  after: [Gap],
  own: [Outcomes],
  opponent: [Outcomes],
  lack: Need,
  is_one_short: Bool,
) -> Bool {
  after.size == before.size
    and own.size == before.size
    and opponent.size == before.size
    and every at in 0..before.size {
      is_raised(before[at], after[at], own[at].size == 0, opponent[at].size > 0, lack, is_one_short)
    }
}

spec fn is_raised(
  before: Gap,
  after: Gap,
  is_open: Bool,
  is_shared: Bool,
  lack: Need,
  is_one_short: Bool,
) -> Bool {
  is_cut = is_open and lack.setups > if is_shared { 0 } else { lack.half_done }
  after.entrant == before.entrant
    and after.family == before.family
    and after.setup == before.setup
    and after.shares == before.shares + Int(is_open and is_shared)
    and after.advances == before.advances + Int(is_cut)
    and after.completes == before.completes + Int(is_cut and is_one_short)
}

proof fn one_more_opponent(
  before: [Gap],
  after: [Gap],
  sheets: [Sheet],
  entrant: Int,
  family: Int,
  other: Int,
  rules: Rules,
  lack: Need,
) {
  require has_counted(before, sheets, entrant, family, other, rules)
  require 0 <= other < sheets.size and other != entrant

  spec own = sheets[entrant]
  spec opponent = sheets[other]

  require are_same_shape(own, opponent), is_need_of(lack, own[family], opponent[family], rules)
  require are_raised(
    before,
    after,
    own[family],
    opponent[family],
    lack,
    trials_needed(own, opponent, rules) == 1,
  )

  claim has_counted(after, sheets, entrant, family, other + 1, rules)

  prove every setup in 0..after.size {
    if is_missing(sheets, entrant, family, setup) {
      counts_first(after[setup], sheets, other + 1, rules)
    }
  } by {
    effect_of_trial(own, opponent, family, setup, true, rules)
    prove counts_first(before[setup], sheets, other, rules)
  }
}

// ## Choosing the best

spec fn those_that_help(by_family: [List<Gap>]) -> [Gap] {
  by_family.flat_map(gaps => gaps.filter(gap => helps(gap)))
}

// `by_family` may have only the first few families.
proof fn useful_is_listed_once(
  gap: Gap,
  by_family: [List<Gap>],
  sheets: [Sheet],
  entrant: Int,
  rules: Rules,
) {
  require every at, gaps in by_family { has_counted(gaps, sheets, entrant, at, sheets.size, rules) }

  spec is_wanted = gap.entrant == entrant and is_useful(gap, sheets, rules)
  claim those_that_help(by_family).count_of(gap) == Int(is_wanted and gap.family < by_family.size)

  if by_family.last() is some(last) {
    spec earlier = by_family[..by_family.size - 1]
    useful_is_listed_once(gap, earlier, sheets, entrant, rules)
    only_at_its_setup(gap, last)
  }
}

proof fn only_at_its_setup(gap: Gap, gaps: [Gap]) {
  require every at, each in gaps { each.setup == at }

  claim gaps.filter(each => helps(each)).count_of(gap)
    == Int(0 <= gap.setup < gaps.size and gaps[gap.setup] == gap and helps(gap))

  if gaps.size > 0 { only_at_its_setup(gap, gaps[..gaps.size - 1]) }
}

proof fn good_ones_come_first(gaps: [Gap], gap: Gap, limit: Int) {
  require is_best_first(gaps), 0 <= limit <= gaps.count(listed => is_as_good(listed, gap))

  claim is_crowded_out(gap, gaps[..limit], limit)
}
