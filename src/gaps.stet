// Finds the missing trials that would fill the most comparisons. This looks only at how many
// attempts each version has made, so its advice can't favor anyone or give away an outcome.
part gaps_rules

import ./comparison {
  Comparison, Rules, Sheet, complete_in, complete_needed, have_enough_overlap, have_same_setups,
  is_comparison_of,
}
import ./counting { Outcomes }

// A setup where an entrant's quota isn't full, and what filling it would do. The first three fields
// are positions, and the last three count opponents. A *step* is one version filling one setup.
pub data Gap {
  entrant: Int,
  family: Int,
  setup: Int,
  remaining: Int,      // How many attempts are left there.
  completes: Int = 0,  // The pair would get its verdict.
  advances: Int = 0,   // The pair would be one step closer to its verdict, or get it.
  shares: Int = 0,     // The opponent has attempted the setup, so the attempts would count.
}

// Returns the `limit` best gaps of these entrants. Each is judged as if no other were filled.
pub fn best(sheets: [Sheet], entrants: [Int], rules: Rules, limit: Size) -> List<Gap> {
  require sheets.all(sheet => have_same_shape(sheet, sheets[0]))

  claim result.size <= limit
  claim every gap in result { entrants.has(gap.entrant) and is_useful(gap, sheets, rules) }

  // The best come first, and none is listed twice unless its entrant is.
  claim is_best_first(result)
  claim every gap: Gap { result.count_of(gap) <= entrants.count_of(gap.entrant) }

  // A useful trial is only left out of a full list, which has nothing worse.
  claim every gap: Gap {
    if entrants.has(gap.entrant) and is_useful(gap, sheets, rules) {
      result.has(gap) or is_crowded_out(gap, result, limit)
    }
  }

  var found = List<Gap>()
  for at, entrant in entrants {
    // After each entrant, the list is back in order and within the limit.
    invariant found.size <= limit and is_best_first(found)

    // The list only gets better, so a gap that was dropped could never have come back.
    invariant every gap: Gap {
      if entrants[..at].has(gap.entrant) and is_useful(gap, sheets, rules) {
        found.has(gap) or is_crowded_out(gap, found, limit)
      }
    }

    found = best_of_both(found, gaps_of(sheets, entrant, rules), limit)
  }

  found
}

fn best_of_both(first: [Gap], second: [Gap], limit: Size) -> List<Gap> {
  claim result.size <= limit and is_best_first(result)
  claim every gap in result { first.has(gap) or second.has(gap) }
  claim every gap: Gap {
    result.count_of(gap) <= first.count_of(gap) + second.count_of(gap)
  }

  claim every gap: Gap {
    if first.has(gap) or second.has(gap) or is_crowded_out(gap, first, limit) {
      result.has(gap) or is_crowded_out(gap, result, limit)
    }
  }

  var both = first + second
  both.sort_by(gap => (-gap.completes, -gap.advances, -gap.shares, gap.remaining))
  prove is_best_first(both)

  prove every gap: Gap {
    if is_crowded_out(gap, first, limit) { is_crowded_out(gap, both[..limit], limit) }
  } by {
    good_ones_come_first(both, gap, limit)
  }

  both.truncate(limit)
  both
}

fn have_same_shape(a: Sheet, b: Sheet) -> Bool {
  claim result == have_same_setups(a, b)

  a.size == b.size and every family in 0..a.size { a[family].size == b[family].size }
}

// The gaps that would help at least one pair, in the suite's order.
fn gaps_of(sheets: [Sheet], entrant: Int, rules: Rules) -> List<Gap> {
  proved require every sheet in sheets { have_same_setups(sheet, sheets[0]) }

  claim every gap: Gap {
    result.count_of(gap) == Int(gap.entrant == entrant and is_useful(gap, sheets, rules))
  }

  own = sheets[entrant]
  var by_family = List.filled_by(own.size, family => {
    List.filled_by(own[family].size, setup => {
      Gap { entrant, family, setup, remaining: rules.quota - own[family][setup].size }
    })
  })

  for other, opponent in sheets {
    invariant every at in 0..own.size {
      has_counted(by_family[at], sheets, entrant, at, other, rules)
    }

    if other == entrant { continue }
    needs = List.filled_by(own.size, family => need(own[family], opponent[family], rules))
    is_one_short = needs.sum(each => each.steps()) == 1
    prove is_one_short == (steps_needed(own, opponent, rules) == 1)

    for family in 0..own.size {
      invariant every at in 0..family {
        has_counted(by_family[at], sheets, entrant, at, other + 1, rules)
      }

      spec before = by_family[family]
      count_opponent(
        edit by_family[family],
        own[family],
        opponent[family],
        needs[family],
        is_one_short,
        rules.quota,
      )
      proof one_more_opponent(
        before,
        by_family[family],
        sheets,
        entrant,
        family,
        other,
        rules,
        needs[family],
      )
    }
  }

  prove every gap: Gap {
    those_that_help(by_family).count_of(gap)
      == Int(gap.entrant == entrant and is_useful(gap, sheets, rules))
  } by {
    useful_is_listed_once(gap, by_family, sheets, entrant, rules)
  }

  by_family.flat_map(gaps => {
    gaps.filter(gap => gap.completes > 0 or gap.advances > 0 or gap.shares > 0)
  })
}

// Adds one opponent to the counts of a family's gaps, which are in the order of its setups.
fn count_opponent(
  edit gaps: List<Gap>,
  own: [Outcomes],
  opponent: [Outcomes],
  lack: Need,
  is_one_short: Bool,
  quota: Size,
) {
  require gaps.size == own.size and gaps.size == opponent.size

  claim are_raised(old gaps, gaps, own, opponent, lack, is_one_short, quota)

  for setup, edit gap in gaps {
    if own[setup].size >= quota { continue }
    if not opponent[setup].is_empty() { gap.shares += 1 }
    if lack.is_cut_by(opponent[setup].size >= quota) {
      gap.advances += 1
      if is_one_short { gap.completes += 1 }
    }
  }
}

// What a pair lacks for a verdict, in one family.
data Need {
  setups: Int,     // How many more they have to complete.
  half_done: Int,  // How many setups only one of them has filled.
}

fn need(own: [Outcomes], opponent: [Outcomes], rules: Rules) -> Need {
  require own.size == opponent.size

  claim is_need_of(result, own, opponent, rules)

  var complete = 0, half_done = 0
  for setup in 0..own.size {
    filled_by = Int(own[setup].size >= rules.quota) + Int(opponent[setup].size >= rules.quota)
    if filled_by == 2 { complete += 1 }
    if filled_by == 1 { half_done += 1 }
  }

  Need { setups: max(rules.min_complete(own.size) - complete, 0), half_done }
}

// The fewest steps that meet the need. A setup that neither has filled takes two.
fn Need.steps(self) -> Int { @setups + max(@setups - @half_done, 0) }

// Whether filling a setup would lower `steps`.
fn Need.is_cut_by(self, opponent_has_filled: Bool) -> Bool {
  if opponent_has_filled { @setups > 0 } else { @setups > @half_done }
}
