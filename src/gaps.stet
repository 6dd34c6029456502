// Finds the missing trials that would fill the most comparisons. This looks only at which setups
// each version has attempted, so its advice can't favor anyone or give away an outcome.
import ./comparison { Sheet }
import ./counting { Outcomes }

// A setup that an entrant hasn't attempted, and what one trial there would do. The first three
// fields are positions, and the rest count opponents.
pub data Gap {
  entrant: Int,
  family: Int,
  setup: Int,
  completes: Int = 0,  // The pair would get its verdict.
  advances: Int = 0,   // The pair would be one trial closer to its verdict, or get it.
  shares: Int = 0,     // The pair would share one more setup, whether or not it has a verdict.
}

// Returns the `limit` best gaps of these entrants. Each is judged as if it were the only new trial.
pub fn best(sheets: [Sheet], entrants: [Int], min_shared: Int, limit: Size) -> List<Gap> {
  var found = List<Gap>()
  for entrant in entrants {
    found.append(gaps_of(sheets, entrant, min_shared))
    found.sort_by(gap => (-gap.completes, -gap.advances, -gap.shares))
    found.truncate(limit)
  }

  found
}

// The gaps that would help at least one pair, in the suite's order.
fn gaps_of(sheets: [Sheet], entrant: Int, min_shared: Int) -> List<Gap> {
  own = sheets[entrant]
  var by_family = List.filled_by(own.size, family => {
    List.filled_by(own[family].size, setup => Gap { entrant, family, setup })
  })

  for other, opponent in sheets {
    if other == entrant { continue }
    needs = List.filled_by(own.size, family => need(own[family], opponent[family], min_shared))
    is_one_short = needs.sum(each => each.trials()) == 1

    for family in 0..own.size {
      for edit gap in by_family[family] {
        if not own[family][gap.setup].is_empty() { continue }
        is_shared = not opponent[family][gap.setup].is_empty()
        if is_shared { gap.shares += 1 }
        if needs[family].is_cut_by(is_shared) {
          gap.advances += 1
          if is_one_short { gap.completes += 1 }
        }
      }
    }
  }

  by_family.flat_map(gaps => gaps.filter(gap => gap.advances > 0 or gap.shares > 0))
}

// What a pair lacks for a verdict, in one family.
data Need {
  setups: Int,     // How many more they have to share.
  half_done: Int,  // How many setups only one of them has attempted.
}

fn need(own: [Outcomes], opponent: [Outcomes], min_shared: Int) -> Need {
  var shared = 0, half_done = 0
  for setup in 0..own.size {
    attempted_by = Int(not own[setup].is_empty()) + Int(not opponent[setup].is_empty())
    if attempted_by == 2 { shared += 1 }
    if attempted_by == 1 { half_done += 1 }
  }

  Need { setups: max(min_shared - shared, 0), half_done }
}

// The fewest trials that meet the need. A setup that neither has attempted takes two.
fn Need.trials(self) -> Int { @setups + max(@setups - @half_done, 0) }

// Whether a first trial at a setup would lower `trials`.
fn Need.is_cut_by(self, opponent_attempted: Bool) -> Bool {
  if opponent_attempted { @setups > 0 } else { @setups > @half_done }
}
