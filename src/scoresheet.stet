// Fills in a version's sheet from the log of trials, which may be in any order.
part scoresheet_rules

import sql { Row }
import ./comparison { Sheet }
import ./counting { Attempt }
import ./layout
import ./suites { Suite }

// A trial at the suite's setup with this `position`. `attempt` is 1 for a version's first there.
pub data PlacedTrial is Row {
  version_id: Int,
  position: Int,
  attempt: Int,
  success: Bool,
  is_void: Bool,
}

pub fn fill(log: [PlacedTrial], version_id: Int, suite: Suite) -> Sheet {
  claim is_sheet_of(result, log, version_id, suite)

  var in_order = copy log
  in_order.sort_by_int(trial => trial.attempt)
  attempts = by_position(in_order, version_id, suite.families.sum(family => family.setups.size))

  var sheet = Sheet(), start = 0
  for at, family in suite.families {
    invariant start == layout.start_of(suite.families, at) and sheet.size == at
    invariant every done in 0..at { is_family_of(sheet[done], log, version_id, suite, done) }

    row = List.filled_by(
      family.setups.size,
      setup => counting.counted(attempts[start + setup], suite.quota),
    )
    prove every setup in 0..row.size {
      are_counted(row[setup], log, version_id, start + setup, suite.quota)
    } by {
      first_in_order_count(row[setup], log, in_order, version_id, start + setup, suite.quota)
    }

    sheet.push(row)
    start += family.setups.size
  }

  sheet
}

// The version's attempts at each of `size` positions, in the order that `log` has them.
fn by_position(log: [PlacedTrial], version_id: Int, size: Size) -> List<List<Attempt>> {
  claim result.size == size
  claim every position in 0..size {
    counting.valid_outcomes(result[position]) == outcomes_in(log, version_id, position)
  }

  var attempts = List.filled(size, List<Attempt>())
  for at, trial in log {
    invariant every position in 0..size {
      counting.valid_outcomes(attempts[position]) == outcomes_in(log[..at], version_id, position)
    }

    if trial.version_id == version_id {
      attempts[trial.position].push(
        if trial.is_void { :voided } else if trial.success { :success } else { :failure }
      )
    }
  }

  attempts
}
