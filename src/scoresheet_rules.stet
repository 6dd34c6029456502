// The rules that `fill` is proved to keep. None of this runs.
part of scoresheet

// ## What the claims mean

// The sheet has the suite's shape, and each of its places has the attempts at that setup.
pub spec fn is_sheet_of(sheet: Sheet, log: [PlacedTrial], version_id: Int, suite: Suite) -> Bool {
  sheet.size == suite.families.size and every family in 0..sheet.size {
    is_family_of(sheet[family], log, version_id, suite, family)
  }
}

spec fn is_family_of(
  row: [List<Bool>],
  log: [PlacedTrial],
  version_id: Int,
  suite: Suite,
  family: Int,
) -> Bool {
  start = layout.start_of(suite.families, family)
  0 <= family < suite.families.size
    and row.size == suite.families[family].setups.size
    and every setup in 0..row.size {
      are_counted(row[setup], log, version_id, start + setup, suite.quota)
    }
}

// There's an outcome for each valid attempt, up to the quota. The first is that of the valid
// attempt with none before it, the second that of the one with one before it, and so on.
spec fn are_counted(
  outcomes: [Bool],
  log: [PlacedTrial],
  version_id: Int,
  position: Int,
  quota: Int,
) -> Bool {
  opaque
  outcomes.size == min(quota, log.count(trial => is_valid_at(trial, version_id, position)))
    and if are_numbered_apart(log, version_id, position) {
      every at in 0..outcomes.size {
        any trial in log {
          is_valid_at(trial, version_id, position)
            and valid_before(log, version_id, position, trial.attempt) == at
            and trial.success == outcomes[at]
        }
      }
    }
}

spec fn is_valid_at(trial: PlacedTrial, version_id: Int, position: Int) -> Bool {
  trial.version_id == version_id and trial.position == position and not trial.is_void
}

spec fn valid_before(log: [PlacedTrial], version_id: Int, position: Int, attempt: Int) -> Int {
  log.count(trial => is_valid_at(trial, version_id, position) and trial.attempt < attempt)
}

// The database makes sure of this, by a unique index.
spec fn are_numbered_apart(log: [PlacedTrial], version_id: Int, position: Int) -> Bool {
  every attempt: Int {
    log.count(trial => is_valid_at(trial, version_id, position) and trial.attempt == attempt) <= 1
  }
}

// ## What's proved of every place in a sheet

// An attempt that counts goes on counting, in the same place, whatever is logged later. A later
// trial leaves no trace at all if it's past the quota, void, at another setup or someone else's.
pub proof fn later_trials_replace_nothing(
  log: [PlacedTrial],
  later: [PlacedTrial],
  version_id: Int,
  position: Int,
  quota: Int,
  was: [Bool],
  now: [Bool],
) {
  spec all = log + later

  require are_counted(was, log, version_id, position, quota)
  require are_counted(now, all, version_id, position, quota)
  require are_numbered_apart(all, version_id, position)
  require every first in log {
    if is_valid_at(first, version_id, position) {
      valid_before(later, version_id, position, first.attempt) == 0
    }
  }

  claim was.is_prefix_of(now)
  claim if was.size == quota or later.all(trial => not is_valid_at(trial, version_id, position)) {
    now == was
  }

  prove every first in log {
    every second in all {
      if is_valid_at(first, version_id, position)
          and is_valid_at(second, version_id, position)
          and valid_before(log, version_id, position, first.attempt)
            == valid_before(all, version_id, position, second.attempt) {
        first.success == second.success
      }
    }
  } by {
    one_trial_in_each_place(all, version_id, position, first, second)
  }
}

proof fn one_trial_in_each_place(
  log: [PlacedTrial],
  version_id: Int,
  position: Int,
  first: PlacedTrial,
  second: PlacedTrial,
) {
  require are_numbered_apart(log, version_id, position), log.has(first), log.has(second)
  require is_valid_at(first, version_id, position), is_valid_at(second, version_id, position)
  require valid_before(log, version_id, position, first.attempt)
    == valid_before(log, version_id, position, second.attempt)

  claim first.success == second.success

  prove log.count(
    trial => is_valid_at(trial, version_id, position) and trial.attempt == first.attempt
  ) <= 1
}

// ## What a sheet doesn't give away

// Changing the outcomes of trials that don't count leaves the sheet as it was. The reports are made
// from sheets, so they can't show how a voided trial or a rerun past the quota went.
pub proof fn uncounted_outcomes_are_hidden(
  log: [PlacedTrial],
  other: [PlacedTrial],
  version_id: Int,
  suite: Suite,
  first: Sheet,
  second: Sheet,
) {
  require is_sheet_of(first, log, version_id, suite), is_sheet_of(second, other, version_id, suite)
  require differ_only_in_uncounted(log, other, version_id, suite.quota)
  require every family in 0..first.size {
    every setup in 0..first[family].size {
      are_numbered_apart(log, version_id, layout.start_of(suite.families, family) + setup)
    }
  }

  claim first == second

  prove every family in 0..first.size { first[family] == second[family] } by {
    prove every setup in 0..first[family].size {
      first[family][setup] == second[family][setup]
    } by {
      spec position = layout.start_of(suite.families, family) + setup
      same_outcomes_count(
        log,
        other,
        version_id,
        position,
        suite.quota,
        first[family][setup],
        second[family][setup],
      )
    }
  }
}

spec fn differ_only_in_uncounted(
  log: [PlacedTrial],
  other: [PlacedTrial],
  version_id: Int,
  quota: Int,
) -> Bool {
  log.size == other.size and every at, trial in log {
    other[at] == PlacedTrial { ..trial, success: other[at].success }
      and if is_counted(trial, log, version_id, quota) { other[at].success == trial.success }
  }
}

spec fn is_counted(trial: PlacedTrial, log: [PlacedTrial], version_id: Int, quota: Int) -> Bool {
  is_valid_at(trial, version_id, trial.position)
    and valid_before(log, version_id, trial.position, trial.attempt) < quota
}

proof fn same_outcomes_count(
  log: [PlacedTrial],
  other: [PlacedTrial],
  version_id: Int,
  position: Int,
  quota: Int,
  first: [Bool],
  second: [Bool],
) {
  require are_counted(first, log, version_id, position, quota)
  require are_counted(second, other, version_id, position, quota)
  require differ_only_in_uncounted(log, other, version_id, quota)
  require are_numbered_apart(log, version_id, position)

  claim first == second

  prove every attempt: Int {
    log.count(trial => is_valid_at(trial, version_id, position) and trial.attempt == attempt)
      == other.count(trial => is_valid_at(trial, version_id, position) and trial.attempt == attempt)
  }

  prove every at in 0..log.size {
    every theirs in other {
      if is_valid_at(log[at], version_id, position)
          and is_valid_at(theirs, version_id, position)
          and valid_before(log, version_id, position, log[at].attempt) < quota
          and valid_before(log, version_id, position, log[at].attempt)
            == valid_before(other, version_id, position, theirs.attempt) {
        log[at].success == theirs.success
      }
    }
  } by {
    // So the same trial holds this place in both logs.
    one_trial_in_each_place(other, version_id, position, other[at], theirs)
  }
}

// ## Why sorting finds them

spec fn outcomes_in(log: [PlacedTrial], version_id: Int, position: Int) -> [Bool] {
  log.filter(trial => is_valid_at(trial, version_id, position)).map(trial => trial.success)
}

spec fn is_in_order(log: [PlacedTrial]) -> Bool {
  every later in 0..log.size {
    every at in 0..later { log[at].attempt <= log[later].attempt }
  }
}

proof fn first_in_order_count(
  outcomes: [Bool],
  log: [PlacedTrial],
  in_order: [PlacedTrial],
  version_id: Int,
  position: Int,
  quota: Int,
) {
  require is_permutation(in_order, log), is_in_order(in_order), quota >= 0

  spec all = outcomes_in(in_order, version_id, position)

  require outcomes == all[..min(quota, all.size)]

  claim are_counted(outcomes, log, version_id, position, quota)

  prove all.size == log.count(trial => is_valid_at(trial, version_id, position))
  if are_numbered_apart(log, version_id, position) {
    prove every at in 0..outcomes.size {
      any trial in log {
        is_valid_at(trial, version_id, position)
          and valid_before(log, version_id, position, trial.attempt) == at
          and trial.success == outcomes[at]
      }
    } by {
      spec index = index_of_valid(in_order, version_id, position, at)
      spec trial = in_order[index]
      prove log.count(
        each => is_valid_at(each, version_id, position) and each.attempt == trial.attempt
      ) <= 1
      earlier_come_first(in_order, version_id, position, index)
    }
  }
}

// Where the valid attempt is that has `count` others ahead of it in the log.
spec fn index_of_valid(log: [PlacedTrial], version_id: Int, position: Int, count: Int) -> Int {
  claim if 0 <= count < outcomes_in(log, version_id, position).size {
    0 <= result < log.size
      and is_valid_at(log[result], version_id, position)
      and outcomes_in(log[..result], version_id, position).size == count
      and outcomes_in(log, version_id, position)[count] == log[result].success
  }

  if log.size == 0 { return 0 }
  earlier = log[..log.size - 1]
  if count < outcomes_in(earlier, version_id, position).size {
    index_of_valid(earlier, version_id, position, count)
  } else {
    earlier.size
  }
}

proof fn earlier_come_first(log: [PlacedTrial], version_id: Int, position: Int, index: Int) {
  require is_in_order(log), 0 <= index < log.size, is_valid_at(log[index], version_id, position)

  spec attempt = log[index].attempt

  require log.count(each => is_valid_at(each, version_id, position) and each.attempt == attempt)
    <= 1

  claim valid_before(log, version_id, position, attempt)
    == outcomes_in(log[..index], version_id, position).size

  prove log[..index].count(
    each => is_valid_at(each, version_id, position) and each.attempt == attempt
  ) == 0
}
