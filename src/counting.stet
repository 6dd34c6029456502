// Which of a version's attempts at one setup count.

pub type Attempt = success | failure | voided

// Whether each counted attempt at a setup succeeded, in the order that they were logged.
pub type Outcomes = List<Bool>

pub spec fn valid_outcomes(attempts: [Attempt]) -> [Bool] {
  attempts.filter(attempt => attempt != :voided).map(attempt => attempt == :success)
}

// `attempts` is in the order that they were logged.
pub fn counted(attempts: [Attempt], quota: Size) -> Outcomes {
  claim result == valid_outcomes(attempts)[..min(quota, valid_outcomes(attempts).size)]

  var outcomes = attempts.filter(attempt => attempt != :voided).map(attempt => attempt == :success)
  outcomes.truncate(quota)
  outcomes
}

// Whatever is logged later, an attempt that counts goes on counting, in the same place. And once
// the quota is full, nothing that's logged later matters. `later_trials_replace_nothing`
// says the like of a sheet, but only where the attempts are numbered apart, and not of `counted`.
pub proof fn reruns_replace_nothing(first: [Attempt], all: [Attempt], quota: Size) {
  require first.size <= all.size and all[..first.size] == first

  claim counted(all, quota).size >= counted(first, quota).size
  claim counted(all, quota)[..counted(first, quota).size] == counted(first, quota)
  claim if counted(first, quota).size == quota { counted(all, quota) == counted(first, quota) }
}

expect counted([:failure, :failure, :success, :success], 2) == [false, false]
expect counted([:voided, :failure, :voided, :success, :failure], 2) == [false, true]
expect counted([:success], 3) == [true]
expect counted([:voided], 3).is_empty()
