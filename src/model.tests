// A slow, plain model of the results, written from the rules. It shares no code with the server,
// and works from a flat log of trials. Versions are numbered from 1.

import format
import json { Json }

pub data Setup is Json { robot: Text, object: Text, pose: Text }
pub data Family is Json { name: Text, setups: List<Setup> }

pub data Logged {
  version: Int,
  setup: Setup,
  success: Bool,
  is_void: Bool = false,
  contest: Int? = none,
}

// One suite, or one contest on it, and the whole lab's log.
pub data Model {
  families: List<Family>,
  quota: Int,
  min_shared: Int,
  versions: Int,
  log: List<Logged> = [],
  contest: Int? = none,
  entries: List<Int> = [],
}

fn Model.outcomes(self, version: Int, setup: Setup) -> List<Bool> {
  var found = List<Bool>()
  for trial in @log {
    if trial.contest != @contest { continue }
    is_valid = trial.version == version and trial.setup == setup and not trial.is_void
    if is_valid and found.size < @quota { found.push(trial.success) }
  }

  found
}

fn Model.has_tried(self, version: Int, setup: Setup) -> Bool { @outcomes(version, setup).size > 0 }

pub fn Model.entrants(self) -> List<Int> {
  if @contest is not none { return @entries.sorted() }
  List.filled_by(@versions, at => at + 1).filter(version => {
    @families.any(family => family.setups.any(setup => @has_tried(version, setup)))
  })
}

fn Model.shared_among(self, a: Int, b: Int, setups: [Setup]) -> List<Setup> {
  setups.filter(setup => @has_tried(a, setup) and @has_tried(b, setup))
}

// The version's outcomes, with a failure for each attempt that it hasn't run.
fn Model.padded(self, version: Int, setup: Setup) -> List<Bool> {
  var found = @outcomes(version, setup)
  while found.size < @quota { found.push(false) }
  found
}

fn Model.rounds(self, a: Int, b: Int, setups: [Setup]) -> List<(Bool, Bool)> {
  @shared_among(a, b, setups).flat_map(setup => {
    (ours, theirs) = (@padded(a, setup), @padded(b, setup))
    List.filled_by(@quota, at => (ours[at], theirs[at]))
  })
}

pub fn Model.remaining(self, version: Int, setup: Setup) -> Int {
  @quota - @outcomes(version, setup).size
}

pub data ToRun is Json { family: Text, setup: format.Flat<Setup>, remaining: Int }

pub fn Model.to_run(self, version: Int) -> List<ToRun> {
  all = @families.flat_map(family => family.setups.map(setup => {
    ToRun { family: family.name, setup: format.Flat(setup), remaining: @remaining(version, setup) }
  }))

  all.filter(each => each.remaining > 0)
}

pub fn Model.is_finished(self, version: Int) -> Bool { @to_run(version).is_empty() }

pub fn Model.wins(self, a: Int, b: Int) -> Int {
  @families.sum(family => @rounds(a, b, family.setups).count(round => round == (true, false)))
}

pub fn Model.shared(self, a: Int, b: Int) -> Int {
  @families.sum(family => @shared_among(a, b, family.setups).size)
}

pub data FamilyDetail is Json {
  name: Text,
  shared_setups: Int,
  complete_setups: Int,
  rounds: Int,
  successes: Int,
  opponent_successes: Int,
  wins: Int,
  losses: Int,
  unrun: Int,
  opponent_unrun: Int,
}

pub fn Model.by_family(self, a: Int, b: Int) -> List<FamilyDetail> {
  @families.map(family => {
    (shared, rounds) = (@shared_among(a, b, family.setups), @rounds(a, b, family.setups))
    FamilyDetail {
      name: family.name,
      shared_setups: shared.size,
      complete_setups: shared.count(setup => @remaining(a, setup) + @remaining(b, setup) == 0),
      rounds: rounds.size,
      successes: rounds.count(round => round.0),
      opponent_successes: rounds.count(round => round.1),
      wins: rounds.count(round => round == (true, false)),
      losses: rounds.count(round => round == (false, true)),
      unrun: shared.sum(setup => @remaining(a, setup)),
      opponent_unrun: shared.sum(setup => @remaining(b, setup)),
    }
  })
}

// The fewest steps that would give the pair a verdict, by taking each family's cheapest setups. A
// step is one version filling one setup.
fn Model.steps_needed(self, a: Int, b: Int) -> Int {
  @families.sum(family => {
    costs = family.setups.map(setup => [a, b].count(version => @remaining(version, setup) > 0))
    costs.sorted().first_items(@min_shared).sum()
  })
}

pub fn Model.score(self, a: Int, b: Int) -> F64? {
  has_verdict = if @contest is none {
    @steps_needed(a, b) == 0
  } else {
    @is_finished(a) and @is_finished(b)
  }

  if not has_verdict { return none }
  var total = 0.0
  for family in @families {
    rounds = @rounds(a, b, family.setups)
    total += F64(rounds.count(round => round.0)) / F64(rounds.size)
  }

  total / F64(@families.size)
}

// With so few rounds, scores that differ at all differ by far more than this.
pub const rounding = 0.000_000_001

pub fn Model.verdict(self, a: Int, b: Int) -> Str {
  lead = (@score(a, b) else return "no_verdict") - (@score(b, a) else return "no_verdict")
  if lead > rounding { "win" } else if lead < -rounding { "loss" } else { "tie" }
}

// How many of the other entrants this version has that verdict against.
pub fn Model.opponents(self, version: Int, verdict: Str) -> Int {
  @entrants().count(other => other != version and @verdict(version, other) == verdict)
}

pub fn Model.outranks(self, version: Int) -> Int {
  var reached: List<Int> = [version], next = 0
  while next < reached.size {
    for other in @entrants() {
      if @verdict(reached[next], other) == "win" { _ = reached.push_unique(other) }
    }

    next += 1
  }

  reached.size - 1
}

pub fn Model.rank(self, version: Int) -> Int? {
  others = @entrants().filter(other => other != version)
  is_ranked = if @contest is none {
    others.any(other => @verdict(version, other) != "no_verdict")
  } else {
    @is_finished(version)
  }

  if not is_ranked { return none }
  1 + others.count(other => @outranks(other) > @outranks(version))
}

pub data Advice is Json {
  version_id: Int,
  family: Text,
  setup: format.Flat<Setup>,
  remaining: Int,
  completes: Int,
  advances: Int,
  shares: Int,
}

// Fills each setup in turn for each of these versions, and sees what it changes.
pub fn Model.missing_trials(self, versions: [Int]) -> List<Advice> {
  found = versions.flat_map(version => @families.flat_map(family => {
    family.setups.map(setup => @try_filling(version, family.name, setup))
  }))

  found
    .filter(each => each.remaining > 0 and each.completes + each.advances + each.shares > 0)
    .sorted_by(each => (-each.completes, -each.advances, -each.shares, each.remaining))
}

fn Model.try_filling(self, version: Int, family: Str, setup: Setup) -> Advice {
  others = @entrants().filter(other => other != version)
  remaining = @remaining(version, setup)
  after = Model {
    ..self,
    log: @log + List.filled(remaining, Logged { version, setup, success: true }),
  }

  closer =
    others.filter(other => after.steps_needed(version, other) < @steps_needed(version, other))
  Advice {
    version_id: version,
    family,
    setup: format.Flat(setup),
    remaining,
    completes: closer.count(other => after.verdict(version, other) != "no_verdict"),
    advances: closer.size,
    shares: others.count(other => @has_tried(other, setup)),
  }
}

// Whether the trial at this place in the log is one that this suite or contest counts.
pub fn Model.counts(self, at: Int) -> Bool {
  trial = @log[at]
  earlier = Model { ..copy self, log: copy @log[..at] }
  not trial.is_void
    and trial.contest == @contest
    and @families.any(family => family.setups.has(trial.setup))
    and earlier.remaining(trial.version, trial.setup) > 0
}

// A version's valid trials whose place in the log `is_shown`, and the successes among those.
pub fn track_record(log: [Logged], version: Int, is_shown: fn(Int) -> Bool) -> (Int, Int) {
  var trials = 0, successes = 0
  for at, trial in log {
    if trial.version != version or trial.is_void or not is_shown(at) { continue }
    trials += 1
    if trial.success { successes += 1 }
  }

  (trials, successes)
}
