// The routes that report on a suite or a contest. Each reads one snapshot of the database.
part results_rules

import big { Integer }
import error
import format
import json { Json }
import server/db { Tx }
import server/http
import server/verbs { Verbs }
import ./access { Member }
import ./comparison { Comparison, Rules, Verdict }
import ./competitions { Competition, CompetitionId }
import ./entrants { Entrant, NamedVersion }
import ./gaps
import ./layout { Setup }
import ./ranking

pub fn add_routes(edit router: http.Router<access.Bearer>) {
  // A version's sheet is filled in at one go, from up to a full quota at each of 2,000 setups.
  router.with(http.Options { time_limit: 2m, memory: 1 << 30, cpu: 5s }, group => {
    group.read("GET /suites/:id/win-table", show_win_table)
    group.read("GET /suites/:id/ranking", show_ranking)
    group.read("GET /suites/:id/missing-trials", show_missing_trials)
    group.query("GET /suites/:id/comparisons/:version_id/:opponent_id", show_comparison)

    group.read("GET /contests/:id/win-table", show_contest_win_table)
    group.read("GET /contests/:id/ranking", show_contest_ranking)
    group.query("GET /contests/:id/comparisons/:version_id/:opponent_id", show_contest_comparison)
  })
}

// The competition and its entrants, which include `newcomer` even if it hasn't tried the suite. A
// report on them can take seconds, so it's made in `request.compute`, after the connection is given
// back.
fn load(
  member: Member,
  which: CompetitionId,
  newcomer: Int? = none,
) -> (Competition, List<Entrant>) {
  db.snapshot(tx => {
    competition = competitions.load(edit tx, member, which)
    var all = entrants.load_all(edit tx, competition)
    if newcomer is some(id) and not all.any(entrant => entrant.version.version_id == id) {
      all.push(entrants.load(edit tx, competition, id))
    }

    (competition, all)
  })
}

fn rules_of(competition: Competition) -> Rules {
  (quota, minimum) = (competition.suite.quota, competition.suite.min_shared_per_family)
  Rules {
    quota,
    overlap: if competition.contest_id is none { :at_least(minimum) } else { :every_setup },
  }
}

fn compare(competition: Competition, own: Entrant, opponent: Entrant) -> Comparison {
  claim compares(result, competition, own, opponent)

  comparison.compare(own.sheet, opponent.sheet, rules_of(competition))
}

// ## The win table

// The scores are rounded for show, and the verdict comes from the exact ones.
data Cell {
  opponent_id: Int,
  verdict: Verdict,
  score: F64?,
  opponent_score: F64?,
  shared_setups: Int,
  complete_setups: Int,
  wins: Int,
  losses: Int,
  unrun: Int,
  opponent_unrun: Int,
}

Cell is Json { writes_null = true }

fn Cell.new(opponent: Entrant, found: Comparison) -> Cell {
  claim result.opponent_id == opponent.version.version_id and shows(result, found)

  Cell {
    opponent_id: opponent.version.version_id,
    verdict: found.verdict,
    score: found.scores.map(scores => as_float(scores.own, scores.whole)),
    opponent_score: found.scores.map(scores => as_float(scores.opponent, scores.whole)),
    shared_setups: found.families.sum(family => family.shared_setups),
    complete_setups: found.families.sum(family => family.complete_setups),
    wins: found.families.sum(family => family.wins),
    losses: found.families.sum(family => family.losses),
    unrun: found.families.sum(family => family.unrun),
    opponent_unrun: found.families.sum(family => family.opponent_unrun),
  }
}

fn as_float(part: Integer, whole: Integer) -> F64 {
  part.divide_to_float(whole) else panic("a pair with scores has a round in every family")
}

data TableRow is Json { version: format.Flat<NamedVersion>, against: List<Cell> }
data WinTable is Json { rows: List<TableRow> }

fn show_win_table(member: Member, request: http.Request, id: Int) -> http.Response {
  win_table_of(member, request, :suite(id))
}

fn show_contest_win_table(member: Member, request: http.Request, id: Int) -> http.Response {
  win_table_of(member, request, :contest(id))
}

fn win_table_of(member: Member, request: http.Request, which: CompetitionId) -> http.Response {
  (competition, all) = load(member, which)
  http.json(200, request.compute(() => json.encode(WinTable {
    rows: table_rows(competition, all),
  })))
}

fn table_rows(competition: Competition, all: [Entrant]) -> List<TableRow> {
  claim result.size == all.size and every a, row in result { is_row_of(row, competition, all, a) }

  List.filled_by(all.size, a => table_row(competition, all, a))
}

fn table_row(competition: Competition, all: [Entrant], own: Int) -> TableRow {
  require 0 <= own < all.size

  claim is_row_of(result, competition, all, own)

  var against = List<Cell>()
  for other, opponent in all {
    invariant against.size == column_of(own, other)

    if other != own {
      against.push(Cell(opponent, compare(competition, all[own], opponent)))
    }
  }

  TableRow { version: format.Flat(all[own].version), against }
}

// ## The ranking

// `won`, `lost`, `tied` and `undecided` count opponents.
data Standing {
  rank: Int?,
  version: format.Flat<NamedVersion>,
  outranks: Int,
  won: Int,
  lost: Int,
  tied: Int,
  undecided: Int,
}

Standing is Json { writes_null = true }

data Ranking is Json { ranking: List<Standing> }

fn show_ranking(member: Member, request: http.Request, id: Int) -> http.Response {
  ranking_of(member, request, :suite(id))
}

fn show_contest_ranking(member: Member, request: http.Request, id: Int) -> http.Response {
  ranking_of(member, request, :contest(id))
}

fn ranking_of(member: Member, request: http.Request, which: CompetitionId) -> http.Response {
  (competition, all) = load(member, which)
  http.json(200, request.compute(() => json.encode(Ranking {
    ranking: standings(competition, all),
  })))
}

// Best first, with the unranked last. Those that share a rank are oldest first.
fn standings(competition: Competition, all: [Entrant]) -> List<Standing> {
  claim result.size == all.size
  claim every at in 0..all.size {
    any row in result {
      is_standing_of(row, competition, all, verdict_table(competition, all), at)
    }
  }

  claim every row in result {
    any at in 0..all.size {
      is_standing_of(row, competition, all, verdict_table(competition, all), at)
    }
  }

  claim every at in 1..result.size {
    if result[at].rank is some(rank) { result[at - 1].rank is some(above) and above <= rank }
  }

  verdicts = verdict_table(competition, all)
  finished = all.map(entrant => has_finished_contest(competition, entrant))
  places = ranking.places(verdicts, finished)
  var rows = List.filled_by(all.size, at => Standing {
    rank: places[at].rank,
    version: format.Flat(all[at].version),
    outranks: places[at].outranks,
    won: verdicts[at].count(verdict => verdict == :win),
    lost: verdicts[at].count(verdict => verdict == :loss),
    tied: verdicts[at].count(verdict => verdict == :tie),
    undecided: verdicts[at].count(verdict => verdict == :no_verdict) - 1,
  })

  // Each opponent is counted once. Saying so first makes the next step quick.
  prove every row in rows {
    row.won + row.lost + row.tied + row.undecided == all.size - 1
  }

  prove every at in 0..all.size { is_standing_of(rows[at], competition, all, verdicts, at) }
  rows.sort_by(row => (row.rank is none, row.rank else 0))
  rows
}

// That earns a rank, even if nobody else has finished.
fn has_finished_contest(competition: Competition, entrant: Entrant) -> Bool {
  claim result == is_finished_entry(competition, entrant)

  competition.contest_id is not none
    and entrant.sheet.all(
      family => family.all(outcomes => outcomes.size >= competition.suite.quota)
    )
}

// `result[a][b]` is how a did against b. Nobody has a verdict against themselves.
fn verdict_table(competition: Competition, all: [Entrant]) -> List<List<Verdict>> {
  claim are_verdicts_of(result, competition, all)

  List.filled_by(all.size, a => List.filled_by(all.size, b => {
    if a == b { Verdict.no_verdict } else { compare(competition, all[a], all[b]).verdict }
  }))
}

// ## The missing trials

type Limit = Int where 1 <= it <= 1000
data Wanted is http.Query { version_id: Int? = none, limit: Limit = 20 }

data MissingTrial is Json {
  version: format.Flat<NamedVersion>,
  family: Text,
  setup: format.Flat<Setup>,
  remaining: Int,
  completes: Int,
  advances: Int,
  shares: Int,
}

data MissingTrials is Json { missing_trials: List<MissingTrial> }

fn show_missing_trials(
  member: Member,
  request: http.Request,
  id: Int,
  wanted: Wanted,
) -> http.Response {
  (competition, all) = load(member, :suite(id), newcomer: wanted.version_id)
  http.json(200, request.compute(() => json.encode(missing_trials(competition, all, wanted))))
}

fn missing_trials(competition: Competition, all: [Entrant], wanted: Wanted) -> MissingTrials {
  asked_for = List.filled_by(all.size, at => at).filter(at => {
    wanted.version_id is none or wanted.version_id == all[at].version.version_id
  })

  best =
    gaps.best(all.map(entrant => entrant.sheet), asked_for, rules_of(competition), wanted.limit)
  MissingTrials {
    missing_trials: best.map(gap => MissingTrial {
      version: format.Flat(all[gap.entrant].version),
      family: competition.suite.families[gap.family].name,
      setup: format.Flat(competition.suite.families[gap.family].setups[gap.setup]),
      remaining: gap.remaining,
      completes: gap.completes,
      advances: gap.advances,
      shares: gap.shares,
    }),
  }
}

// ## One pair, family by family

data FamilyDetail is Json {
  name: Text,
  shared_setups: Int,
  complete_setups: Int,
  rounds: Int,
  successes: Int,
  opponent_successes: Int,
  wins: Int,
  losses: Int,
  unrun: Int,
  opponent_unrun: Int,
}

data PairDetail is Json { version_id: Int, cell: format.Flat<Cell>, families: List<FamilyDetail> }

fn show_comparison(
  member: Member,
  edit tx: Tx,
  id: Int,
  version_id: Int,
  opponent_id: Int,
) -> PairDetail {
  // This 400 comes ahead of a suite's 404, but after a contest's 404 and its seal.
  check_two_versions(version_id, opponent_id)
  detail_of(member, edit tx, :suite(id), version_id, opponent_id)
}

fn show_contest_comparison(
  member: Member,
  edit tx: Tx,
  id: Int,
  version_id: Int,
  opponent_id: Int,
) -> PairDetail {
  detail_of(member, edit tx, :contest(id), version_id, opponent_id)
}

fn check_two_versions(version_id: Int, opponent_id: Int) {
  error.check(version_id != opponent_id, "a version can't be compared with itself")
}

fn detail_of(
  member: Member,
  edit tx: Tx,
  which: CompetitionId,
  version_id: Int,
  opponent_id: Int,
) -> PairDetail {
  competition = competitions.load(edit tx, member, which)
  check_two_versions(version_id, opponent_id)
  opponent = entrants.load(edit tx, competition, opponent_id)
  found = compare(competition, entrants.load(edit tx, competition, version_id), opponent)

  var families = List<FamilyDetail>()
  for at, tally in found.families {
    families.push(FamilyDetail {
      name: competition.suite.families[at].name,
      shared_setups: tally.shared_setups,
      complete_setups: tally.complete_setups,
      rounds: tally.rounds,
      successes: tally.wins + tally.both_succeeded,
      opponent_successes: tally.losses + tally.both_succeeded,
      wins: tally.wins,
      losses: tally.losses,
      unrun: tally.unrun,
      opponent_unrun: tally.opponent_unrun,
    })
  }

  PairDetail { version_id, cell: format.Flat(Cell(opponent, found)), families }
}
