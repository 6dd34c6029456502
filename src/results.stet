// The routes that report on a suite. Each reads one snapshot of the database.
import big { Integer }
import error
import format
import json { Json }
import server/db { Tx }
import server/http
import server/verbs { Verbs }
import ./access { Member }
import ./comparison { Comparison, Verdict }
import ./entrants { Entrant, Version }
import ./ranking
import ./suites { Suite }

pub fn add_routes(edit router: http.Router<Text>) {
  router.with(http.Options { time_limit: 2m, memory: 1 << 30 }, group => {
    group.read("GET /suites/:id/win-table", show_win_table)
    group.read("GET /suites/:id/ranking", show_ranking)
  })

  router.query("GET /suites/:id/comparisons/:version_id/:opponent_id", show_comparison)
}

// Loads a suite and its entrants, and replies with the JSON that `report` makes of them. That can
// take seconds, so it holds no connection and lets other requests run.
fn respond(
  request: http.Request,
  suite_id: Int,
  report: pure fn(Suite, [Entrant]) -> Text,
) -> http.Response {
  (suite, all) = db.snapshot(tx => {
    found = suites.load(edit tx, suite_id)
    (found, entrants.load_all(edit tx, found))
  })

  http.json(200, request.compute(() => report(suite, all)))
}

fn compare(suite: Suite, own: Entrant, opponent: Entrant) -> Comparison {
  comparison.compare(own.sheet, opponent.sheet, suite.min_shared_per_family)
}

// ## The win table

// The scores are rounded for show, and the verdict comes from the exact ones.
data Cell {
  opponent_id: Int,
  verdict: Verdict,
  score: F64?,
  opponent_score: F64?,
  shared_setups: Int,
  wins: Int,
  losses: Int,
}

Cell is Json { writes_null = true }

fn Cell.new(opponent: Entrant, found: Comparison) -> Cell {
  Cell {
    opponent_id: opponent.version.version_id,
    verdict: found.verdict,
    score: found.scores.map(scores => as_float(scores.own, scores.whole)),
    opponent_score: found.scores.map(scores => as_float(scores.opponent, scores.whole)),
    shared_setups: found.families.sum(family => family.shared_setups),
    wins: found.families.sum(family => family.wins),
    losses: found.families.sum(family => family.losses),
  }
}

fn as_float(part: Integer, whole: Integer) -> F64 {
  part.divide_to_float(whole) else panic("a pair with scores has a round in every family")
}

data TableRow is Json { version: format.Flat<Version>, against: List<Cell> }
data WinTable is Json { rows: List<TableRow> }

fn show_win_table(_: Member, request: http.Request, id: Int) -> http.Response {
  respond(request, id, (suite, all) => {
    json.encode(WinTable { rows: all.map(own => table_row(suite, own, all)) })
  })
}

fn table_row(suite: Suite, own: Entrant, all: [Entrant]) -> TableRow {
  var against = List<Cell>()
  for opponent in all {
    if opponent.version != own.version {
      against.push(Cell(opponent, compare(suite, own, opponent)))
    }
  }

  TableRow { version: format.Flat(own.version), against }
}

// ## The ranking

// `won`, `lost`, `tied` and `undecided` count opponents.
data Standing {
  rank: Int?,
  version: format.Flat<Version>,
  outranks: Int,
  won: Int,
  lost: Int,
  tied: Int,
  undecided: Int,
}

Standing is Json { writes_null = true }

data Ranking is Json { ranking: List<Standing> }

fn show_ranking(_: Member, request: http.Request, id: Int) -> http.Response {
  respond(request, id, (suite, all) => json.encode(Ranking { ranking: standings(suite, all) }))
}

// Best first, with the unranked last. Those that share a rank are oldest first.
fn standings(suite: Suite, all: [Entrant]) -> List<Standing> {
  verdicts = List.filled_by(all.size, a => List.filled_by(all.size, b => {
    if a == b { Verdict.no_verdict } else { compare(suite, all[a], all[b]).verdict }
  }))

  var rows = List<Standing>()
  for at, place in ranking.places(verdicts) {
    won = verdicts[at].count(verdict => verdict == :win)
    lost = verdicts[at].count(verdict => verdict == :loss)
    tied = verdicts[at].count(verdict => verdict == :tie)
    rows.push(Standing {
      rank: place.rank,
      version: format.Flat(all[at].version),
      outranks: place.outranks,
      won,
      lost,
      tied,
      undecided: all.size - 1 - won - lost - tied,
    })
  }

  rows.sort_by(row => row.rank else all.size + 1)
  rows
}

// ## One pair, family by family

data FamilyDetail is Json {
  name: Text,
  shared_setups: Int,
  rounds: Int,
  successes: Int,
  opponent_successes: Int,
  wins: Int,
  losses: Int,
}

data Detail is Json { version_id: Int, cell: format.Flat<Cell>, families: List<FamilyDetail> }

fn show_comparison(_: Member, edit tx: Tx, id: Int, version_id: Int, opponent_id: Int) -> Detail {
  error.check(version_id != opponent_id, "a version can't be compared with itself")
  suite = suites.load(edit tx, id)
  opponent = entrants.load(edit tx, suite, opponent_id)
  found = compare(suite, entrants.load(edit tx, suite, version_id), opponent)

  var families = List<FamilyDetail>()
  for at, tally in found.families {
    families.push(FamilyDetail {
      name: suite.families[at].name,
      shared_setups: tally.shared_setups,
      rounds: tally.rounds,
      successes: tally.wins + tally.both_succeeded,
      opponent_successes: tally.losses + tally.both_succeeded,
      wins: tally.wins,
      losses: tally.losses,
    })
  }

  Detail { version_id, cell: format.Flat(Cell(opponent, found)), families }
}
