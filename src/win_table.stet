// The win table, which shows how each version did against each other.
part win_table_rules

import big { Integer }
import format
import json { Json }
import server/http
import server/verbs { Verbs }
import ./access { Member }
import ./comparison { Comparison, Verdict }
import ./competitions { Competition, CompetitionId }
import ./entrants { Entrant, NamedVersion }
import ./results { compares }

pub fn add_routes(edit router: http.Router<access.Bearer>) {
  router.with(results.limits, group => {
    group.read("GET /suites/:id/win-table", show_win_table)
    group.read("GET /contests/:id/win-table", show_contest_win_table)
  })
}

// The scores are rounded for show, and the verdict comes from the exact ones.
pub data Cell {
  opponent_id: Int,
  verdict: Verdict,
  score: F64?,
  opponent_score: F64?,
  shared_setups: Int,
  complete_setups: Int,
  wins: Int,
  losses: Int,
  unrun: Int,
  opponent_unrun: Int,
}

pub Cell is Json { writes_null = true }

pub fn Cell.new(opponent: Entrant, found: Comparison) -> Cell {
  claim result.opponent_id == opponent.version.version_id and shows(result, found)

  Cell {
    opponent_id: opponent.version.version_id,
    verdict: found.verdict,
    score: found.scores.map(scores => as_float(scores.own, scores.whole)),
    opponent_score: found.scores.map(scores => as_float(scores.opponent, scores.whole)),
    shared_setups: found.families.sum(family => family.shared_setups),
    complete_setups: found.families.sum(family => family.complete_setups),
    wins: found.families.sum(family => family.wins),
    losses: found.families.sum(family => family.losses),
    unrun: found.families.sum(family => family.unrun),
    opponent_unrun: found.families.sum(family => family.opponent_unrun),
  }
}

fn as_float(part: Integer, whole: Integer) -> F64 {
  part.divide_to_float(whole) else panic("a pair with scores has a round in every family")
}

data TableRow is Json { version: format.Flat<NamedVersion>, against: List<Cell> }
data WinTable is Json { rows: List<TableRow> }

fn show_win_table(member: Member, request: http.Request, id: Int) -> http.Response {
  win_table_of(member, request, :suite(id))
}

fn show_contest_win_table(member: Member, request: http.Request, id: Int) -> http.Response {
  win_table_of(member, request, :contest(id))
}

fn win_table_of(member: Member, request: http.Request, which: CompetitionId) -> http.Response {
  (competition, all) = results.load(member, which)
  http.json(200, request.compute(() => json.encode(WinTable {
    rows: table_rows(competition, all),
  })))
}

fn table_rows(competition: Competition, all: [Entrant]) -> List<TableRow> {
  claim result.size == all.size and every a, row in result { is_row_of(row, competition, all, a) }

  List.filled_by(all.size, a => table_row(competition, all, a))
}

fn table_row(competition: Competition, all: [Entrant], own: Int) -> TableRow {
  require 0 <= own < all.size

  claim is_row_of(result, competition, all, own)

  var against = List<Cell>()
  for other, opponent in all {
    invariant against.size == column_of(own, other)

    if other != own {
      against.push(Cell(opponent, results.compare(competition, all[own], opponent)))
    }
  }

  TableRow { version: format.Flat(all[own].version), against }
}
