// The ranking, as it's reported. ranking.stet works out the ranks.
part standings_rules

import format
import json { Json }
import server/http
import server/verbs { Verbs }
import ./access { Member }
import ./comparison { Comparison, Verdict }
import ./competitions { Competition, CompetitionId }
import ./entrants { Entrant, NamedVersion }
import ./ranking
import ./results { compares }
import ./win_table { Cell, is_cell_of }

pub fn add_routes(edit router: http.Router<access.Bearer>) {
  router.with(results.limits, group => {
    group.read("GET /suites/:id/ranking", show_ranking)
    group.read("GET /contests/:id/ranking", show_contest_ranking)
  })
}

// `won`, `lost`, `tied` and `undecided` count opponents.
data Standing {
  rank: Int?,
  version: format.Flat<NamedVersion>,
  outranks: Int,
  won: Int,
  lost: Int,
  tied: Int,
  undecided: Int,
}

Standing is Json { writes_null = true }

data Ranking is Json { ranking: List<Standing> }

fn show_ranking(member: Member, request: http.Request, id: Int) -> http.Response {
  ranking_of(member, request, :suite(id))
}

fn show_contest_ranking(member: Member, request: http.Request, id: Int) -> http.Response {
  ranking_of(member, request, :contest(id))
}

fn ranking_of(member: Member, request: http.Request, which: CompetitionId) -> http.Response {
  (competition, all) = results.load(member, which)
  http.json(200, request.compute(() => json.encode(Ranking {
    ranking: standings(competition, all),
  })))
}

// Best first, with the unranked last. Those that share a rank are oldest first.
fn standings(competition: Competition, all: [Entrant]) -> List<Standing> {
  claim result.size == all.size
  claim every at in 0..all.size {
    any row in result {
      is_standing_of(row, competition, all, verdict_table(competition, all), at)
    }
  }

  claim every row in result {
    any at in 0..all.size {
      is_standing_of(row, competition, all, verdict_table(competition, all), at)
    }
  }

  claim every at in 1..result.size {
    if result[at].rank is some(rank) { result[at - 1].rank is some(above) and above <= rank }
  }

  verdicts = verdict_table(competition, all)
  finished = all.map(entrant => has_finished_contest(competition, entrant))
  places = ranking.places(verdicts, finished)
  var rows = List.filled_by(all.size, at => Standing {
    rank: places[at].rank,
    version: format.Flat(all[at].version),
    outranks: places[at].outranks,
    won: verdicts[at].count(verdict => verdict == :win),
    lost: verdicts[at].count(verdict => verdict == :loss),
    tied: verdicts[at].count(verdict => verdict == :tie),
    undecided: verdicts[at].count(verdict => verdict == :no_verdict) - 1,
  })

  // Each opponent is counted once. Saying so first makes the next step quick.
  prove every row in rows {
    row.won + row.lost + row.tied + row.undecided == all.size - 1
  }

  prove every at in 0..all.size { is_standing_of(rows[at], competition, all, verdicts, at) }
  rows.sort_by(row => (row.rank is none, row.rank else 0))
  rows
}

// That earns a rank, even if nobody else has finished.
fn has_finished_contest(competition: Competition, entrant: Entrant) -> Bool {
  claim result == is_finished_entry(competition, entrant)

  competition.contest_id is not none
    and entrant.sheet.all(
      family => family.all(outcomes => outcomes.size >= competition.suite.quota)
    )
}

// `result[a][b]` is how a did against b. Nobody has a verdict against themselves.
fn verdict_table(competition: Competition, all: [Entrant]) -> List<List<Verdict>> {
  claim are_verdicts_of(result, competition, all)

  List.filled_by(all.size, a => List.filled_by(all.size, b => {
    if a == b { Verdict.no_verdict } else { results.compare(competition, all[a], all[b]).verdict }
  }))
}
