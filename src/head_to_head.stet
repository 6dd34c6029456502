// The comparison of one pair, family by family.
import error
import format
import json { Json }
import server/db { Tx }
import server/http
import server/verbs { Verbs }
import ./access { Member }
import ./competitions { CompetitionId }
import ./entrants
import ./results
import ./win_table { Cell }

pub fn add_routes(edit router: http.Router<access.Bearer>) {
  router.with(results.limits, group => {
    group.query("GET /suites/:id/comparisons/:version_id/:opponent_id", show_comparison)
    group.query("GET /contests/:id/comparisons/:version_id/:opponent_id", show_contest_comparison)
  })
}

data FamilyDetail is Json {
  name: Text,
  shared_setups: Int,
  complete_setups: Int,
  rounds: Int,
  successes: Int,
  opponent_successes: Int,
  wins: Int,
  losses: Int,
  unrun: Int,
  opponent_unrun: Int,
}

data PairDetail is Json { version_id: Int, cell: format.Flat<Cell>, families: List<FamilyDetail> }

fn show_comparison(
  member: Member,
  edit tx: Tx,
  id: Int,
  version_id: Int,
  opponent_id: Int,
) -> PairDetail {
  // This 400 comes ahead of a suite's 404, but after a contest's 404 and its seal.
  check_two_versions(version_id, opponent_id)
  detail_of(member, edit tx, :suite(id), version_id, opponent_id)
}

fn show_contest_comparison(
  member: Member,
  edit tx: Tx,
  id: Int,
  version_id: Int,
  opponent_id: Int,
) -> PairDetail {
  detail_of(member, edit tx, :contest(id), version_id, opponent_id)
}

fn check_two_versions(version_id: Int, opponent_id: Int) {
  error.check(version_id != opponent_id, "a version can't be compared with itself")
}

fn detail_of(
  member: Member,
  edit tx: Tx,
  which: CompetitionId,
  version_id: Int,
  opponent_id: Int,
) -> PairDetail {
  competition = competitions.load(edit tx, member, which)
  check_two_versions(version_id, opponent_id)
  opponent = entrants.load(edit tx, competition, opponent_id)
  found = results.compare(competition, entrants.load(edit tx, competition, version_id), opponent)

  var families = List<FamilyDetail>()
  for at, tally in found.families {
    families.push(FamilyDetail {
      name: competition.suite.families[at].name,
      shared_setups: tally.shared_setups,
      complete_setups: tally.complete_setups,
      rounds: tally.rounds,
      successes: tally.wins + tally.both_succeeded,
      opponent_successes: tally.losses + tally.both_succeeded,
      wins: tally.wins,
      losses: tally.losses,
      unrun: tally.unrun,
      opponent_unrun: tally.opponent_unrun,
    })
  }

  PairDetail { version_id, cell: format.Flat(Cell(opponent, found)), families }
}
