// What a report is about: a suite with the ordinary trials, or a contest with its own.
import error
import server/db { Tx }
import ./access { Member }
import ./contests
import ./planner
import ./suites { Suite }

// Only this module makes one, and entrants.stet needs one to read outcomes. So no route can report
// on a contest without passing its seal.
pub type Competition { pub readonly suite: Suite, pub readonly contest_id: Int? }

pub type CompetitionId = suite(Int) | contest(Int)

pub fn load(edit tx: Tx, member: Member, which: CompetitionId) -> Competition {
  match which {
    :suite(id) => of_suite(edit tx, id)
    :contest(id) => of_contest(edit tx, member, id)
  }
}

// Fails with 404 if there's no such suite.
pub fn of_suite(edit tx: Tx, id: Int) -> Competition {
  claim if succeeds { result.contest_id is none }

  begin_report(edit tx, id, none)
}

// Fails with 404 if there's no such contest, and with 403 if it's sealed from this member.
pub fn of_contest(edit tx: Tx, member: Member, id: Int) -> Competition {
  claim if succeeds {
    result.contest_id == id and any contests.load(_, loaded_id) returned found {
      loaded_id == id and (found.status == :closed or member.is_supervisor())
    }
  }

  contest = contests.load(edit tx, id)
  if contest.status == :open and not member.is_supervisor() {
    fail error.forbidden("a contest's results are sealed until it's closed", code: "sealed")
  }

  begin_report(edit tx, contest.suite_id, id)
}

// Every report passes through here, so this readies the transaction for entrants.stet.
fn begin_report(edit tx: Tx, suite_id: Int, contest_id: Int?) -> Competition {
  claim if succeeds { result.contest_id == contest_id }

  suite = suites.load(edit tx, suite_id)
  planner.follow_indexes(edit tx)
  Competition { suite, contest_id }
}
