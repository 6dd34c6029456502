// Contests. Each is held on a suite, and has trials and results of its own.
import error
import format
import json { Json }
import sql { Row }
import server/db { Page, Tx }
import server/http { Created }
import server/owned
import server/row_ids { Id }
import server/verbs { Verbs }
import ./access { Contests, Member, Supervisor }
import ./entries { Entry }
import ./names { Name }

pub fn add_routes(edit router: http.Router<access.Bearer>) {
  router.change("POST /contests", add_contest)
  router.read("GET /contests", list_contests)
  router.query("GET /contests/:id", show_contest)

  // The reply is read afterward, so that a forced closing doesn't conflict with every trial.
  router.change_then("POST /contests/:id/close", close_contest, show_closed)
}

pub type Status = open | closed
pub Status is Json
pub Status is Row

pub data Contest is Json, Row { id: Id<Contests>, name: Text, suite_id: Int, status: Status }

data NewContest is Json { name: Name, suite_id: Int }

fn add_contest(supervisor: Supervisor, edit tx: Tx, new: NewContest) -> Created<Contest> {
  _ = error.found(tx.one<Int>("select id from {access.suites()} where id = {new.suite_id}"))
  Created(
    tx.execute_one<Contest>("""
      insert into {access.all_contests(supervisor)} (name, name_key, suite_id)
      values ({new.name}, {names.key(new.name)}, {new.suite_id})
      on conflict (name_key) do nothing returning *
      """)
      else fail error.conflict("a contest has that name", code: "name_taken")
  )
}

fn list_contests(_: Member, paging: owned.Wanted<100>) -> Page<Contest> {
  db.page<Contest>(access.contests(), "id", paging.page())
}

data ContestDetail is Json { contest: format.Flat<Contest>, entries: List<Entry> }

fn show_contest(_: Member, edit tx: Tx, id: Int) -> ContestDetail { load_detail(edit tx, id) }

data Closing is Json { force: Bool = false }

fn close_contest(
  supervisor: Supervisor,
  edit tx: Tx,
  id: Int,
  closing: Closing,
) -> http.Noted<db.NoNote, Int> {
  contest = load(edit tx, id)
  contest.check_open()
  if not closing.force and entries.load_all(edit tx, contest).any(entry => entry.remaining > 0) {
    fail error.conflict("an entry is unfinished, so closing needs force", code: "unfinished")
  }

  tx.must_change("update {access.all_contests(supervisor)} set status = 'closed' where id = {id}")
  http.Noted { note: (), reply: id }
}

fn show_closed(_: Supervisor, edit tx: Tx, id: Int) -> ContestDetail? { load_detail(edit tx, id) }

fn load_detail(edit tx: Tx, id: Int) -> ContestDetail {
  contest = load(edit tx, id)
  ContestDetail { contest: format.Flat(contest), entries: entries.load_all(edit tx, contest) }
}

// Fails with 404 if there's no such contest.
pub fn load(edit tx: Tx, id: Int) -> Contest {
  error.found(tx.find<Contest>(access.contests(), id))
}

// Once a change has added an entry, a trial or a voiding, the database keeps the contest open until
// that commits.
pub fn Contest.check_open(self) {
  if @status == :closed {
    fail error.conflict("that contest is closed", code: "contest_closed")
  }
}
