// The versions that are entered in a contest. An account enters one, and can't take it back.
import error
import format
import json { Json }
import sql { Row }
import server/db { Tx }
import server/http { Created }
import server/row
import server/row_ids
import server/verbs { Verbs }
import ./access { Member }
import ./contests
import ./entrants { Version }
import ./layout { Setup }

pub fn add_routes(edit router: http.Router<access.Bearer>) {
  router.change("POST /contests/:id/entries", add_entry)
  router.query("GET /contests/:id/entries/:version_id", show_entry)
}

pub data Entry is Json, Row { version: format.Flat<Version> }

// A version is never removed, so a retry may always show its names.
pub Entry is row_ids.Searchable { skip version }

data NewEntry is Json { version_id: Int }

fn add_entry(member: Member, edit tx: Tx, id: Int, new: NewEntry) -> Created<Entry> {
  own = access.own_entries(member)
  _ = contests.load(edit tx, id)
  owner_id =
    error.found(tx.one<Int>("select owner_id from {access.versions()} where id = {new.version_id}"))
  if owner_id != member.id { fail error.forbidden("only a version's owner can enter it") }

  added = tx.execute_and_count("""
    insert into {own} (contest_id, version_id, owner_id) values ({id}, {new.version_id}, {owner_id})
    on conflict do nothing
    """)

  if added == 0 {
    fail error.conflict("you have an entry in that contest", code: "already_entered")
  }

  Created(load(edit tx, id, new.version_id))
}

fn show_entry(_: Member, edit tx: Tx, id: Int, version_id: Int) -> Entry {
  load(edit tx, id, version_id)
}

// Oldest version first.
pub fn load_all(edit tx: Tx, contest_id: Int) -> List<Entry> {
  tx.all<Entry>("select * from {entrants.entered(contest_id)} entered order by version_id")
}

// Fails with 404 if the version isn't entered.
fn load(edit tx: Tx, contest_id: Int, version_id: Int) -> Entry {
  error.found(
    tx.one<Entry>(
      "select * from {entrants.entered(contest_id)} entered where version_id = {version_id}"
    )
  )
}

// Fails unless the version may make another attempt at this setup in the contest.
pub fn check_room(edit tx: Tx, contest_id: Int, version_id: Int, setup: Setup) {
  contest = contests.load(edit tx, contest_id)
  _ = tx.one<Int>("""
    select version_id from {access.entries()}
    where contest_id = {contest_id} and version_id = {version_id}
    """)
    else fail error.conflict("that version isn't entered in the contest", code: "not_entered")

  quota = tx.one<Int>("""
    select quota from {access.suites()} join {access.suite_setups()} on suite_id = suite.id
    where suite.id = {contest.suite_id}
      and robot = {setup.robot} and object = {setup.object} and pose = {setup.pose}
    """)
    else fail error.bad_request("the contest's suite doesn't list that setup")

  used = row.required(tx.one<Int>("""
    select count(*) from {access.valid_attempts(contest_id)} valid
    where version_id = {version_id}
      and robot = {setup.robot} and object = {setup.object} and pose = {setup.pose}
    """))

  if used >= quota {
    fail error.conflict("the entry has filled its quota at that setup", code: "quota_full")
  }
}
