// The versions that are entered in a contest. An account enters one, and can't take it back.
import error
import format
import json { Json }
import sql { Row }
import server/db { Tx }
import server/http { Created }
import server/row_ids
import server/verbs { Verbs }
import ./access { Member }
import ./contests { Contest }
import ./entrants { NamedVersion }
import ./layout { Setup }
import ./methods
import ./planner

pub fn add_routes(edit router: http.Router<access.Bearer>) {
  router.change("POST /contests/:id/entries", add_entry)
  router.query("GET /contests/:id/entries/:version_id", show_entry)
}

// `remaining` is how many attempts it has left in all.
pub data Entry is Json, Row { version: format.Flat<NamedVersion>, remaining: Int }

// A version is never removed, so a retry may always show its names.
pub Entry is row_ids.Searchable { skip version }

data NewEntry is Json { version_id: Int }

fn add_entry(member: Member, edit tx: Tx, id: Int, new: NewEntry) -> Created<Entry> {
  own = access.own_entries(member)
  contest = contests.load(edit tx, id)
  methods.check_owns_version(edit tx, member, new.version_id, "only a version's owner can enter it")

  contest.check_open()
  added = tx.execute_and_count("""
    insert into {own} (contest_id, version_id, owner_id) values ({id}, {new.version_id}, {member.id})
    on conflict do nothing
    """)

  if added == 0 {
    fail error.conflict("you have an entry in that contest", code: "already_entered")
  }

  Created(load(edit tx, contest, new.version_id))
}

data ToRun is Json, Row { family: Text, setup: format.Flat<Setup>, remaining: Int }
data Progress is Json { entry: format.Flat<Entry>, to_run: List<ToRun> }

fn show_entry(_: Member, edit tx: Tx, id: Int, version_id: Int) -> Progress {
  contest = contests.load(edit tx, id)
  entry = load(edit tx, contest, version_id)

  // Planner: `load` has made this transaction follow the indexes, and suite_setup's key has this
  // order (rule 2).
  to_run = tx.all<ToRun>("""
    select * from {left_at_setups(contest, version_id)} setups where remaining > 0 order by position
    """)

  Progress { entry: format.Flat(entry), to_run }
}

// Oldest version first.
pub fn load_all(edit tx: Tx, contest: Contest) -> List<Entry> {
  entries = begin_reading(edit tx, contest)

  // Planner: entry's key has this order (rule 2).
  tx.all<Entry>("select * from {entries} entries order by version_id")
}

// Fails with 404 if the version isn't entered.
fn load(edit tx: Tx, contest: Contest, version_id: Int) -> Entry {
  entries = begin_reading(edit tx, contest)
  error.found(tx.one<Entry>("select * from {entries} entries where version_id = {version_id}"))
}

// Readies the transaction to count the contest's trials, and returns its entries.
// `check_may_attempt` lets in no attempt that's past the quota or outside the suite, so each valid
// one takes one off the total.
fn begin_reading(edit tx: Tx, contest: Contest) -> sql.Rows<Entry> {
  planner.follow_indexes(edit tx)
  """
    select entered.*,
      quota * (select count(*) from {access.suite_setups()} where suite_id = {contest.suite_id})
        - (select count(*) from {access.valid_attempts(contest.id.value)} valid
           where valid.version_id = entered.version_id) as remaining
    from {entrants.entered(contest.id.value)} entered, {access.suites()}
    where suite.id = {contest.suite_id}
    """
}

data LeftAtSetup is Row { position: Int, to_run: ToRun }

// Every setup of the contest's suite, with what's left of the version's quota there.
//
// Planner: the count doesn't need `order by attempt`, but without it a new contest's page takes
// seconds in place of milliseconds (rule 1).
fn left_at_setups(contest: Contest, version_id: Int) -> sql.Rows<LeftAtSetup> {
  """
    select position, family, robot, object, pose, quota - (
        select count(*) from (
          select attempt from {access.valid_attempts(contest.id.value)} valid
          where valid.version_id = {version_id}
            and (valid.robot, valid.object, valid.pose)
              = (suite_setup.robot, suite_setup.object, suite_setup.pose)
          order by attempt) made) as remaining
    from {access.suite_setups()} join {access.suites()} on suite.id = suite_id
    where suite_id = {contest.suite_id}
    """
}

// Fails unless the version may make another attempt at this setup in the contest.
pub fn check_may_attempt(edit tx: Tx, contest_id: Int, version_id: Int, setup: Setup) {
  contest = contests.load(edit tx, contest_id)
  contest.check_open()
  _ = tx.one<Int>("""
    select version_id from {access.entries()}
    where contest_id = {contest_id} and version_id = {version_id}
    """)
    else fail error.conflict("that version isn't entered in the contest", code: "not_entered")

  // Planner: this asks about one setup, so even a bad plan makes one pass over the trials and not
  // 2,000. `follow_indexes` would add a statement to each trial, and outlast this lookup.
  remaining = tx.one<Int>("""
    select remaining from {left_at_setups(contest, version_id)} setups
    where robot = {setup.robot} and object = {setup.object} and pose = {setup.pose}
    """)
    else fail error.bad_request("the contest's suite doesn't list that setup")

  if remaining <= 0 {
    fail error.conflict("the entry has filled its quota at that setup", code: "quota_full")
  }
}
