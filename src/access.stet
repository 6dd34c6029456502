// Who is calling, and which rows they may reach. A statement takes each table from one of these
// functions, so a handler can't forget the rule.

import error
import json { Json }
import keys
import sql { Row }
import server/auth
import server/db { Tx }
import server/http { SignedIn, Staff }
import server/row_ids { Id }
import server/tables
import server/verbs

// ## Callers

// In order of rank, since the library knows a role by its number.
pub type Role = student | supervisor
pub Role is Json
pub Role is Row

// Who a request's token belonged to when it arrived. The admin's token has no hash.
pub type Bearer { id: Int, role: Role, token_hash: [u8; 32]? }

// The first migration adds this account, which is a supervisor.
pub const admin_id = 1

data TokenOwner is Row { id: Int, role: Role }

// The admin's token is a setting. Every other is stored, as its hash.
pub fn sign_in(request: http.SignInRequest, admin_token: keys.Key) -> auth.SignIn<Bearer> {
  proof = auth.verify_key("ADMIN_TOKEN", request.bearer(), admin_token) catch e {
    return auth.key_unavailable(e)
  }

  if proof is not none {
    admin = Bearer { id: admin_id, role: :supervisor, token_hash: none }
    return auth.by_proof_lookup_with_id(proof, _ => found(admin), bearer => "{bearer.id}")
  }

  auth.by_hash_with_id(request.bearer(), find_bearer, bearer => "{bearer.id}")
}

fn find_bearer(take hash: [u8; 32]) -> auth.LookupResult<Bearer> {
  owner = Accounts.whole().find_by_token<TokenOwner>("token_hash", hash) else return :unknown
  found(Bearer { id: owner.id, role: owner.role, token_hash: hash })
}

fn found(bearer: Bearer) -> auth.LookupResult<Bearer> { :found(bearer, Int(bearer.role)) }

// Anyone in the lab, whatever their role.
pub check Member { pub id: Int, role: Role }

pub fn Member.is_supervisor(self) -> Bool { @role == :supervisor }

pub Member is verbs.Caller<Bearer> {
  checks = ["current token"]
  fn admit(take by: SignedIn<Bearer>, _: (), edit tx: Tx) -> Member {
    check_token(edit tx, by)
    Member { id: by.id.id, role: by.id.role }
  }
}

pub check Supervisor { pub id: Int, staff: Staff<Bearer> }

pub Supervisor is verbs.Caller<Bearer> {
  checks = ["current token", "supervisor"]
  fn admit(take by: Staff<Bearer>, _: (), edit tx: Tx) -> Supervisor {
    check_token(edit tx, http.caller_of_staff(by))
    Supervisor { id: by.id.id, staff: by }
  }
}

// The token may have been replaced since sign-in. A change reads it here in its own transaction, so
// it either comes before the replacement or is refused.
fn check_token(edit tx: Tx, caller: SignedIn<Bearer>) {
  _ = tx.one<Int>("""
    select id from {Accounts.readable(caller.owner())}
    where token_hash is not distinct from {caller.id.token_hash}
    """)
    else fail error.new(401, "this token has been replaced", code: "token_replaced")
}

// ## Tables

pub type Accounts {}

Accounts is tables.OfMember {
  name = "account"
  member_column = "id"
}

pub fn all_accounts(supervisor: Supervisor) -> sql.Writable<Accounts, sql.Everyone> {
  Accounts.whole().for_staff(supervisor.staff)
}

// Everyone sees every method and version, but only its owner adds to it.
pub type Methods {}
Methods is tables.Shared { name = "method" }

pub Methods is row_ids.Table {
  Key = Int
  fn column() -> row_ids.Column { Methods.whole().ids_in("id") }
}

pub fn methods() -> sql.Rows<Methods> { Methods.rows().read_only() }

pub fn own_methods(member: Member) -> sql.Writable<Methods, sql.Everyone> {
  Methods.rows().restrict_to("owner_id = {member.id}")
}

pub type Versions {}
Versions is tables.Shared { name = "version" }

pub Versions is row_ids.Table {
  Key = Int
  fn column() -> row_ids.Column { Versions.whole().ids_in("id") }
}

pub fn versions() -> sql.Rows<Versions> { Versions.rows().read_only() }

pub fn own_versions(member: Member) -> sql.Writable<Versions, sql.Everyone> {
  Versions.rows().restrict_to("owner_id = {member.id}")
}

pub type Trials {}
Trials is tables.Shared { name = "trial" }

pub Trials is row_ids.Table {
  Key = Int
  fn column() -> row_ids.Column { Trials.whole().ids_in("id") }
}

pub fn own_trials(member: Member) -> sql.Writable<Trials, sql.Everyone> {
  Trials.rows().restrict_to("owner_id = {member.id}")
}

pub fn all_trials(_: Supervisor) -> sql.Rows<Trials> { Trials.rows().read_only() }

// A student lists only their own trials, and a supervisor everyone's. That doesn't hide the
// outcomes that count, which a rival can work out from the reports (README.md, "What's private").
pub fn visible_trials(member: Member) -> sql.Rows<Trials> {
  if member.is_supervisor() { return Trials.rows().read_only() }
  own_trials(member).read_only()
}

// Picks out one contest's trials, or the ordinary ones if there's no contest.
pub fn in_contest(contest_id: Int?) -> sql.Where<Trials> {
  if contest_id is some(id) { "contest_id = {id}" } else { "contest_id is null" }
}

// A trial is valid unless it's been voided.
pub fn only_valid(trials: sql.Rows<Trials>) -> sql.Rows<Trials> {
  trials.where("not exists (select 1 from {voidings()} where voiding.trial_id = trial.id)")
}

// Everyone's, with no caller, but never both a contest's and any others. package.stet lets only
// entrants.stet call this.
pub fn trials_to_score(contest_id: Int?) -> sql.Rows<Trials> {
  Trials.rows().where(in_contest(contest_id)).read_only()
}

pub data ValidAttempt is Row {
  version_id: Int,
  robot: Text,
  object: Text,
  pose: Text,
  attempt: Int,  // Planner: entries.stet orders by this to choose an index (rule 1).
}

// Where a contest's valid attempts were made, but not how they went. Anyone may know that.
pub fn valid_attempts(contest_id: Int) -> sql.Rows<ValidAttempt> {
  valid = only_valid(trials_to_score(contest_id))
  "select version_id, robot, object, pose, attempt from {valid}"
}

// Everyone's trials that may be public, in two parts, neither of which has an open contest's.
// package.stet lets only track_records.stet call these, and it picks out the trials that count.
pub fn ordinary_trials() -> sql.Rows<Trials> { trials_to_score(none) }

pub fn closed_contest_trials() -> sql.Rows<Trials> {
  Trials.rows()
    .where("contest_id = any(array(select id from {contests()} where status = 'closed'))")
    .read_only()
}

pub type Voidings {}
Voidings is tables.Shared { name = "voiding" }

pub fn voidings() -> sql.Rows<Voidings> { Voidings.rows().read_only() }

pub fn own_voidings(supervisor: Supervisor) -> sql.Writable<Voidings, sql.Everyone> {
  Voidings.rows().restrict_to("voided_by = {supervisor.id}")
}

// Everyone sees the suites, and only a supervisor defines one.
pub type Suites {}
Suites is tables.Shared { name = "suite" }

pub Suites is row_ids.Table {
  Key = Int
  fn column() -> row_ids.Column { Suites.whole().ids_in("id") }
}

pub type SuiteSetups {}
SuiteSetups is tables.Shared { name = "suite_setup" }

pub fn suites() -> sql.Rows<Suites> { Suites.rows().read_only() }

pub fn suite_setups() -> sql.Rows<SuiteSetups> { SuiteSetups.rows().read_only() }

pub fn all_suites(_: Supervisor) -> sql.Writable<Suites, sql.Everyone> { Suites.rows() }

pub fn all_suite_setups(_: Supervisor) -> sql.Writable<SuiteSetups, sql.Everyone> {
  SuiteSetups.rows()
}

// Everyone sees the contests, and only a supervisor opens or closes one.
pub type Contests {}
Contests is tables.Shared { name = "contest" }

pub Contests is row_ids.Table {
  Key = Int
  fn column() -> row_ids.Column { Contests.whole().ids_in("id") }
}

pub fn contests() -> sql.Rows<Contests> { Contests.rows().read_only() }

pub fn all_contests(_: Supervisor) -> sql.Writable<Contests, sql.Everyone> { Contests.rows() }

// Everyone sees the entries, and only a student adds one.
pub type Entries {}
Entries is tables.Shared { name = "entry" }

pub fn entries() -> sql.Rows<Entries> { Entries.rows().read_only() }

pub fn own_entries(member: Member) -> sql.Writable<Entries, sql.Everyone> {
  if member.role != :student { fail error.forbidden("only a student can enter a contest") }
  Entries.rows().restrict_to("owner_id = {member.id}")
}
