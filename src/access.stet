// Who is calling, and which rows they may reach. A statement takes each table from one of these
// functions, so a handler can't forget the rule.

import json { Json }
import keys
import sql { Row }
import server/auth
import server/http { MaybeStaff, SignedIn, Staff }
import server/row_ids
import server/tables

// ## Callers

// In order of rank, since the library knows a role by its number.
pub type Role = student | supervisor
pub Role is Json
pub Role is Row

pub type Member = SignedIn<Text>  // Anyone in the lab, whatever their role.
pub type Supervisor = Staff<Text>

// The first migration adds this account, which is a supervisor.
pub const admin_id = 1

data TokenOwner is Row { id: Int, role: Role }

// The admin's token is a setting. Every other is stored, as its hash.
pub fn sign_in(request: http.SignInRequest, admin_token: keys.Key) -> auth.SignIn<Text> {
  proof = auth.verify_key("ADMIN_TOKEN", request.bearer(), admin_token) catch e {
    return auth.key_unavailable(e)
  }

  if proof is not none {
    return auth.by_proof_lookup(proof, _ => :found("{admin_id}", Int(Role.supervisor)))
  }

  auth.by_hash(request.bearer(), hash => {
    owner = Accounts.whole().find_by_token<TokenOwner>("token_hash", hash) else return :unknown
    :found("{owner.id}", Int(owner.role))
  })
}

pub fn account_id(caller_id: Str) -> Int {
  caller_id.to_int() else panic("sign_in gives each caller their account's id")
}

// ## Tables

pub type Accounts {}

Accounts is tables.OfMember {
  name = "account"
  member_column = "id"
}

pub fn all_accounts(supervisor: Supervisor) -> sql.Writable<Accounts, sql.Everyone> {
  Accounts.whole().for_staff(supervisor)
}

// Everyone sees every method and version, but only its owner adds to it.
pub type Methods {}
Methods is tables.Shared { name = "method" }

pub Methods is row_ids.Table {
  Key = Int
  fn column() -> row_ids.Column { Methods.whole().ids_in("id") }
}

pub fn methods() -> sql.Rows<Methods> { Methods.rows().read_only() }

pub fn own_methods(member: Member) -> sql.Writable<Methods, sql.Everyone> {
  Methods.rows().restrict_to("owner_id = {account_id(member.id)}")
}

pub type Versions {}
Versions is tables.Shared { name = "version" }

pub Versions is row_ids.Table {
  Key = Int
  fn column() -> row_ids.Column { Versions.whole().ids_in("id") }
}

pub fn versions() -> sql.Rows<Versions> { Versions.rows().read_only() }

pub fn own_versions(member: Member) -> sql.Writable<Versions, sql.Everyone> {
  Versions.rows().restrict_to("owner_id = {account_id(member.id)}")
}

pub type Trials {}
Trials is tables.Shared { name = "trial" }

pub Trials is row_ids.Table {
  Key = Int
  fn column() -> row_ids.Column { Trials.whole().ids_in("id") }
}

pub fn own_trials(member: Member) -> sql.Writable<Trials, sql.Everyone> {
  Trials.rows().restrict_to("owner_id = {account_id(member.id)}")
}

// A student lists only their own trials, and a supervisor everyone's. That doesn't hide the
// outcomes that count, which a rival can work out from the reports (README.md, "What's private").
pub fn visible_trials(user: MaybeStaff<Text>) -> sql.Rows<Trials> {
  if user.staff is not none { return Trials.rows().read_only() }
  own_trials(user.caller).read_only()
}

// Everyone's, with no caller. package.stet lets only entrants.stet call this.
pub fn trials_to_score() -> sql.Rows<Trials> { Trials.rows().read_only() }

pub type Voidings {}
Voidings is tables.Shared { name = "voiding" }

pub fn voidings() -> sql.Rows<Voidings> { Voidings.rows().read_only() }

pub fn own_voidings(supervisor: Supervisor) -> sql.Writable<Voidings, sql.Everyone> {
  Voidings.rows().restrict_to("voided_by = {account_id(supervisor.id)}")
}

pub fn all_trials(_: Supervisor) -> sql.Rows<Trials> { Trials.rows().read_only() }

// Everyone sees the suites, and only a supervisor defines one.
pub type Suites {}
Suites is tables.Shared { name = "suite" }

pub Suites is row_ids.Table {
  Key = Int
  fn column() -> row_ids.Column { Suites.whole().ids_in("id") }
}

pub type SuiteSetups {}
SuiteSetups is tables.Shared { name = "suite_setup" }

pub fn suites() -> sql.Rows<Suites> { Suites.rows().read_only() }

pub fn suite_setups() -> sql.Rows<SuiteSetups> { SuiteSetups.rows().read_only() }

pub fn all_suites(_: Supervisor) -> sql.Writable<Suites, sql.Everyone> { Suites.rows() }

pub fn all_suite_setups(_: Supervisor) -> sql.Writable<SuiteSetups, sql.Everyone> {
  SuiteSetups.rows()
}
