// Grasping methods and their versions. It's a version that makes trials and is ranked. Neither can
// be renamed or removed, so a poor record can't be made to disappear.
import error
import format
import json { Json }
import sql { Row }
import server/db { Page, Tx }
import server/http { Created }
import server/owned
import server/row
import server/row_ids { Id }
import server/verbs { Verbs }
import ./access { Member, Methods, Versions }
import ./names { Name }
import ./track_records { TrackRecord }

pub fn add_routes(edit router: http.Router<access.Bearer>) {
  router.change("POST /methods", add_method)
  router.read("GET /methods", list_methods)
  router.change("POST /methods/:id/versions", add_version)

  // A page of versions that have filled the largest suite has 20 million trials to count.
  router.with(http.Options { time_limit: 2m }, group => {
    group.query("GET /methods/:id/versions", list_versions)
  })
}

// The limit on each account's methods, and on its versions. A win table grows as the square of the
// number of versions, so one account mustn't be able to add them without end.
const max_per_account = 100

data Named is Json { name: Name }
data Method is Json, Row { id: Id<Methods>, owner_id: Int, name: Text }
data Version is Json, Row { id: Id<Versions>, method_id: Int, name: Text }

fn add_method(member: Member, edit tx: Tx, new: Named) -> Created<Method> {
  own = access.own_methods(member)
  check_account_limit(row.required(tx.one<Int>("select count(*) from {own}")))

  Created(
    tx.execute_one<Method>("""
      insert into {own} (owner_id, name, name_key)
      values ({member.id}, {new.name}, {names.key(new.name)})
      on conflict (name_key) do nothing returning *
      """)
      else fail error.conflict("a method has that name", code: "name_taken")
  )
}

fn list_methods(_: Member, paging: owned.Wanted<100>) -> Page<Method> {
  db.page<Method>(access.methods(), "id", paging.page())
}

fn add_version(member: Member, edit tx: Tx, id: Int, new: Named) -> Created<Version> {
  method = error.found(tx.find<Method>(access.methods(), id))
  if method.owner_id != member.id {
    fail error.forbidden("only a method's owner can add a version")
  }

  own = access.own_versions(member)
  check_account_limit(row.required(tx.one<Int>("select count(*) from {own}")))

  Created(
    tx.execute_one<Version>("""
      insert into {own} (method_id, owner_id, name, name_key)
      values ({id}, {method.owner_id}, {new.name}, {names.key(new.name)})
      on conflict (method_id, name_key) do nothing returning *
      """)
      else fail error.conflict("the method has that version", code: "name_taken")
  )
}

// Fails with 404 if there's no such version, and with a 403 that says `refusal` if it's another's.
pub fn check_owns_version(
  edit tx: Tx,
  member: Member,
  version_id: Int,
  take refusal: error.Sentence,
) {
  owner_id =
    error.found(tx.one<Int>("select owner_id from {access.versions()} where id = {version_id}"))
  if owner_id != member.id { fail error.forbidden(refusal) }
}

data ListedVersion is Json { version: format.Flat<Version>, record: format.Flat<TrackRecord> }

fn list_versions(
  member: Member,
  edit tx: Tx,
  id: Int,
  paging: owned.Wanted<100>,
) -> Page<ListedVersion> {
  method = error.found(tx.find<Method>(access.methods(), id))
  page = tx.page<Version>(access.versions().where("method_id = {id}"), "id", paging.page())
  ids = page.items.map(version => version.id.value)
  records = track_records.load(edit tx, member, method.owner_id, ids)
  items = page.items.map(version => {
    record = records.get(version.id.value) else TrackRecord {}
    ListedVersion { version: format.Flat(version), record: format.Flat(record) }
  })

  Page { items, next: page.next }
}

fn check_account_limit(used: Int) {
  if used >= max_per_account {
    fail error.conflict("an account can have {max_per_account} of these", code: "over_quota")
  }
}
