// Supervisors add accounts, and hand out their tokens.
import error
import json { Json }
import sql { Row }
import server/auth
import server/db { Page, Tx }
import server/http
import server/owned
import server/verbs { Verbs }
import ./access { Role, Supervisor }
import ./names { Name }

// A token is never stored, so a retry can't be sent the same one, and its key is ignored.
pub fn add_routes(edit router: http.Router<access.Bearer>) {
  router.change("POST /accounts", add_account, key: :ignored)
  router.change("POST /accounts/:id/token", replace_token, key: :ignored)
  router.read("GET /accounts", list_accounts)
}

data NewAccount is Json { name: Name, role: Role }
data Account is Json, Row { id: Int, name: Text, role: Role }

fn add_account(supervisor: Supervisor, edit tx: Tx, new: NewAccount) -> http.Response {
  token = auth.new_token()
  account = tx.execute_one<Account>("""
    insert into {access.all_accounts(supervisor)} (name, name_key, role, token_hash)
    values ({new.name}, {names.key(new.name)}, {new.role}, {token.hash})
    on conflict (name_key) do nothing returning id, name, role
    """)
    else fail error.conflict("an account has that name", code: "name_taken")

  http.json(201, json.encode(account)).with_token("token", token)
}

// The account's last token stops working.
fn replace_token(supervisor: Supervisor, edit tx: Tx, id: Int) -> http.Response {
  // A stored token for the admin would go on working after ADMIN_TOKEN was changed.
  if id == access.admin_id {
    fail error.conflict("the admin's token is a setting of the server")
  }

  token = auth.new_token()
  tx.must_change(
    "update {access.all_accounts(supervisor)} set token_hash = {token.hash} where id = {id}"
  )
  http.json_with_token(201, "token", token)
}

fn list_accounts(supervisor: Supervisor, paging: owned.Wanted<100>) -> Page<Account> {
  db.page<Account>(access.all_accounts(supervisor), "id", paging.page())
}
