// Supervisors add accounts, and hand out their tokens.
import error
import json { Json }
import sql { Row }
import server/auth
import server/db { Tx }
import server/http
import server/verbs { Verbs }
import ./access { Role, Supervisor }
import ./names { Name }

// A token is never stored, so a retry can't be sent the same one, and its key is ignored.
pub fn add_routes(edit router: http.Router<Text>) {
  router.change("POST /accounts", add_account, key: :ignored)
}

data NewAccount is Json { name: Name, role: Role }
data Account is Json, Row { id: Int, name: Text, role: Role }

fn add_account(supervisor: Supervisor, edit tx: Tx, new: NewAccount) -> http.Response {
  token = auth.new_token()
  account = tx.execute_one<Account>("""
    insert into {access.all_accounts(supervisor)} (name, name_key, role, token_hash)
    values ({new.name}, {names.key(new.name)}, {new.role}, {token.hash})
    on conflict (name_key) do nothing returning id, name, role
    """)
    else fail error.conflict("an account has that name", code: "name_taken")

  http.json(201, json.encode(account)).with_token("token", token)
}
