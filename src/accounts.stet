// Admins add accounts, and hand out and revoke their tokens.
import error
import json { Json }
import sql { Row }
import server/auth
import server/db { Page, Tx }
import server/http { Created }
import server/owned
import server/verbs { Verbs }
import ./access { Admin, Bearer, Role }
import ./level { Level }

pub fn add_routes(edit router: http.Router<Bearer>) {
  router.query("GET /accounts", list_accounts)
  router.change("POST /accounts", add_account)
  router.change("DELETE /accounts/:id/token", revoke_token)

  // A token is never stored, so a retry can't be sent the same one. It gets a new one.
  router.change("POST /accounts/:id/token", replace_token, key: :ignored)
}

data Account is Json, Row { id: Int, name: Text, role: Role, clearance: Level }

fn list_accounts(admin: Admin, edit tx: Tx, paging: owned.Wanted<100>) -> Page<Account> {
  tx.page<Account>(admin.accounts(), "id", paging.page())
}

type Name = Text where 1 <= it.char_count() <= 100

data NewAccount is Json { name: Name, role: Role, clearance: Level }
data Added is Json, Row { id: Int }

fn add_account(admin: Admin, edit tx: Tx, new: NewAccount) -> Created<Added> {
  added = tx.execute_one<Added>("""
    insert into {admin.accounts()} (name, role, clearance)
    values ({new.name}, {new.role}, {new.clearance})
    on conflict (name) do nothing returning id
    """)
  Created(added else fail error.conflict("That name is taken.", code: "name_taken"))
}

// The account's last token stops working.
fn replace_token(admin: Admin, edit tx: Tx, id: Int) -> http.Response {
  token = auth.new_token()
  tx.must_change("update {admin.accounts()} set token_hash = {token.hash} where id = {id}")
  http.json_with_token(201, "token", token)
}

fn revoke_token(admin: Admin, edit tx: Tx, id: Int) {
  tx.must_change("update {admin.accounts()} set token_hash = null where id = {id}")
}
