// Managers add accounts, and hand out and revoke their tokens.
import json { Json }
import sql { Row }
import server/auth
import server/db { Page, Tx }
import server/http { Created }
import server/owned
import server/row
import server/verbs { Verbs }
import ./access { Login, Manager, Role }

pub fn add_routes(edit router: http.Router<Login>) {
  router.read("GET /accounts", list_accounts)
  router.change("POST /accounts", add_account)

  // A token is never stored, so a retry can't be sent the same one. It gets a new one.
  router.change("POST /accounts/:id/token", replace_token, key: :ignored)
  router.change("DELETE /accounts/:id/token", revoke_token)
}

type ShortText = Text where 1 <= it.char_count() <= 200
pub type Name = ShortText where not it.is_blank() and not it.has(0), "can't be blank or have a NUL"

data Account is Json, Row { id: Int, name: Text, role: Role }

fn list_accounts(manager: Manager, paging: owned.Wanted<100>) -> Page<Account> {
  db.page<Account>(access.accounts(manager), "id", paging.page())
}

data NewAccount is Json { name: Name, role: Role }
pub data Added is Json, Row { id: Int }

fn add_account(manager: Manager, edit tx: Tx, new: NewAccount) -> Created<Added> {
  Created(row.required(tx.execute_one<Added>("""
    insert into {access.accounts(manager)} (name, role) values ({new.name}, {new.role})
    returning id
    """)))
}

// The account's last token stops working.
fn replace_token(manager: Manager, edit tx: Tx, id: Int) -> http.Response {
  token = auth.new_token()
  tx.must_change("update {access.accounts(manager)} set token_hash = {token.hash} where id = {id}")
  http.json_with_token(201, "token", token)
}

fn revoke_token(manager: Manager, edit tx: Tx, id: Int) {
  tx.must_change("update {access.accounts(manager)} set token_hash = null where id = {id}")
}
