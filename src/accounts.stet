// Administrators add accounts, and hand out their tokens.
import error
import json { Json }
import sql { Row }
import server/auth
import server/db { Page, Tx }
import server/http { Created, Staff }
import server/owned
import server/row
import server/verbs { Verbs }
import ./access { Administrator, Role }

pub fn add_routes(edit router: http.Router<Text>) {
  router.read("GET /accounts", list_accounts)
  router.change("POST /accounts", add_account)

  // A token is never stored, so a retry can't be sent the same one. It gets a new one.
  router.change("POST /accounts/:id/token", replace_token, key: :ignored)
  router.change("DELETE /accounts/:id/token", revoke_token)
}

pub type Name = Text where 1 <= it.char_count() <= 100

// The reply to a request that adds a row.
pub data Added is Json, Row { id: Int }

data Account is Json, Row { id: Int, name: Text, role: Role }
data NewAccount is Json { name: Name, role: Role }

fn list_accounts(staff: Staff<Text>, paging: owned.Wanted<100>) -> Page<Account> {
  db.page<Account>(access.accounts(staff), "id", paging.page())
}

fn add_account(admin: Administrator, edit tx: Tx, new: NewAccount) -> Created<Added> {
  Created(
    row.required(
      tx.execute_one<Added>(
        "insert into {admin.accounts()} (name, role) values ({new.name}, {new.role}) returning id"
      )
    )
  )
}

// The account's last token stops working.
fn replace_token(admin: Administrator, edit tx: Tx, id: Int) -> http.Response {
  check_token_is_stored(id)
  token = auth.new_token()
  tx.must_change("update {admin.accounts()} set token_hash = {token.hash} where id = {id}")
  http.json_with_token(201, "token", token)
}

fn revoke_token(admin: Administrator, edit tx: Tx, id: Int) {
  check_token_is_stored(id)
  tx.must_change("update {admin.accounts()} set token_hash = null where id = {id}")
}

fn check_token_is_stored(id: Int) {
  if id == access.admin_id {
    fail error.conflict(
      "that account's token is the setting ADMIN_TOKEN",
      code: "token_is_a_setting",
    )
  }
}
