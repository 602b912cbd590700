// Managers add accounts, and hand out their tokens.
import error
import json { Json }
import sql { Row }
import server/auth
import server/db { Page, Tx }
import server/http { Created }
import server/verbs { Verbs }
import ./access { Manager, Role }
import ./api { Added, Name, Paging }

pub fn add_routes(edit router: http.Router<Text>) {
  router.read("GET /accounts", list_accounts)
  router.change("POST /accounts", add_account)

  // A token is never stored, so a retry can't be sent the same one. It gets a new one.
  router.change("POST /accounts/:id/token", replace_token, key: :ignored)
  router.change("DELETE /accounts/:id/token", revoke_token)
}

data Account is Json, Row { id: Int, name: Text, role: Role, client_id: Int? }

fn list_accounts(manager: Manager, paging: Paging) -> Page<Account> {
  db.page<Account>(access.managed_accounts(manager), "id", paging.page())
}

data NewAccount is Json { name: Name, role: Role, client_id: Int? = none }

fn add_account(manager: Manager, edit tx: Tx, new: NewAccount) -> Created<Added> {
  if (new.role == :advertiser) != (new.client_id is not none) {
    fail error.bad_request("an advertiser's account needs a client_id, and no other may have one")
  }

  if new.client_id is some(id) { api.must_exist(edit tx, access.managed_clients(manager), id) }
  api.created(tx.execute_one<Added>("""
    insert into {access.managed_accounts(manager)} (name, role, client_id)
    values ({new.name}, {new.role}, {new.client_id}) returning id
    """))
}

fn check_token_is_stored(id: Int) {
  if id == access.admin_id {
    fail error.conflict(
      "to end the admin's token, change ADMIN_TOKEN and restart",
      code: "admin_token",
    )
  }
}

// The account's last token stops working.
fn replace_token(manager: Manager, edit tx: Tx, id: Int) -> http.Response {
  check_token_is_stored(id)
  token = auth.new_token()
  tx.must_change(
    "update {access.managed_accounts(manager)} set token_hash = {token.hash} where id = {id}"
  )
  http.json_with_token(201, "token", token)
}

fn revoke_token(manager: Manager, edit tx: Tx, id: Int) {
  check_token_is_stored(id)
  tx.must_change("update {access.managed_accounts(manager)} set token_hash = null where id = {id}")
}
