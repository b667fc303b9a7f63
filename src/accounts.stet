// A manager adds an account for each kiosk, recycler and sponsor, and hands out its token.
import error
import json { Json }
import sql { Row }
import server/auth
import server/db { Page, Tx }
import server/http { Created }
import server/row
import server/row_ids { Id }
import server/verbs { Verbs }
import ./access { Accounts, Kiosk, Manager, Role }
import ./areas
import ./fields { Name, Paging }

pub fn add_routes(edit router: http.Router<Text>) {
  router.read("GET /accounts", list_accounts)
  router.read("GET /recyclers", list_recyclers)
  router.change("POST /accounts", add_account)

  // The account may have had a new token since the first try, so a retry revokes that too.
  router.change("DELETE /accounts/:id/token", revoke_token, key: :ignored)

  // A token is never stored, so a retry can't be sent the same one. It gets a new one.
  router.change("POST /accounts/:id/token", replace_token, key: :ignored)
}

data Account is Json, Row { id: Id<Accounts>, name: Text, role: Role, area_id: Int? }

fn list_accounts(manager: Manager, paging: Paging) -> Page<Account> {
  db.page<Account>(access.managed_accounts(manager), "id", paging.page())
}

fn list_recyclers(kiosk: Kiosk, paging: Paging) -> Page<Account> {
  db.page<Account>(access.recyclers(kiosk), "id", paging.page())
}

pub fn is_recycler(edit tx: Tx, kiosk: Kiosk, id: Int) -> Bool {
  tx.find<Account>(access.recyclers(kiosk), id) is not none
}

pub fn is_sponsor(edit tx: Tx, manager: Manager, id: Int) -> Bool {
  tx.find<Account>(access.managed_accounts(manager), id)?.role == some(:sponsor)
}

pub fn is_kiosk(edit tx: Tx, manager: Manager, id: Int) -> Bool {
  tx.find<Account>(access.managed_accounts(manager), id)?.role == some(:kiosk)
}

pub fn area_of(edit tx: Tx, kiosk: Kiosk) -> Int {
  account = row.required(tx.one<Account>("select * from {access.own_account(kiosk.caller)}"))
  account.area_id else panic("the database gives every kiosk an area")
}

data NewAccount is Json { name: Name, role: Role, area_id: Int? }

fn add_account(manager: Manager, edit tx: Tx, new: NewAccount) -> Created<Account> {
  if (new.role == :kiosk) != (new.area_id is not none) {
    fail fields.invalid("area_id", "A kiosk has an area, and no other account does.")
  }

  if new.area_id is some(id) and areas.existing(edit tx, [id]).is_empty() {
    fail fields.invalid("area_id", "There's no such area.")
  }

  Created(row.required(tx.execute_one<Account>("""
    insert into {access.managed_accounts(manager)} (name, role, area_id)
    values ({new.name}, {new.role}, {new.area_id}) returning *
    """)))
}

fn check_token_is_stored(id: Int) {
  if id == access.admin_id {
    fail error.conflict(
      "The first manager's token is a setting. Change ADMIN_TOKEN instead.",
      code: "token_is_a_setting",
    )
  }
}

// The account's last token stops working.
fn replace_token(manager: Manager, edit tx: Tx, id: Int) -> http.Response {
  check_token_is_stored(id)
  token = auth.new_token()
  accounts = access.managed_accounts(manager)
  tx.must_change("update {accounts} set token_hash = {token.hash} where id = {id}")
  http.json_with_token(201, "token", token)
}

fn revoke_token(manager: Manager, edit tx: Tx, id: Int) {
  check_token_is_stored(id)
  tx.must_change("update {access.managed_accounts(manager)} set token_hash = null where id = {id}")
}
