// Who is calling, and which rows they may reach. A statement takes each table from one of these
// functions, so a handler can't forget the caller's condition.
part ledger

import error
import json { Json }
import keys
import sql { Row }
import server/auth
import server/http { SignedIn }
import server/row_ids
import server/tables
import server/verbs { NoDatabase }

// ## Callers

// The library knows a role by its position, but these aren't ranks: each route names its roles.
pub type Role = sponsor | recycler | kiosk | manager
pub Role is Json
pub Role is Row

// Anyone who is signed in, for a route whose rows depend on the role.
pub check Caller { pub readonly id: Int, role: Role }

pub Caller is verbs.Caller<Text> {
  checks = []

  fn admit(take by: SignedIn<Text>, _: (), edit _tx: NoDatabase) -> Caller { caller_of(by) }
}

pub check Manager { pub readonly caller: Caller }

pub Manager is verbs.Caller<Text> {
  checks = ["manager"]

  fn admit(take by: SignedIn<Text>, _: (), edit _tx: NoDatabase) -> Manager {
    Manager { caller: caller_in_role(by, :manager) }
  }
}

pub check Kiosk { pub readonly caller: Caller }

pub Kiosk is verbs.Caller<Text> {
  checks = ["kiosk"]

  fn admit(take by: SignedIn<Text>, _: (), edit _tx: NoDatabase) -> Kiosk {
    Kiosk { caller: caller_in_role(by, :kiosk) }
  }
}

pub check Recycler { pub readonly caller: Caller }

pub Recycler is verbs.Caller<Text> {
  checks = ["recycler"]

  fn admit(take by: SignedIn<Text>, _: (), edit _tx: NoDatabase) -> Recycler {
    Recycler { caller: caller_in_role(by, :recycler) }
  }
}

fn caller_of(by: SignedIn<Text>) -> Caller {
  Caller { id: by.id.to_int() else panic("sign_in gives an account's id"), role: Role.all[by.role] }
}

fn caller_in_role(by: SignedIn<Text>, role: Role) -> Caller {
  caller = caller_of(by)
  if caller.role != role { fail error.forbidden() }
  caller
}

// A migration adds this account, which is the first manager's.
pub const admin_id = 1

data TokenOwner is Row { id: Int, role: Role }

// The first manager's token is a setting. Every other is stored, as its hash. An earlier build may
// have stored one for the first manager too.
pub fn sign_in(request: http.SignInRequest, admin_token: keys.Key) -> auth.SignIn<Text> {
  proof = auth.verify_key("ADMIN_TOKEN", request.bearer(), admin_token) catch e {
    return auth.key_unavailable(e)
  }

  if proof is not none {
    return auth.by_proof_lookup(proof, _ => :found("{admin_id}", Int(Role.manager)))
  }

  auth.by_hash(request.bearer(), hash => {
    owner = Accounts.whole().find_by_token<TokenOwner>("token_hash", hash) else return :unknown
    if owner.id == admin_id { return :unknown }
    :found("{owner.id}", Int(owner.role))
  })
}

// ## Tables

pub type Writable<T> = sql.Writable<T, sql.Everyone>

pub type Areas {}
Areas is tables.Shared { name = "area" }

pub Areas is row_ids.Table {
  Key = Int
  fn column() -> row_ids.Column { Areas.whole().ids_in("id") }
}

pub fn areas() -> sql.Rows<Areas> { Areas.rows().read_only() }
pub fn managed_areas(_: Manager) -> Writable<Areas> { Areas.rows() }

pub type Accounts {}
Accounts is tables.Shared { name = "account" }

pub Accounts is row_ids.Table {
  Key = Int
  fn column() -> row_ids.Column { Accounts.whole().ids_in("id") }
}

pub fn managed_accounts(_: Manager) -> Writable<Accounts> { Accounts.rows() }

pub fn own_account(caller: Caller) -> sql.Rows<Accounts> {
  Accounts.rows().where("id = {caller.id}").read_only()
}

// A kiosk chooses one of these for each bale.
pub fn recyclers(_: Kiosk) -> sql.Rows<Accounts> {
  Accounts.rows().where("role = 'recycler'").read_only()
}

pub type Collectors {}
Collectors is tables.Shared { name = "collector" }

pub Collectors is row_ids.Table {
  Key = Int
  fn column() -> row_ids.Column { Collectors.whole().ids_in("id") }
}

pub fn collectors(caller: Caller) -> Writable<Collectors> {
  match caller.role {
    :manager | :kiosk => Collectors.rows()
    :recycler | :sponsor => fail error.forbidden()
  }
}

pub type Slips {}
Slips is tables.Shared { name = "slip" }

pub Slips is row_ids.Table {
  Key = Int
  fn column() -> row_ids.Column { Slips.whole().ids_in("id") }
}

pub fn slips(caller: Caller) -> Writable<Slips> {
  match caller.role {
    :manager => Slips.rows()
    :kiosk => Slips.rows().restrict_to("kiosk_id = {caller.id}")
    :recycler | :sponsor => fail error.forbidden()
  }
}

pub type Bales {}
Bales is tables.Shared { name = "bale" }

pub Bales is row_ids.Table {
  Key = Int
  fn column() -> row_ids.Column { Bales.whole().ids_in("id") }
}

pub fn bales(caller: Caller) -> Writable<Bales> {
  match caller.role {
    :manager => Bales.rows()
    :kiosk => Bales.rows().restrict_to("kiosk_id = {caller.id}")
    :recycler => Bales.rows().restrict_to("recycler_id = {caller.id}")
    :sponsor => fail error.forbidden()
  }
}

// A recycler sees the bales that it's sent, but can't take them apart.
pub fn bales_to_unbundle(caller: Caller) -> Writable<Bales> {
  match caller.role {
    :manager | :kiosk => bales(caller)
    :recycler | :sponsor => fail error.forbidden()
  }
}

pub type BaleSlips {}
BaleSlips is tables.Shared { name = "bale_slip" }

pub fn bale_slips(caller: Caller) -> Writable<BaleSlips> {
  match caller.role {
    :manager => BaleSlips.rows()
    :kiosk => BaleSlips.rows().where("bale_id in (select bale.id from {bales(caller)})")
    :recycler | :sponsor => fail error.forbidden()
  }
}

pub type Receipts {}
Receipts is tables.Shared { name = "receipt" }

pub Receipts is row_ids.Table {
  Key = Int
  fn column() -> row_ids.Column { Receipts.whole().ids_in("id") }
}

pub fn receipts(caller: Caller) -> Writable<Receipts> {
  match caller.role {
    :manager => Receipts.rows()
    :recycler => Receipts.rows().restrict_to("recycler_id = {caller.id}")
    :kiosk | :sponsor => fail error.forbidden()
  }
}

pub type Orders {}
Orders is tables.Shared { name = "sponsor_order" }

pub Orders is row_ids.Table {
  Key = Int
  fn column() -> row_ids.Column { Orders.whole().ids_in("id") }
}

pub fn orders(caller: Caller) -> Writable<Orders> {
  match caller.role {
    :manager => Orders.rows()
    :sponsor => Orders.rows().restrict_to("sponsor_id = {caller.id}")
    :kiosk | :recycler => fail error.forbidden()
  }
}

pub type OrderLines {}
OrderLines is tables.Shared { name = "order_line" }

pub fn order_lines(caller: Caller) -> Writable<OrderLines> {
  if caller.role == :manager { return OrderLines.rows() }
  OrderLines.rows().where("order_id in (select sponsor_order.id from {orders(caller)})")
}

pub type Certificates {}
Certificates is tables.Shared { name = "certificate" }

pub Certificates is row_ids.Table {
  Key = Int
  fn column() -> row_ids.Column { Certificates.whole().ids_in("number") }
}

pub fn writable_certificates(_: Manager) -> Writable<Certificates> { Certificates.rows() }

pub fn certificates(caller: Caller) -> sql.Rows<Certificates> {
  match caller.role {
    :manager => Certificates.rows().read_only()
    :sponsor => Certificates.rows().where("sponsor_id = {caller.id}").read_only()
    :kiosk | :recycler => fail error.forbidden()
  }
}

pub type Bonuses {}
Bonuses is tables.Shared { name = "bonus" }

pub fn bonuses(_: Manager) -> sql.Rows<Bonuses> { Bonuses.rows().read_only() }
pub fn writable_bonuses(_: Manager) -> Writable<Bonuses> { Bonuses.rows() }

pub type Payouts {}
Payouts is tables.Shared { name = "payout" }

pub Payouts is row_ids.Table {
  Key = Int
  fn column() -> row_ids.Column { Payouts.whole().ids_in("id") }
}

pub fn payouts(_: Manager) -> sql.Rows<Payouts> { Payouts.rows().read_only() }
pub fn writable_payouts(_: Manager) -> Writable<Payouts> { Payouts.rows() }

pub type Sheets {}
Sheets is tables.Shared { name = "sheet" }

pub Sheets is row_ids.Table {
  Key = Int
  fn column() -> row_ids.Column { Sheets.whole().ids_in("id") }
}

pub fn writable_sheets(_: Manager) -> Writable<Sheets> { Sheets.rows() }

pub fn sheets(caller: Caller) -> sql.Rows<Sheets> {
  match caller.role {
    :manager => Sheets.rows().read_only()
    :kiosk => Sheets.rows().where("kiosk_id = {caller.id}").read_only()
    :recycler | :sponsor => fail error.forbidden()
  }
}

pub type SheetEntries {}
SheetEntries is tables.Shared { name = "sheet_entry" }

pub fn writable_sheet_entries(_: Manager) -> Writable<SheetEntries> { SheetEntries.rows() }

pub fn sheet_entries(caller: Caller) -> sql.Rows<SheetEntries> {
  if caller.role == :manager { return SheetEntries.rows().read_only() }
  SheetEntries.rows().where("sheet_id in (select sheet.id from {sheets(caller)})").read_only()
}

// The payouts that were made from the caller's sheets.
pub fn sheet_payouts(caller: Caller) -> sql.Rows<Payouts> {
  Payouts.rows().where("sheet_id in (select sheet.id from {sheets(caller)})").read_only()
}

pub fn writable_sheet_payouts(kiosk: Kiosk) -> Writable<Payouts> {
  Payouts.rows().restrict_to("sheet_id in (select sheet.id from {sheets(kiosk.caller)})")
}
