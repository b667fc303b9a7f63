// Certificates. Each is for part or all of one bale, and goes to one order line. It has its own
// copy of the bale's evidence, so its sponsor needs no access to the bale.
import error
import json { Json }
import sql { Row }
import time { Date }
import server/db { Page, Tx }
import server/http
import server/row_ids { Id }
import server/verbs { Verbs }
import ./access { Caller, Certificates, Manager }
import ./fields { Material, Paging, Reason }
import ./turns

pub fn add_routes(edit router: http.Router<Text>) {
  router.read("GET /certificates", list_certificates)
  router.read("GET /certificates/:number", show_certificate)
  router.change("POST /certificates/:number/withdraw", withdraw_certificate)
}

pub type Status = in_force | withdrawn
pub Status is Json
pub Status is Row

pub data Certificate is Json {
  number: Id<Certificates>,
  status: Status,
  retired: Bool,
  grams: Int,
  sponsor_id: Int,
  order_id: Int,
  line_id: Int,
  bale_id: Int,
  receipt_id: Int,
  material: Material,
  area_id: Int,
  first_day: Date,
  last_day: Date,
  purchased_grams: Int,
  accepted_grams: Int,
  bonus_kobo: Int,
  issued_at: Moment,
  withdrawn_at: Moment?,
  withdrawal_reason: Text?,
  restored_at: Moment?,
}

pub Certificate is Row { keyed_by = ["number"] }

data Filter is http.Query { status: Status? = none, order_id: Int? = none, bale_id: Int? = none }

fn list_certificates(caller: Caller, filter: Filter, paging: Paging) -> Page<Certificate> {
  var rows = access.certificates(caller)
  if filter.status is some(status) { rows = rows.where("status = {status}") }
  if filter.order_id is some(order_id) { rows = rows.where("order_id = {order_id}") }
  if filter.bale_id is some(bale_id) { rows = rows.where("bale_id = {bale_id}") }
  db.page<Certificate>(rows, "number", paging.page())
}

fn show_certificate(caller: Caller, number: Int) -> Certificate {
  error.found(db.find<Certificate>(access.certificates(caller), number))
}

// Fails with 404 if there's none.
pub fn find(edit tx: Tx, manager: Manager, number: Int) -> Certificate {
  error.found(tx.find<Certificate>(access.certificates(manager.caller), number))
}

data Withdrawal is Json { reason: Reason, retire: Bool = false }

fn withdraw_certificate(
  manager: Manager,
  edit tx: Tx,
  number: Int,
  asked: Withdrawal,
) -> Certificate {
  turns.take_alone(edit tx, manager)
  withdraw(edit tx, manager, "number = {number}", asked.reason, asked.retire)
  certificate = find(edit tx, manager, number)

  // Its weight went back to the bale then, and may be on another certificate by now.
  if asked.retire and not certificate.retired {
    fail error.conflict(
      "It's already withdrawn, so it can't be retired.",
      code: "already_withdrawn",
    )
  }

  certificate
}

// The manager's own reason stays on the receipt, since sponsors don't see the network's records.
pub fn withdraw_for_voided_receipt(edit tx: Tx, manager: Manager, bale_id: Int) {
  withdraw(edit tx, manager, "bale_id = {bale_id}", "Its receipt was voided.", retire: false)
}

// Withdraws those of the certificates that are in force, and opens their order lines again. Their
// weight goes back to the bale, unless it's retired.
fn withdraw(
  edit tx: Tx,
  manager: Manager,
  which: sql.Where<Certificates>,
  reason: Str,
  retire: Bool,
) {
  withdrawn = tx.execute_all<Certificate>("""
    update {access.writable_certificates(manager).where(which)}
    set status = 'withdrawn', withdrawn_at = now(), withdrawal_reason = {reason}, retired = {retire}
    where status = 'in_force' returning *
    """)

  update_totals(edit tx, manager, withdrawn)
}

// A bale and an order line each keep the total of their certificates that are in force, and a bale
// of those that are retired. Pass all that have changed at once, since a row takes longer to update
// each time in one transaction.
pub fn update_totals(edit tx: Tx, manager: Manager, changed: [Certificate]) {
  in_force = access.certificates(manager.caller).where("status = 'in_force'")
  retired = access.certificates(manager.caller).where("retired")
  tx.execute("""
    update {access.bales(manager.caller)}
    set certified_grams = (select coalesce(sum(certificate.grams), 0) from {in_force}
        where certificate.bale_id = bale.id),
      retired_grams = (select coalesce(sum(certificate.grams), 0) from {retired}
        where certificate.bale_id = bale.id)
    where id = any({changed.map(one => one.bale_id)})
    """)

  tx.execute("""
    update {access.order_lines(manager.caller)}
    set filled_grams = (select coalesce(sum(certificate.grams), 0) from {in_force}
      where certificate.line_id = order_line.id)
    where id = any({changed.map(one => one.line_id)})
    """)
}
