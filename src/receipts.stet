// Receipts, on which a recycler reports the weight of a bale once its dirt has been removed.
import error
import json { Json }
import sql { Row }
import server/db { Page, Tx }
import server/http { Created }
import server/row
import server/row_ids { Id }
import server/verbs { Verbs }
import ./access { Caller, Manager, Receipts, Recycler }
import ./bales
import ./certificates
import ./fields { Grams, Paging, Reason, Reference }
import ./turns

pub fn add_routes(edit router: http.Router<Text>) {
  router.read("GET /receipts", list_receipts)
  router.change("POST /receipts", add_receipt)
  router.change("POST /receipts/:id/void", void_receipt)
}

data Receipt is Json, Row {
  id: Id<Receipts>,
  bale_id: Int,
  recycler_id: Int,
  reference: Text,
  accepted_grams: Int,
  reported_at: Moment,
  voided_at: Moment?,
  void_reason: Text?,
}

data Filter is http.Query { bale_id: Int? = none }

fn list_receipts(caller: Caller, filter: Filter, paging: Paging) -> Page<Receipt> {
  var rows = access.receipts(caller)
  if filter.bale_id is some(bale_id) { rows = rows.where("bale_id = {bale_id}") }
  db.page<Receipt>(rows, "id", paging.page())
}

data NewReceipt is Json { bale_id: Int, reference: Reference, accepted_grams: Grams }

fn add_receipt(recycler: Recycler, edit tx: Tx, new: NewReceipt) -> Created<Receipt> {
  turns.take_shared(edit tx)
  bales.receive(edit tx, recycler, new.bale_id, new.accepted_grams)
  added = tx.execute_one<Receipt>("""
    insert into {access.receipts(recycler.caller)} (bale_id, recycler_id, reference, accepted_grams)
    values ({new.bale_id}, {recycler.caller.id}, {new.reference}, {new.accepted_grams})
    on conflict do nothing returning *
    """)

  Created(
    added else fail error.conflict("That receipt is for another bale.", code: "reference_taken")
  )
}

data Because is Json { reason: Reason }

// The receipt stays on record. Its certificates are withdrawn, and its bale waits for another.
fn void_receipt(manager: Manager, edit tx: Tx, id: Int, because: Because) -> Receipt {
  turns.take_alone(edit tx, manager)
  receipts = access.receipts(manager.caller)
  receipt = error.found(tx.find<Receipt>(receipts, id))
  if receipt.voided_at is not none { return receipt }

  certificates.withdraw_for_voided_receipt(edit tx, manager, receipt.bale_id)
  bales.forget_receipt(edit tx, manager, receipt.bale_id)
  row.required(tx.execute_one<Receipt>("""
    update {receipts} set voided_at = now(), void_reason = {because.reason} where id = {id}
    returning *
    """))
}
