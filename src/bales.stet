// Bales, each of which holds one kiosk's slips of one material, and is sent to one recycler.
import error
import json { Json }
import sql { Row }
import time { Date }
import server/db { Page, Tx }
import server/http { Created }
import server/row
import server/row_ids { Id }
import server/verbs { Verbs }
import ./access { Bales, Caller, Kiosk, Manager, Recycler }
import ./accounts
import ./fields { Material, Paging }
import ./slips

pub fn add_routes(edit router: http.Router<Text>) {
  router.read("GET /bales", list_bales)
  router.read("GET /bales/:id", show_bale)
  router.change("POST /bales", bundle)
  router.change("POST /bales/:id/unbundle", unbundle)
}

// A bale is waiting until it has its recycler's receipt.
type Status = waiting | received | unbundled
Status is Json
Status is Row

data Bale is Json, Row {
  id: Id<Bales>,
  kiosk_id: Int,
  recycler_id: Int,
  area_id: Int,
  material: Material,
  first_day: Date,
  last_day: Date,
  purchased_grams: Int,
  accepted_grams: Int?,
  certified_grams: Int,
  retired_grams: Int,
  status: Status,
  bundled_at: Moment,
}

data Filter is http.Query { status: Status? = none }

fn list_bales(caller: Caller, filter: Filter, paging: Paging) -> Page<Bale> {
  var rows = access.bales(caller)
  if filter.status is some(status) { rows = rows.where("status = {status}") }
  db.page<Bale>(rows, "id", paging.page())
}

fn show_bale(caller: Caller, id: Int) -> Bale {
  error.found(db.find<Bale>(access.bales(caller), id))
}

type SlipIds = List<Int> where 1 <= it.size <= 1000

data NewBale is Json { recycler_id: Int, slip_ids: SlipIds }

fn bundle(kiosk: Kiosk, edit tx: Tx, new: NewBale) -> Created<Bale> {
  if not accounts.is_recycler(edit tx, kiosk, new.recycler_id) {
    fail fields.invalid("recycler_id", "There's no such recycler.")
  }

  contents = slips.loose_contents(edit tx, kiosk, new.slip_ids)
  area_id = accounts.area_of(edit tx, kiosk)
  bale = row.required(tx.execute_one<Bale>("""
    insert into {access.bales(kiosk.caller)}
      (kiosk_id, recycler_id, area_id, material, first_day, last_day, purchased_grams)
    values ({kiosk.caller.id}, {new.recycler_id}, {area_id}, {contents.material},
      {contents.first_day}, {contents.last_day}, {contents.grams})
    returning *
    """))

  tx.execute("""
    update {access.slips(kiosk.caller)} set status = 'baled', bale_id = {bale.id}
    where id = any({new.slip_ids})
    """)

  tx.execute("""
    insert into {access.bale_slips(kiosk.caller)} (bale_id, slip_id)
    select {bale.id}, unnest({new.slip_ids}::bigint[])
    """)

  Created(bale)
}

// Frees a bale's slips, as when it has a wrong one or was sent to the wrong recycler. The
// record of which they were stays.
fn unbundle(caller: Caller, edit tx: Tx, id: Int) -> Bale {
  bales = access.bales_to_unbundle(caller)
  bale = error.found(tx.find_for_update<Bale>(bales, id))
  if bale.retired_grams > 0 {
    fail error.conflict(
      "A bale with retired weight can't be unbundled.",
      code: "has_retired_weight",
    )
  }

  if bale.status == :received {
    fail error.conflict("The bale's receipt has to be voided first.", code: "has_receipt")
  }

  unbundled = Bale { ..copy bale, status: :unbundled }
  tx.save(bales, bale, unbundled)
  tx.execute(
    "update {access.slips(caller)} set status = 'loose', bale_id = null where bale_id = {id}"
  )
  unbundled
}

// Notes the weight on a receipt that the same transaction adds.
pub fn receive(edit tx: Tx, recycler: Recycler, id: Int, accepted_grams: Int) {
  bales = access.bales(recycler.caller)
  bale = tx.find_for_update<Bale>(bales, id)
    else fail fields.invalid("bale_id", "No such bale was sent to you.")
  if bale.status != :waiting {
    fail error.conflict("That bale has a receipt, or was unbundled.", code: "not_waiting")
  }

  tx.save(bales, bale, Bale { ..copy bale, status: :received, accepted_grams })
}

pub fn forget_receipt(edit tx: Tx, manager: Manager, id: Int) {
  tx.must_change("""
    update {access.bales(manager.caller)} set status = 'waiting', accepted_grams = null
    where id = {id}
    """)
}
