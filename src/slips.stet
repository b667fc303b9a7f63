// Purchase slips, on which a kiosk records what it bought from a collector.
import error
import json { Json }
import sql { Row }
import time { Date }
import server/db { Page, Tx }
import server/http { Created }
import server/row_ids { Id }
import server/verbs { Verbs }
import ./access { Caller, Kiosk, Slips }
import ./collectors
import ./fields { Day, Material, Paging, Reference }

pub fn add_routes(edit router: http.Router<Text>) {
  router.read("GET /slips", list_slips)
  router.change("POST /slips", add_slip)
  router.change("POST /slips/:id/void", void_slip)
}

type Status = loose | baled | void
Status is Json
Status is Row

data Slip is Json, Row {
  id: Id<Slips>,
  kiosk_id: Int,
  reference: Text,
  collector_id: Int,
  material: Material,
  grams: Int,
  paid_kobo: Int,
  purchased_on: Date,
  recorded_at: Moment,
  status: Status,
  bale_id: Int?,
}

data Filter is http.Query { status: Status? = none, bale_id: Int? = none }

fn list_slips(caller: Caller, filter: Filter, paging: Paging) -> Page<Slip> {
  var rows = access.slips(caller)
  if filter.status is some(status) { rows = rows.where("status = {status}") }

  // These are the slips that the bale was made of, wherever they are now. The array has Postgres
  // fetch them by id, and not page through every slip to find them (see AGENTS.md).
  if filter.bale_id is some(bale_id) {
    held = access.bale_slips(caller).where("bale_id = {bale_id}")
    rows = rows.where("id = any(array(select bale_slip.slip_id from {held}))")
  }

  db.page<Slip>(rows, "id", paging.page())
}

type SlipGrams = Int where 1 <= it <= 10_000_000  // ten tonnes
type Price = Int where 0 <= it <= 10_000_000_000  // ₦100 million

data NewSlip is Json {
  reference: Reference,
  collector_id: Int,
  material: Material,
  grams: SlipGrams,
  paid_kobo: Price,
  purchased_on: Day,
}

// Lagos is an hour ahead of UTC all year.
fn today_in_lagos() -> Date { time.date(Clock.now() + 1h) }

fn add_slip(kiosk: Kiosk, edit tx: Tx, new: NewSlip) -> Created<Slip> {
  if new.purchased_on > today_in_lagos() {
    fail fields.invalid("purchased_on", "That day hasn't come yet.")
  }

  if not collectors.exists(edit tx, kiosk.caller, new.collector_id) {
    fail fields.invalid("collector_id", "There's no such collector.")
  }

  added = tx.execute_one<Slip>("""
    insert into {access.slips(kiosk.caller)}
      (kiosk_id, reference, collector_id, material, grams, paid_kobo, purchased_on)
    values ({kiosk.caller.id}, {new.reference}, {new.collector_id}, {new.material}, {new.grams},
      {new.paid_kobo}, {new.purchased_on})
    on conflict do nothing returning *
    """)

  Created(added else fail error.conflict("That slip is already recorded.", code: "reference_taken"))
}

// A slip is never edited. A wrong one is voided, which frees its reference for the right one.
fn void_slip(caller: Caller, edit tx: Tx, id: Int) -> Slip {
  slips = access.slips(caller)
  slip = error.found(tx.find_for_update<Slip>(slips, id))
  if slip.status == :baled {
    fail error.conflict("Unbundle the slip's bale first.", code: "slip_is_baled")
  }

  voided = Slip { ..copy slip, status: :void }
  tx.save(slips, slip, voided)
  voided
}

pub data Contents { material: Material, grams: Int, first_day: Date, last_day: Date }

// Returns what a bale of these slips would hold, or fails if they can't make one. They stay locked
// until the commit.
pub fn loose_contents(edit tx: Tx, kiosk: Kiosk, ids: [Int]) -> Contents {
  require not ids.is_empty()

  slips = tx.all<Slip>("""
    select * from {access.slips(kiosk.caller)} where id = any({ids})
    order by purchased_on, id for no key update
    """)

  if slips.size != ids.size {
    fail fields.invalid("slip_ids", "Each must be one of this kiosk's slips, and be listed once.")
  }

  if slips.any(slip => slip.status != :loose) {
    fail error.conflict("A slip is void, or already in a bale.", code: "not_loose")
  }

  (first, last) = (slips[0], slips[slips.size - 1])
  if slips.any(slip => slip.material != first.material) {
    fail fields.invalid("slip_ids", "A bale holds one material.")
  }

  Contents {
    material: first.material,
    grams: slips.sum(slip => slip.grams),
    first_day: first.purchased_on,
    last_day: last.purchased_on,
  }
}
