// The record of what collectors have been paid. No money moves here.
import error
import json { Json }
import sql { Row }
import server/db { Page, Tx }
import server/http { Created }
import server/row_ids { Id }
import server/verbs { Verbs }
import ./access { Manager, Payouts }
import ./balances { balance_of }
import ./collectors
import ./fields { Paging, Reference }
import ./turns

pub fn add_routes(edit router: http.Router<Text>) {
  router.read("GET /payouts", list_payouts)
  router.change("POST /payouts", add_payout)
}

// A direct payout has a reference, and one that a kiosk made has its sheet.
data Payout is Json, Row {
  id: Id<Payouts>,
  collector_id: Int,
  reference: Text?,
  sheet_id: Int?,
  kobo: Int,
  paid_at: Moment,
}

data Filter is http.Query { collector_id: Int? = none, sheet_id: Int? = none }

fn list_payouts(manager: Manager, filter: Filter, paging: Paging) -> Page<Payout> {
  var rows = access.payouts(manager)
  if filter.collector_id is some(id) { rows = rows.where("collector_id = {id}") }
  if filter.sheet_id is some(id) { rows = rows.where("sheet_id = {id}") }
  db.page<Payout>(rows, "id", paging.page())
}

data NewPayout is Json { collector_id: Int, reference: Reference, kobo: Int where it > 0 }

// The manager records a payout before handing the money over, so a refusal comes in time.
fn add_payout(manager: Manager, edit tx: Tx, new: NewPayout) -> Created<Payout> {
  claim if succeeds {
    any balance_of(_, _, id) returned found {
      id == new.collector_id
        and new.kobo <= found.earned_kobo - found.paid_kobo
        and new.kobo + found.held_kobo <= found.earned_kobo - found.paid_kobo
    }
  }

  turns.take_alone(edit tx, manager)
  if not collectors.exists(edit tx, manager.caller, new.collector_id) {
    fail fields.invalid("collector_id", "There's no such collector.")
  }

  balance = balance_of(edit tx, manager, new.collector_id)
  payout = tx.execute_one<Payout>("""
    insert into {access.writable_payouts(manager)} (collector_id, reference, kobo)
    values ({new.collector_id}, {new.reference}, {new.kobo}) on conflict do nothing returning *
    """)
    else fail error.conflict("That payout is already recorded.", code: "reference_taken")

  // This comes second, so that a repeat is told that it's a repeat. Failing undoes the insert.
  if new.kobo > balance.owed_kobo {
    fail error.conflict("That's more than is owed.", code: "not_owed")
  }

  if new.kobo > balance.owed_kobo - balance.held_kobo {
    fail error.conflict("Some of that is held for a kiosk's pay sheet.", code: "held")
  }

  Created(payout)
}
