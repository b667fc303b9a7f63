// What collectors are owed, and the record of what they've been paid. No money moves here.
import error
import json { Json }
import sql { Row }
import server/db { Page, Tx }
import server/http { Created }
import server/row
import server/row_ids { Id }
import server/verbs { Verbs }
import ./access { Manager, Payouts }
import ./collectors
import ./fields { Paging, Reference }

pub fn add_routes(edit router: http.Router<Text>) {
  router.query("GET /collectors/:id/balance", show_balance)
  router.read("GET /payouts", list_payouts)
  router.change("POST /payouts", add_payout)
}

// What's owed is negative if a bonus was paid and then withdrawn. Later bonuses make that up first.
data Balance is Json { earned_kobo: Int, paid_kobo: Int, owed_kobo: Int }

fn balance_of(edit tx: Tx, manager: Manager, collector_id: Int) -> Balance {
  earned_kobo = row.required(tx.one<Int>("""
    select coalesce(sum(bonus.kobo), 0)::bigint
    from {access.bonuses(manager)}
      join {access.certificates(manager.caller)} on certificate.number = bonus.certificate_number
    where bonus.collector_id = {collector_id} and certificate.status = 'in_force'
    """))

  paid_kobo = row.required(tx.one<Int>("""
    select coalesce(sum(kobo), 0)::bigint from {access.payouts(manager)}
    where collector_id = {collector_id}
    """))

  Balance { earned_kobo, paid_kobo, owed_kobo: earned_kobo - paid_kobo }
}

fn show_balance(manager: Manager, edit tx: Tx, id: Int) -> Balance {
  if not collectors.exists(edit tx, manager.caller, id) { fail error.not_found() }
  balance_of(edit tx, manager, id)
}

data Payout is Json, Row {
  id: Id<Payouts>,
  collector_id: Int,
  reference: Text,
  kobo: Int,
  paid_at: Moment,
}

data Filter is http.Query { collector_id: Int? = none }

fn list_payouts(manager: Manager, filter: Filter, paging: Paging) -> Page<Payout> {
  var rows = access.payouts(manager)
  if filter.collector_id is some(id) { rows = rows.where("collector_id = {id}") }
  db.page<Payout>(rows, "id", paging.page())
}

data NewPayout is Json { collector_id: Int, reference: Reference, kobo: Int where it > 0 }

// The manager records a payout before handing the money over, so a refusal comes in time.
fn add_payout(manager: Manager, edit tx: Tx, new: NewPayout) -> Created<Payout> {
  claim if succeeds {
    any balance_of(_, _, id) returned balance {
      id == new.collector_id and new.kobo <= balance.earned_kobo - balance.paid_kobo
    }
  }

  if not collectors.exists(edit tx, manager.caller, new.collector_id) {
    fail fields.invalid("collector_id", "There's no such collector.")
  }

  owed_kobo = balance_of(edit tx, manager, new.collector_id).owed_kobo
  payout = tx.execute_one<Payout>("""
    insert into {access.writable_payouts(manager)} (collector_id, reference, kobo)
    values ({new.collector_id}, {new.reference}, {new.kobo}) on conflict do nothing returning *
    """)
    else fail error.conflict("That payout is already recorded.", code: "reference_taken")

  // This comes second, so that a repeat is told that it's a repeat. Failing undoes the insert.
  if new.kobo > owed_kobo {
    fail error.conflict("That's more than is owed.", code: "not_owed")
  }

  Created(payout)
}
