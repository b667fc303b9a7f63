// Sponsors' orders. A manager enters each one, once its price has been agreed.
import error
import json { Json }
import sql { Row }
import time { Date }
import server/db { Page, Tx }
import server/http { Created }
import server/row_ids { Id }
import server/verbs { Verbs }
import ./access { Caller, Manager, Orders }
import ./accounts
import ./areas
import ./bonus_math
import ./fields { Day, Grams, Material, Paging, Reference }
import ./turns

pub fn add_routes(edit router: http.Router<Text>) {
  router.query("GET /orders", list_orders)
  router.query("GET /orders/:id", show_order)
  router.change("POST /orders", add_order)
  router.change("POST /orders/:id/cancel", cancel_order)
}

type Status = unfilled | filled | canceled
Status is Json
Status is Row

data Heading is Row { id: Id<Orders>, sponsor_id: Int, reference: Text, status: Status }

data Line is Json, Row {
  id: Int,
  order_id: Int,
  material: Material,
  area_id: Int,
  first_day: Date,
  last_day: Date,
  grams: Int,
  filled_grams: Int,
  bonus_kobo_per_kg: Int,
}

data Order is Json {
  id: Id<Orders>,
  sponsor_id: Int,
  reference: Text,
  status: Status,
  lines: List<Line>,
}

fn headings(caller: Caller) -> sql.Rows<Heading> {
  """
    select id, sponsor_id, reference,
      case
        when canceled_at is not null then 'canceled'
        when exists (select 1 from {access.order_lines(caller)}
          where order_id = sponsor_order.id and filled_grams < grams) then 'unfilled'
        else 'filled'
      end as status
    from {access.orders(caller)}
    """
}

fn with_lines(edit tx: Tx, caller: Caller, found: [Heading]) -> List<Order> {
  ids = found.map(heading => heading.id)
  lines = tx.all<Line>(
    "select * from {access.order_lines(caller)} where order_id = any({ids}) order by id"
  )

  found.map(heading => Order {
    id: heading.id,
    sponsor_id: heading.sponsor_id,
    reference: heading.reference,
    status: heading.status,
    lines: lines.filter(line => line.order_id == heading.id.value),
  })
}

data Filter is http.Query { status: Status? = none }

fn list_orders(caller: Caller, edit tx: Tx, filter: Filter, paging: Paging) -> Page<Order> {
  var rows = headings(caller)
  if filter.status is some(status) { rows = rows.where("status = {status}") }
  page = tx.page<Heading>(rows, "id", paging.page())
  Page { items: with_lines(edit tx, caller, page.items), next: page.next }
}

fn show_order(caller: Caller, edit tx: Tx, id: Int) -> Order {
  heading = error.found(tx.find<Heading>(headings(caller), id))
  with_lines(edit tx, caller, [heading])[0]
}

data NewLine is Json {
  material: Material,
  area_id: Int,
  first_day: Day,
  last_day: Day,
  grams: Grams where it > 0,
  bonus_kobo_per_kg: bonus_math.Rate,
} where first_day <= last_day, "its first_day can't be after its last_day"

type NewLines = List<NewLine> where 1 <= it.size <= 100

data NewOrder is Json { sponsor_id: Int, reference: Reference, lines: NewLines }

fn add_order(manager: Manager, edit tx: Tx, new: NewOrder) -> Created<Order> {
  turns.take_alone(edit tx, manager)
  if not accounts.is_sponsor(edit tx, manager, new.sponsor_id) {
    fail fields.invalid("sponsor_id", "There's no such sponsor.")
  }

  id = tx.execute_one<Int>("""
    insert into {access.orders(manager.caller)} (sponsor_id, reference)
    values ({new.sponsor_id}, {new.reference}) on conflict do nothing returning id
    """)
    else fail error.conflict("That order is already recorded.", code: "reference_taken")

  // This comes second, so that a repeat of an uncanceled order is told that it's a repeat, even if
  // a canceled one has that reference too. Failing undoes the insert.
  if has_canceled_order_with_certificates(edit tx, manager, new.sponsor_id, new.reference) {
    fail error.conflict(
      "A canceled order with that reference has certificates in force. Withdraw those certificates, or enter what's left under a new reference.",
      code: "has_certificates",
    )
  }

  area_ids = areas.existing(edit tx, new.lines.map(line => line.area_id))
  for index, line in new.lines {
    if not area_ids.has(line.area_id) {
      fail fields.invalid("lines[{index}].area_id", "There's no such area.")
    }

    tx.execute("""
      insert into {access.order_lines(manager.caller)}
        (order_id, material, area_id, first_day, last_day, grams, bonus_kobo_per_kg)
      values ({id}, {line.material}, {line.area_id}, {line.first_day}, {line.last_day},
        {line.grams}, {line.bonus_kobo_per_kg})
      """)
  }

  Created(show_order(manager.caller, edit tx, id))
}

fn has_canceled_order_with_certificates(
  edit tx: Tx,
  manager: Manager,
  sponsor_id: Int,
  reference: Str,
) -> Bool {
  number = tx.one<Int>("""
    select certificate.number
    from {access.orders(manager.caller)}
      join {access.certificates(manager.caller)} on certificate.order_id = sponsor_order.id
    where sponsor_order.sponsor_id = {sponsor_id} and upper(reference) = upper({reference})
      and canceled_at is not null and certificate.status = 'in_force'
    limit 1
    """)

  number is not none
}

// If the order is canceled, these are the others that it has been entered again as. One counts if
// it has a certificate in force, or is uncanceled, so that a run may give it one.
pub fn entered_again_as(manager: Manager, id: Int) -> sql.Rows<Orders> {
  orders = access.orders(manager.caller)
  orders.where("""
    id <> {id}
    and (sponsor_id, upper(reference))
      = (select sponsor_id, upper(reference) from {orders} where id = {id} and canceled_at is not null)
    and (canceled_at is null or exists (select 1 from {access.certificates(manager.caller)}
      where certificate.order_id = sponsor_order.id and certificate.status = 'in_force'))
    """)
    .read_only()
}

// No run certifies anything more for a canceled order. The certificates that it has stay in force.
fn cancel_order(manager: Manager, edit tx: Tx, id: Int) -> Order {
  turns.take_alone(edit tx, manager)
  tx.execute("""
    update {access.orders(manager.caller)} set canceled_at = now() where id = {id} and canceled_at is null
    """)

  show_order(manager.caller, edit tx, id)
}
