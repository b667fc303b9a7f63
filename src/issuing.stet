// A matching run, which issues certificates. The oldest order is served first, from the bales whose
// collection began earliest. The statements find candidates, and matching.stet decides what each
// one gives.
import json { Json }
import sql { Row }
import server/db { Tx }
import server/http
import server/row
import server/verbs { Verbs }
import ./access { Bales, Manager }
import ./bonus_math
import ./bonuses { Seller, SellerCount }
import ./certificates { Certificate }
import ./fields { Grams }
import ./matching
import ./turns

pub fn add_routes(edit router: http.Router<Text>) {
  router.change("POST /matching", issue_certificates)
}

// These keep a run short, however much is waiting, since payments and receipts wait for it.
const certificates_per_run = 100
const shares_per_run = 5000

data Run is Json { certificates: List<Certificate>, has_more: Bool }

data OpenLine is Row {
  id: Int,
  order_id: Int,
  sponsor_id: Int,
  bonus_kobo_per_kg: bonus_math.Rate,
  terms: matching.Line,
}

data FreeBale is Row { id: Int, receipt_id: Int, evidence: matching.Bale }

// Whether a run has the right limit, given how many collectors each of its bales has. It's 100, or
// if the most crowded has over 50, it's 5,000 divided by that number. The numbers are written out
// here, so that a change to a constant above is caught.
spec fn is_limit_for(seller_counts: [SellerCount], limit: Int) -> Bool {
  if (every count in seller_counts { count <= 50 }) {
    limit == 100
  } else {
    any most in seller_counts {
      (every count in seller_counts { count <= most }) and limit == max(5000 / most, 1)
    }
  }
}

fn issue_certificates(manager: Manager, edit tx: Tx) -> Run {
  // A run carries out one plan, for the first 100 lines that it can fill and the bales that it
  // found for them. It reports what that issued.
  claim issue_planned.calls.size <= 1
  claim if succeeds {
    any issue_planned returned issued { issued == result.certificates }
  }

  claim before issue_planned(_, _, lines, bales, _) {
    (any fillable_lines(_, _, asked) returned found { asked == 100 and found == lines })
      and (any bales_for(_, _, asked) returned found { asked == lines and found == bales })
  }

  // Its limit is set by the bales that its first 100 certificates would come from.
  claim before issue_planned(_, _, lines, bales, limit) {
    any bonuses.count_sellers(_, _, bale_ids) returned seller_counts {
      bale_ids == plan_for(lines, bales, 100).map(one => bales[one.bale].id)
        and is_limit_for(seller_counts, limit)
    }
  }

  turns.take_alone(edit tx, manager)
  lines = fillable_lines(edit tx, manager, certificates_per_run)
  bales = bales_for(edit tx, manager, lines)
  next_bale_ids = plan_for(lines, bales, certificates_per_run).map(one => bales[one.bale].id)
  limit = limit_for(bonuses.count_sellers(edit tx, manager, next_bale_ids))
  issued = issue_planned(edit tx, manager, lines, bales, limit)
  Run { certificates: issued, has_more: not fillable_lines(edit tx, manager, 1).is_empty() }
}

fn issue_planned(
  edit tx: Tx,
  manager: Manager,
  lines: [OpenLine],
  bales: [FreeBale],
  limit: Size,
) -> List<Certificate> {
  // It issues all that's planned, and nothing else.
  claim if succeeds { issue.calls.size == plan_for(lines, bales, limit).size }
  claim before issue(_, _, _, line, bale, grams, _) {
    plan_for(lines, bales, limit).get(issue.calls.size) is some(one)
      and (line, bale, grams) == (lines[one.line], bales[one.bale], one.grams)
  }

  planned = plan_for(lines, bales, limit)
  sellers = bonuses.list_sellers(edit tx, manager, planned.map(one => bales[one.bale].id))

  // Numbers come from the table and not from a sequence, which would skip one at each rollback.
  rows = access.certificates(manager.caller)
  first = row.required(tx.one<Int>("select coalesce(max(number), 0) + 1 from {rows}"))
  for i, one in planned {
    issue(edit tx, manager, first + i, lines[one.line], bales[one.bale], one.grams, sellers)
  }

  issued = tx.all<Certificate>("select * from {rows} where number >= {first} order by number")
  certificates.update_totals(edit tx, manager, issued)
  issued
}

fn plan_for(lines: [OpenLine], bales: [FreeBale], limit: Size) -> List<matching.Allotment> {
  (terms, evidence) = (lines.map(line => line.terms), bales.map(bale => bale.evidence))
  matching.plan(terms, evidence, limit)
}

// Returns how many certificates one run may issue. Each saves a share of its bonus for every
// collector who sold into its bale.
fn limit_for(seller_counts: [SellerCount]) -> Size {
  claim is_limit_for(seller_counts, result)

  (shares_per_run / (seller_counts.max() else 1)).clamp(1, certificates_per_run)
}

fn free_bales(manager: Manager) -> sql.Rows<Bales> {
  access.bales(manager.caller)
    .where("""
      certified_grams + retired_grams < purchased_grams
      and certified_grams + retired_grams < accepted_grams
      """)
    .read_only()
}

data LineIds is Row { order_id: Int, line_id: Int }

// A line can be filled if, of the free bales that begin on its first day or later, the one that
// ends soonest does so by its last day. The full join lays lines and bales out by their first days,
// and one pass back through those finds each line's `soonest_end`, so no line is compared with each
// bale. A day that has only bales has no `line_end`, and drops out.
fn all_fillable(manager: Manager) -> sql.Rows<LineIds> {
  """
    with open_line as (
      select order_id, order_line.id as line_id, material, area_id, first_day, last_day as line_end
      from {access.order_lines(manager.caller)}
        join {access.orders(manager.caller)} on sponsor_order.id = order_line.order_id
      where filled_grams < grams and canceled_at is null),
    bale_day as (
      select material, area_id, first_day, min(last_day) as bale_end
      from {free_bales(manager)} group by material, area_id, first_day),
    prospect as (
      select order_id, line_id, line_end,
        min(bale_end) over (partition by material, area_id order by first_day desc) as soonest_end
      from open_line full join bale_day using (material, area_id, first_day))
    select order_id, line_id from prospect where soonest_end <= line_end
    """
}

// Returns the oldest lines that can be filled.
fn fillable_lines(edit tx: Tx, manager: Manager, limit: Int) -> List<OpenLine> {
  // The array has Postgres choose the ids first, and then fetch only those lines (see AGENTS.md).
  tx.all<OpenLine>("""
    select order_line.*, sponsor_order.sponsor_id
    from {access.order_lines(manager.caller)}
      join {access.orders(manager.caller)} on sponsor_order.id = order_line.order_id
    where order_line.id = any(array(
      select line_id from {all_fillable(manager)} fillable order by order_id, line_id limit {limit}))
    order by order_line.order_id, order_line.id
    """)
}

// Returns the oldest bales that can fill each line, each bale once. A certificate uses up at most
// one bale, so no line can get further down its list than a run has certificates.
fn bales_for(edit tx: Tx, manager: Manager, lines: [OpenLine]) -> List<FreeBale> {
  // The array has Postgres choose the ids first, and then fetch only those bales (see AGENTS.md).
  tx.all<FreeBale>("""
    select bale.*, receipt.id as receipt_id
    from {access.bales(manager.caller)}
      join {access.receipts(manager.caller)} on receipt.bale_id = bale.id
    where receipt.voided_at is null and bale.id = any(array(
      select oldest.id from {access.order_lines(manager.caller)} cross join lateral (
        select bale.id from {free_bales(manager)}
        where bale.material = order_line.material and bale.area_id = order_line.area_id
          and bale.first_day between order_line.first_day and order_line.last_day
          and bale.last_day <= order_line.last_day
        order by bale.first_day, bale.id limit {certificates_per_run}) oldest
      where order_line.id = any({lines.map(line => line.id)})))
    order by bale.first_day, bale.id
    """)
}

// This reads nothing, so a run's certificates are all sent to the database in one round trip.
fn issue(
  edit tx: Tx,
  manager: Manager,
  number: Int,
  line: OpenLine,
  bale: FreeBale,
  grams: Grams,
  sellers: [Seller],
) {
  (evidence, kobo) = (bale.evidence, bonus_math.total(grams, line.bonus_kobo_per_kg))
  tx.execute("""
    insert into {access.writable_certificates(manager)} (number, grams, sponsor_id, order_id,
      line_id, bale_id, receipt_id, material, area_id, first_day, last_day, purchased_grams,
      accepted_grams, bonus_kobo)
    values ({number}, {grams}, {line.sponsor_id}, {line.order_id}, {line.id}, {bale.id},
      {bale.receipt_id}, {evidence.material}, {evidence.area_id}, {evidence.first_day},
      {evidence.last_day}, {evidence.purchased_grams}, {evidence.accepted_grams}, {kobo})
    """)

  bonuses.award(edit tx, manager, number, kobo, sellers.filter(seller => seller.bale_id == bale.id))
}
