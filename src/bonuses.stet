// Saves and lists collectors' shares of each certificate's bonus. bonus_math.stet works them out.
import json { Json }
import sql { Row }
import server/db { Page, Tx }
import server/http
import server/verbs { Verbs }
import ./access { Caller, Manager }
import ./bonus_math
import ./certificates
import ./fields { Paging }

pub fn add_routes(edit router: http.Router<Text>) { router.read("GET /bonuses", list_bonuses) }

// A bonus has its certificate's status, and counts only while that's in force.
data Bonus is Json, Row {
  certificate_number: Int,
  collector_id: Int,
  sold_grams: Int,
  kobo: Int,
  status: certificates.Status,
}

data Filter is http.Query { certificate_number: Int? = none, collector_id: Int? = none }

fn list_bonuses(manager: Manager, filter: Filter, paging: Paging) -> Page<Bonus> {
  var rows: sql.Rows<Bonus> = """
    select bonus.*, certificate.status
    from {access.bonuses(manager)}
      join {access.certificates(manager.caller)} on certificate.number = bonus.certificate_number
    """

  if filter.certificate_number is some(number) {
    rows = rows.where("certificate_number = {number}")
  }

  if filter.collector_id is some(id) { rows = rows.where("collector_id = {id}") }
  db.page<Bonus>(rows, "certificate_number, collector_id", paging.page())
}

// A collector whose slips are in a bale. Each has a share of the bonus on every certificate from
// it.
pub data Seller is Row { bale_id: Int, collector_id: Int, sold_grams: Int }

fn sellers_into(manager: Manager, bale_ids: [Int]) -> sql.Rows<Seller> {
  """
    select bale_id, collector_id, sum(grams)::bigint as sold_grams from {access.slips(manager.caller)}
    where bale_id = any({bale_ids}) group by bale_id, collector_id
    """
}

// Returns these bales' sellers, in the order that they registered.
pub fn list_sellers(edit tx: Tx, manager: Manager, bale_ids: [Int]) -> List<Seller> {
  tx.all<Seller>("select * from {sellers_into(manager, bale_ids)} seller order by collector_id")
}

pub type SellerCount = Int where it >= 1

// Returns how many sellers each of these bales has, in any order. A run asks this before it has its
// limit, when there may be 100,000 to list.
pub fn count_sellers(edit tx: Tx, manager: Manager, bale_ids: [Int]) -> List<SellerCount> {
  tx.all<SellerCount>(
    "select count(*) from {sellers_into(manager, bale_ids)} seller group by bale_id"
  )
}

// Shares a new certificate's bonus among the collectors whose slips are in its bale.
pub fn award(edit tx: Tx, manager: Manager, number: Int, kobo: Int, sellers: [Seller]) {
  sold_grams = sellers.map(seller => seller.sold_grams)
  tx.execute("""
    insert into {access.writable_bonuses(manager)} (certificate_number, collector_id, sold_grams, kobo)
    select {number}, unnest({sellers.map(seller => seller.collector_id)}::bigint[]),
      unnest({sold_grams}::bigint[]), unnest({bonus_math.shares(kobo, sold_grams)}::bigint[])
    """)
}
