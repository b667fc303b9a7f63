// Certificates. Each is for part or all of one bale, and goes to one order line. It has its own
// copy of the bale's evidence, so its sponsor needs no access to the bale.
import error
import json { Json }
import sql { Row }
import time { Date }
import server/db { Page }
import server/http
import server/row_ids { Id }
import server/verbs { Verbs }
import ./access { Caller, Certificates }
import ./fields { Paging }
import ./matching { Material }

pub fn add_routes(edit router: http.Router<Text>) {
  router.read("GET /certificates", list_certificates)
  router.read("GET /certificates/:number", show_certificate)
}

pub data Certificate is Json {
  number: Id<Certificates>,
  grams: Int,
  sponsor_id: Int,
  order_id: Int,
  line_id: Int,
  bale_id: Int,
  receipt_id: Int,
  material: Material,
  area_id: Int,
  first_day: Date,
  last_day: Date,
  purchased_grams: Int,
  accepted_grams: Int,
  issued_at: Moment,
}

pub Certificate is Row { keyed_by = ["number"] }

data Filter is http.Query { order_id: Int? = none, bale_id: Int? = none }

fn list_certificates(caller: Caller, filter: Filter, paging: Paging) -> Page<Certificate> {
  var rows = access.certificates(caller)
  if filter.order_id is some(order_id) { rows = rows.where("order_id = {order_id}") }
  if filter.bale_id is some(bale_id) { rows = rows.where("bale_id = {bale_id}") }
  db.page<Certificate>(rows, "number", paging.page())
}

fn show_certificate(caller: Caller, number: Int) -> Certificate {
  error.found(db.find<Certificate>(access.certificates(caller), number))
}
