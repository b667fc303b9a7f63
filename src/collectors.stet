// The people who sell plastic. A collector is registered once, and may then sell at any kiosk.
import json { Json }
import sql { Row }
import server/db { Page, Tx }
import server/http { Created }
import server/row
import server/row_ids { Id }
import server/verbs { Verbs }
import ./access { Caller, Collectors }
import ./fields { Name, Paging }

pub fn add_routes(edit router: http.Router<Text>) {
  router.read("GET /collectors", list_collectors)
  router.change("POST /collectors", add_collector)
}

data Collector is Json, Row { id: Id<Collectors>, name: Text }

fn list_collectors(caller: Caller, paging: Paging) -> Page<Collector> {
  db.page<Collector>(access.collectors(caller), "id", paging.page())
}

pub fn exists(edit tx: Tx, caller: Caller, id: Int) -> Bool {
  tx.find<Collector>(access.collectors(caller), id) is not none
}

// Waits for anyone else who is paying this collector, and keeps the next waiting until the commit.
pub fn lock(edit tx: Tx, caller: Caller, id: Int) {
  tx.execute("select id from {access.collectors(caller)} where id = {id} for no key update")
}

data NewCollector is Json { name: Name }

fn add_collector(caller: Caller, edit tx: Tx, new: NewCollector) -> Created<Collector> {
  Created(
    row.required(
      tx.execute_one<Collector>(
        "insert into {access.collectors(caller)} (name) values ({new.name}) returning *"
      )
    )
  )
}
