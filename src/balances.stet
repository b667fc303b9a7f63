// What collectors are owed, and how much of it pay sheets hold. These are sums of the ledger's
// lines, and ledger.stet decides what counts as earned, paid and held.
import error
import json { Json }
import sql { Row }
import server/db { Page, Tx }
import server/http
import server/row
import server/verbs { Verbs }
import ./access { Caller, Kiosk, LedgerLine, Manager }
import ./collectors
import ./fields { Paging }

pub fn add_routes(edit router: http.Router<Text>) {
  router.query("GET /balances", list_balances)
  router.query("GET /collectors/:id/balance", show_balance)
}

// What's owed is negative if a bonus was paid and then withdrawn. Later bonuses make that up first.
pub data Balance is Json, Row { earned_kobo: Int, paid_kobo: Int, owed_kobo: Int, held_kobo: Int }
  where owed_kobo == earned_kobo - paid_kobo

data NamedBalance is Json, Row {
  collector_id: Int,
  name: Text,
  earned_kobo: Int,
  paid_kobo: Int,
  owed_kobo: Int,
  held_kobo: Int,
}

const balance_columns: Sql = """
  coalesce(sum(earned), 0)::bigint as earned_kobo, coalesce(sum(paid), 0)::bigint as paid_kobo,
  coalesce(sum(earned - paid), 0)::bigint as owed_kobo, coalesce(sum(held), 0)::bigint as held_kobo
  """

pub fn balance_of(edit tx: Tx, manager: Manager, collector_id: Int) -> Balance {
  row.required(tx.one<Balance>("""
    select {balance_columns} from {access.ledger(manager)} ledger where collector_id = {collector_id}
    """))
}

fn show_balance(manager: Manager, edit tx: Tx, id: Int) -> Balance {
  if not collectors.exists(edit tx, manager.caller, id) { fail error.not_found() }
  balance_of(edit tx, manager, id)
}

// Collectors are added up one at a time, so that Postgres can stop once the page is full.
fn list_balances(manager: Manager, edit tx: Tx, paging: Paging) -> Page<NamedBalance> {
  // It would otherwise compile the statement for each page, which takes longer than running it.
  _ = tx.one<Text>("select set_config('jit', 'off', true)")

  rows: sql.Rows<NamedBalance> = """
    select collector.id as collector_id, collector.name, balance.*
    from {access.collectors(manager.caller)} cross join lateral (
      select {balance_columns} from {access.ledger(manager)} ledger
      where ledger.collector_id = collector.id) balance
    """

  tx.page<NamedBalance>(
    rows.where("owed_kobo <> 0 or held_kobo <> 0"),
    "collector_id",
    paging.page(),
  )
}

// A collector's due at one kiosk, and what they're owed and have held across the network.
pub data Standing is Row { collector_id: Int, due_kobo: Int, owed_kobo: Int, held_kobo: Int }

fn standings(lines: sql.Rows<LedgerLine>, caller: Caller, kiosk_id: Int) -> sql.Rows<Standing> {
  """
    select collector_id, {balance_columns},
      coalesce(sum(earned - paid) filter (where {kiosk_id} in (bale.kiosk_id, sheet.kiosk_id)), 0)::bigint
        as due_kobo
    from {lines} ledger
      left join {access.bales(caller)} on bale.id = ledger.bale_id
      left join {access.sheets(caller)} on sheet.id = ledger.sheet_id
    group by collector_id
    """
}

// Returns the standing of each collector who has something due at the kiosk.
pub fn standings_at(edit tx: Tx, manager: Manager, kiosk_id: Int) -> List<Standing> {
  // Nothing is due without a bonus from there, so other collectors' history isn't read. The array
  // lets Postgres look up these collectors in each part of the ledger (see AGENTS.md).
  lines = access.ledger(manager).where("""
    collector_id = any(array(
      select distinct bonus.collector_id
      from {access.bales(manager.caller)}
        join {access.certificates(manager.caller)} on certificate.bale_id = bale.id
        join {access.bonuses(manager)} on bonus.certificate_number = certificate.number
      where bale.kiosk_id = {kiosk_id}))
    """)

  rows = standings(lines, manager.caller, kiosk_id)
  tx.all<Standing>("select * from {rows} standing where due_kobo > 0 order by collector_id")
}

// The collector has to be in the ledger, as one with a waiting entry is.
pub fn standing_of(edit tx: Tx, kiosk: Kiosk, collector_id: Int) -> Standing {
  rows = standings(access.ledger_for_paying(kiosk, collector_id), kiosk.caller, kiosk.caller.id)
  row.required(tx.one<Standing>("select * from {rows} standing"))
}
