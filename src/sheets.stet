// Pay sheets. The manager sends one to a kiosk with the cash, and it says whom to pay.
import error
import json { Json }
import sql { Row }
import server/db { Page, Tx }
import server/http { Created }
import server/row_ids { Id }
import server/verbs { Verbs }
import ./access { Caller, Collectors, Kiosk, Manager, Sheets }
import ./accounts
import ./balances { Standing }
import ./fields { Paging }

pub fn add_routes(edit router: http.Router<Text>) {
  router.read("GET /sheets", list_sheets)
  router.read("GET /sheets/:id", show_sheet)
  router.query("GET /sheets/:id/entries", list_entries)
  router.change("POST /sheets", draw_sheet)
  router.change("POST /sheets/:id/pay", pay_entry)
  router.change("POST /sheets/:id/close", close_sheet)
}

// ## Reading

type Status = open | closed
Status is Json
Status is Row

data Sheet is Json, Row {
  id: Id<Sheets>,
  kiosk_id: Int,
  status: Status,
  total_kobo: Int,
  paid_kobo: Int,
}

// What a sheet has paid isn't stored, so it can't disagree with its payouts.
fn sheets(caller: Caller) -> sql.Rows<Sheet> {
  """
    select sheet.*,
      (select coalesce(sum(payout.kobo), 0)::bigint from {access.sheet_payouts(caller)}
        where payout.sheet_id = sheet.id) as paid_kobo
    from {access.sheets(caller)}
    """
}

data Filter is http.Query { status: Status? = none, kiosk_id: Int? = none }

fn list_sheets(caller: Caller, filter: Filter, paging: Paging) -> Page<Sheet> {
  var rows = sheets(caller)
  if filter.status is some(status) { rows = rows.where("status = {status}") }
  if filter.kiosk_id is some(id) { rows = rows.where("kiosk_id = {id}") }
  db.page<Sheet>(rows, "id", paging.page())
}

fn show_sheet(caller: Caller, id: Int) -> Sheet { error.found(db.find<Sheet>(sheets(caller), id)) }

// Fails with 404 if the sheet is another kiosk's.
fn find_sheet(edit tx: Tx, caller: Caller, id: Int) -> Sheet {
  error.found(tx.find<Sheet>(sheets(caller), id))
}

type EntryStatus = waiting | paid | released
EntryStatus is Json
EntryStatus is Row

data Entry is Json, Row {
  collector_id: Id<Collectors>,
  name: Text,
  kobo: Int,
  paid_kobo: Int,
  status: EntryStatus,
}

fn entries(caller: Caller, sheet_id: Int) -> sql.Rows<Entry> {
  """
    select sheet_entry.collector_id, collector.name, sheet_entry.kobo,
      coalesce(payout.kobo, 0) as paid_kobo,
      case
        when payout.id is not null then 'paid'
        when sheet.status = 'open' then 'waiting'
        else 'released'
      end as status
    from {access.sheet_entries(caller)}
      join {access.sheets(caller)} on sheet.id = sheet_entry.sheet_id
      join {access.collectors(caller)} on collector.id = sheet_entry.collector_id
      left join {access.sheet_payouts(caller)}
        on payout.sheet_id = sheet_entry.sheet_id and payout.collector_id = sheet_entry.collector_id
    where sheet_entry.sheet_id = {sheet_id}
    """
}

data EntryFilter is http.Query { status: EntryStatus? = none, collector_id: Int? = none }

fn list_entries(
  caller: Caller,
  edit tx: Tx,
  id: Int,
  filter: EntryFilter,
  paging: Paging,
) -> Page<Entry> {
  _ = find_sheet(edit tx, caller, id)
  var rows = entries(caller, id)
  if filter.status is some(status) { rows = rows.where("status = {status}") }
  if filter.collector_id is some(wanted) { rows = rows.where("collector_id = {wanted}") }
  tx.page<Entry>(rows, "collector_id", paging.page())
}

// ## Drawing

type MinKobo = Int where it >= 1

data NewSheet is Json { kiosk_id: Int, min_kobo: MinKobo = 1 }
data NewEntry { collector_id: Int, kobo: Int }

fn entries_for(standings: [Standing], min_kobo: MinKobo) -> List<NewEntry> {
  standings
    .map(one => NewEntry {
      collector_id: one.collector_id,
      kobo: min(one.due_kobo, one.owed_kobo - one.held_kobo),
    })
    .filter(entry => entry.kobo >= min_kobo)
}

fn draw_sheet(manager: Manager, edit tx: Tx, new: NewSheet) -> Created<Sheet> {
  if not accounts.is_kiosk(edit tx, manager, new.kiosk_id) {
    fail fields.invalid("kiosk_id", "There's no such kiosk.")
  }

  open = access.sheets(manager.caller).where("status = 'open'")
  if tx.one<Int>("select id from {open} where kiosk_id = {new.kiosk_id}") is not none {
    fail sheet_open()
  }

  drawn = entries_for(balances.standings_at(edit tx, manager, new.kiosk_id), new.min_kobo)
  if drawn.is_empty() {
    fail error.conflict("That sheet would be empty.", code: "nothing_owed")
  }

  Created(find_sheet(edit tx, manager.caller, save_sheet(edit tx, manager, new.kiosk_id, drawn)))
}

fn sheet_open() -> error.Error {
  error.conflict("That kiosk's open sheet has to be closed first.", code: "sheet_open")
}

// Returns the sheet's id.
fn save_sheet(edit tx: Tx, manager: Manager, kiosk_id: Int, drawn: [NewEntry]) -> Int {
  id = tx.execute_one<Int>("""
    insert into {access.writable_sheets(manager)} (kiosk_id, total_kobo)
    values ({kiosk_id}, {drawn.sum(entry => entry.kobo)}) on conflict do nothing returning id
    """)
    else fail sheet_open()

  tx.execute("""
    insert into {access.writable_sheet_entries(manager)} (sheet_id, collector_id, kobo)
    select {id}, unnest({drawn.map(entry => entry.collector_id)}::bigint[]),
      unnest({drawn.map(entry => entry.kobo)}::bigint[])
    """)

  id
}

// ## Paying

fn find_entry(edit tx: Tx, kiosk: Kiosk, sheet_id: Int, collector_id: Int) -> Entry {
  rows = entries(kiosk.caller, sheet_id).where("collector_id = {collector_id}")
  error.found(tx.one<Entry>("select * from {rows} entry"))
}

data Payee is Json { collector_id: Int }

// The kiosk calls this before it hands over any cash, since certificates may have been withdrawn.
fn pay_entry(kiosk: Kiosk, edit tx: Tx, id: Int, payee: Payee) -> Entry {
  entry = find_entry(edit tx, kiosk, id, payee.collector_id)
  match entry.status {
    :paid => fail already_paid()
    :released => fail error.conflict("That sheet is closed.", code: "sheet_closed")
    :waiting => {}
  }

  standing = balances.standing_of(edit tx, kiosk, payee.collector_id)
  kobo = min(entry.kobo, min(standing.due_kobo, standing.owed_kobo))
  if kobo < 1 {
    fail error.conflict("Nothing can be paid on that entry now.", code: "not_owed")
  }

  save_payout(edit tx, kiosk, id, payee.collector_id, kobo)
  Entry { ..entry, paid_kobo: kobo, status: :paid }
}

fn already_paid() -> error.Error {
  error.conflict("That entry is already paid.", code: "already_paid")
}

fn save_payout(edit tx: Tx, kiosk: Kiosk, sheet_id: Int, collector_id: Int, kobo: Int) {
  _ = tx.execute_one<Int>("""
    insert into {access.writable_sheet_payouts(kiosk)} (sheet_id, collector_id, kobo)
    values ({sheet_id}, {collector_id}, {kobo}) on conflict do nothing returning id
    """)
    else fail already_paid()
}

// ## Closing

// Only an open sheet's entries hold money, so this releases those that are waiting.
fn close_sheet(manager: Manager, edit tx: Tx, id: Int) -> Sheet {
  tx.execute("""
    update {access.writable_sheets(manager)} set status = 'closed' where id = {id} and status = 'open'
    """)

  find_sheet(edit tx, manager.caller, id)
}
