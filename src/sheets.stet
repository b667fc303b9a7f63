// Pay sheets. The manager sends one to a kiosk with the cash, and it says whom to pay.
import error
import json { Json }
import sql { Row }
import server/db { Page, Tx }
import server/http { Created }
import server/row_ids { Id }
import server/verbs { Verbs }
import ./access { Caller, Collectors, Kiosk, Manager, Sheets }
import ./accounts
import ./balances { Standing }
import ./collectors
import ./fields { Paging }
import ./turns

pub fn add_routes(edit router: http.Router<Text>) {
  router.read("GET /sheets", list_sheets)
  router.read("GET /sheets/:id", show_sheet)
  router.query("GET /sheets/:id/entries", list_entries)
  router.change("POST /sheets", draw_sheet)
  router.change("POST /sheets/:id/pay", pay_entry)
  router.change("POST /sheets/:id/close", close_sheet)
}

// ## Reading

type Status = open | closed
Status is Json
Status is Row

data Sheet is Json, Row {
  id: Id<Sheets>,
  kiosk_id: Int,
  status: Status,
  total_kobo: Int,
  paid_kobo: Int,
}

// What a sheet has paid isn't stored, so it can't disagree with its payouts.
fn sheets(caller: Caller) -> sql.Rows<Sheet> {
  """
    select sheet.*,
      (select coalesce(sum(payout.kobo), 0)::bigint from {access.sheet_payouts(caller)}
        where payout.sheet_id = sheet.id) as paid_kobo
    from {access.sheets(caller)}
    """
}

data Filter is http.Query { status: Status? = none, kiosk_id: Int? = none }

fn list_sheets(caller: Caller, filter: Filter, paging: Paging) -> Page<Sheet> {
  var rows = sheets(caller)
  if filter.status is some(status) { rows = rows.where("status = {status}") }
  if filter.kiosk_id is some(id) { rows = rows.where("kiosk_id = {id}") }
  db.page<Sheet>(rows, "id", paging.page())
}

fn show_sheet(caller: Caller, id: Int) -> Sheet { error.found(db.find<Sheet>(sheets(caller), id)) }

// Fails with 404 if the sheet is another kiosk's.
fn find_sheet(edit tx: Tx, caller: Caller, id: Int) -> Sheet {
  error.found(tx.find<Sheet>(sheets(caller), id))
}

type EntryStatus = waiting | paid | released
EntryStatus is Json
EntryStatus is Row

data Entry is Json, Row {
  collector_id: Id<Collectors>,
  name: Text,
  kobo: Int,
  paid_kobo: Int,
  status: EntryStatus,
}

fn entries(caller: Caller, sheet_id: Int) -> sql.Rows<Entry> {
  """
    select sheet_entry.collector_id, collector.name, sheet_entry.kobo,
      coalesce(payout.kobo, 0) as paid_kobo,
      case
        when payout.id is not null then 'paid'
        when sheet.status = 'open' then 'waiting'
        else 'released'
      end as status
    from {access.sheet_entries(caller)}
      join {access.sheets(caller)} on sheet.id = sheet_entry.sheet_id
      join {access.collectors(caller)} on collector.id = sheet_entry.collector_id
      left join {access.sheet_payouts(caller)}
        on payout.sheet_id = sheet_entry.sheet_id and payout.collector_id = sheet_entry.collector_id
    where sheet_entry.sheet_id = {sheet_id}
    """
}

data EntryFilter is http.Query { status: EntryStatus? = none, collector_id: Int? = none }

fn list_entries(
  caller: Caller,
  edit tx: Tx,
  id: Int,
  filter: EntryFilter,
  paging: Paging,
) -> Page<Entry> {
  _ = find_sheet(edit tx, caller, id)
  var rows = entries(caller, id)
  if filter.status is some(status) { rows = rows.where("status = {status}") }
  if filter.collector_id is some(wanted) { rows = rows.where("collector_id = {wanted}") }
  tx.page<Entry>(rows, "collector_id", paging.page())
}

// ## Drawing

type MinKobo = Int where it >= 1

data NewSheet is Json { kiosk_id: Int, min_kobo: MinKobo = 1 }
data NewEntry { collector_id: Int, kobo: Int }

spec fn most_for(one: Standing) -> Int {
  if one.due_kobo + one.held_kobo <= one.owed_kobo {
    one.due_kobo
  } else {
    one.owed_kobo - one.held_kobo
  }
}

fn entries_for(standings: [Standing], min_kobo: MinKobo) -> List<NewEntry> {
  // The entries are those of everyone who can have the minimum, each for all that they can have.
  claim result.size == standings.count(one => most_for(one) >= min_kobo)
  claim every one in standings {
    if most_for(one) >= min_kobo {
      any entry in result {
        entry.collector_id == one.collector_id and entry.kobo == most_for(one)
      }
    }
  }

  // No entry is for nothing, for money that's due elsewhere, or for money that another sheet holds.
  claim every entry in result {
    any one in standings {
      one.collector_id == entry.collector_id
        and min_kobo <= entry.kobo <= one.due_kobo
        and one.held_kobo + entry.kobo <= one.owed_kobo
    }
  }

  standings
    .map(one => NewEntry {
      collector_id: one.collector_id,
      kobo: min(one.due_kobo, one.owed_kobo - one.held_kobo),
    })
    .filter(entry => entry.kobo >= min_kobo)
}

fn draw_sheet(manager: Manager, edit tx: Tx, new: NewSheet) -> Created<Sheet> {
  // It saves one sheet, with the entries for the standings that it has just read at that kiosk.
  claim save_sheet.calls.size <= 1
  claim if succeeds { save_sheet returned _ }
  claim before save_sheet(_, _, kiosk_id, saved) {
    kiosk_id == new.kiosk_id and any balances.standings_at(_, _, asked) returned found {
      asked == kiosk_id and saved == entries_for(found, new.min_kobo)
    }
  }

  turns.take_alone(edit tx, manager)
  if not accounts.is_kiosk(edit tx, manager, new.kiosk_id) {
    fail fields.invalid("kiosk_id", "There's no such kiosk.")
  }

  // This comes first, since an open sheet holds the money, and would make the new one look empty.
  open = access.sheets(manager.caller).where("status = 'open'")
  if tx.one<Int>("select id from {open} where kiosk_id = {new.kiosk_id}") is not none {
    fail sheet_open()
  }

  drawn = entries_for(balances.standings_at(edit tx, manager, new.kiosk_id), new.min_kobo)
  if drawn.is_empty() {
    fail error.conflict("That sheet would be empty.", code: "nothing_owed")
  }

  Created(find_sheet(edit tx, manager.caller, save_sheet(edit tx, manager, new.kiosk_id, drawn)))
}

fn sheet_open() -> error.Error {
  error.conflict("That kiosk's open sheet has to be closed first.", code: "sheet_open")
}

// Returns the sheet's id. The caller has found no open sheet, so this conflicts only with one that
// a program which takes no turn has added since.
fn save_sheet(edit tx: Tx, manager: Manager, kiosk_id: Int, drawn: [NewEntry]) -> Int {
  id = tx.execute_one<Int>("""
    insert into {access.writable_sheets(manager)} (kiosk_id, total_kobo)
    values ({kiosk_id}, {drawn.sum(entry => entry.kobo)}) on conflict do nothing returning id
    """)
    else fail sheet_open()

  tx.execute("""
    insert into {access.writable_sheet_entries(manager)} (sheet_id, collector_id, kobo)
    select {id}, unnest({drawn.map(entry => entry.collector_id)}::bigint[]),
      unnest({drawn.map(entry => entry.kobo)}::bigint[])
    """)

  id
}

// ## Paying

fn find_entry(edit tx: Tx, kiosk: Kiosk, sheet_id: Int, collector_id: Int) -> Entry {
  rows = entries(kiosk.caller, sheet_id).where("collector_id = {collector_id}")
  error.found(tx.one<Entry>("select * from {rows} entry"))
}

// Whether this is the smallest of the entry's amount, the due and what's owed, and is worth paying.
spec fn is_payment_for(entry_kobo: Int, now: Standing, kobo: Int) -> Bool {
  1 <= kobo <= entry_kobo
    and kobo <= now.due_kobo
    and kobo <= now.owed_kobo
    and (kobo == entry_kobo or kobo == now.due_kobo or kobo == now.owed_kobo)
}

data Payee is Json { collector_id: Int }

// The kiosk calls this before it hands over any cash, since certificates may have been withdrawn.
fn pay_entry(kiosk: Kiosk, edit tx: Tx, id: Int, payee: Payee) -> Entry {
  // It pays once, on an entry that it found waiting, and tells the kiosk to hand over just that.
  claim save_payout.calls.size <= 1
  claim if succeeds {
    any save_payout(_, _, _, _, saved) returned _ { saved == result.paid_kobo }
  }

  claim before save_payout(_, _, sheet_id, collector_id, saved) {
    (sheet_id, collector_id) == (id, payee.collector_id)
      and any find_entry(_, _, on_sheet, whose) returned found {
        (on_sheet, whose) == (sheet_id, collector_id)
          and found.status == :waiting
          and any balances.standing_of(_, _, asked) returned now {
            asked == collector_id and is_payment_for(found.kobo, now, saved)
          }
      }
  }

  turns.take_shared(edit tx)
  collectors.lock(edit tx, kiosk.caller, payee.collector_id)
  entry = find_entry(edit tx, kiosk, id, payee.collector_id)
  match entry.status {
    :paid => fail already_paid()
    :released => fail error.conflict("That sheet is closed.", code: "sheet_closed")
    :waiting => {}
  }

  standing = balances.standing_of(edit tx, kiosk, payee.collector_id)
  kobo = min(entry.kobo, min(standing.due_kobo, standing.owed_kobo))
  if kobo < 1 {
    fail error.conflict("Nothing can be paid on that entry now.", code: "not_owed")
  }

  save_payout(edit tx, kiosk, id, payee.collector_id, kobo)
  Entry { ..entry, paid_kobo: kobo, status: :paid }
}

fn already_paid() -> error.Error {
  error.conflict("That entry is already paid.", code: "already_paid")
}

// The caller has locked the collector and found the entry waiting, so this conflicts only with a
// payout that a program which takes no turn has added since.
fn save_payout(edit tx: Tx, kiosk: Kiosk, sheet_id: Int, collector_id: Int, kobo: Int) {
  _ = tx.execute_one<Int>("""
    insert into {access.writable_sheet_payouts(kiosk)} (sheet_id, collector_id, kobo)
    values ({sheet_id}, {collector_id}, {kobo}) on conflict do nothing returning id
    """)
    else fail already_paid()
}

// ## Closing

// Only an open sheet's entries hold money, so this releases those that are waiting.
fn close_sheet(manager: Manager, edit tx: Tx, id: Int) -> Sheet {
  turns.take_alone(edit tx, manager)
  tx.execute("""
    update {access.writable_sheets(manager)} set status = 'closed' where id = {id} and status = 'open'
    """)

  find_sheet(edit tx, manager.caller, id)
}
