// The ledger, which decides what counts as earned, paid and held. balances.stet adds it up. It's a
// part of access.stet because it reads every party's rows, even when a kiosk is paying.
part of access

// One amount that counts in a collector's balance. It's earned if it's their share of a bonus in
// force, paid if it's a payout, and held if it's an open sheet's entry that has no payout.
pub data LedgerLine is Row {
  collector_id: Int,
  bale_id: Int?,
  sheet_id: Int?,
  earned: Int,
  paid: Int,
  held: Int,
}

// Each share is looked for among the few withdrawn certificates, and each entry's payout in an
// index. With an inner join or `not exists`, Postgres may instead try each collector with every
// certificate, or each entry with every payout, if it hasn't yet noticed that there are many.
fn whole_ledger() -> sql.Rows<LedgerLine> {
  """
    select bonus.collector_id, certificate.bale_id, null::bigint as sheet_id,
      bonus.kobo as earned, 0::bigint as paid, 0::bigint as held
    from {Bonuses.rows()} left join {Certificates.rows()} on certificate.number = bonus.certificate_number
    where exists (select 1 from {Certificates.rows()}
      where number = bonus.certificate_number and status <> 'in_force') is false
    union all
    select collector_id, null::bigint, sheet_id, 0::bigint, kobo, 0::bigint from {Payouts.rows()}
    union all
    select sheet_entry.collector_id, null::bigint, sheet.id, 0::bigint, 0::bigint, sheet_entry.kobo
    from {SheetEntries.rows()} join {Sheets.rows()} on sheet.id = sheet_entry.sheet_id
    where sheet.status = 'open' and (select payout.id from {Payouts.rows()}
      where payout.sheet_id = sheet_entry.sheet_id and payout.collector_id = sheet_entry.collector_id)
      is null
    """
}

pub fn ledger(_: Manager) -> sql.Rows<LedgerLine> { whole_ledger() }

// This has the collector's dealings at other kiosks. They may lower what this one pays, and it must
// learn nothing else of them.
pub fn ledger_for_paying(_: Kiosk, collector_id: Int) -> sql.Rows<LedgerLine> {
  whole_ledger().where("collector_id = {collector_id}")
}
