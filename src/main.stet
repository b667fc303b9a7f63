// A buyback network's service, which certifies recovered plastic for the sponsors who order it. Any
// number of copies can share the database. schema.sql shows the tables, and access.stet says who
// may reach which rows.

import cores
import keys
import settings
import system
import server/config
import server/db { Db }
import server/http
import ./access
import ./accounts
import ./areas
import ./balances
import ./bales
import ./bonuses
import ./certificates
import ./collectors
import ./database
import ./issuing
import ./orders
import ./payouts
import ./receipts
import ./restoring
import ./sheets
import ./slips
import ./turns

// No route, even a later one, can go around the functions whose claims say what may be certified
// and paid.
claim never uses access.writable_certificates except [
  issuing.issue,
  certificates.withdraw,
  restoring.restore,
]

claim never uses restoring.restore except [restoring.restore_certificate]
claim never uses issuing.issue except [issuing.issue_planned]
claim never uses issuing.issue_planned except [issuing.issue_certificates]
claim never uses access.writable_bonuses except [bonuses.award]
claim never uses bonuses.award except [issuing.issue]
claim never uses access.writable_payouts except [payouts.add_payout]
claim never uses access.writable_sheet_payouts except [sheets.save_payout]
claim never uses sheets.save_payout except [sheets.pay_entry]
claim never uses access.writable_sheets except [sheets.save_sheet, sheets.close_sheet]
claim never uses access.writable_sheet_entries except [sheets.save_sheet]
claim never uses sheets.save_sheet except [sheets.draw_sheet]

// Nothing else that a kiosk calls can read a collector's dealings at other kiosks.
claim never uses access.ledger_for_paying except [sheets.pay_entry]

// Whichever route writes certificates, sheets or payouts has taken its turn in that transaction.
claim before access.writable_certificates(_) inside db.change { turns.take_alone called }
claim before access.writable_sheets(_) inside db.change { turns.take_alone called }
claim before access.writable_payouts(_) inside db.change { turns.take_alone called }

claim before sheets.save_payout(_, _, _, payee, _) inside db.change {
  turns.take_shared called and collectors.lock(id: payee) called
}

fn add_routes(edit router: http.Router<Text>) {
  areas.add_routes(edit router)
  accounts.add_routes(edit router)
  collectors.add_routes(edit router)
  slips.add_routes(edit router)
  bales.add_routes(edit router)
  receipts.add_routes(edit router)
  orders.add_routes(edit router)
  issuing.add_routes(edit router)
  certificates.add_routes(edit router)
  restoring.add_routes(edit router)
  bonuses.add_routes(edit router)
  balances.add_routes(edit router)
  payouts.add_routes(edit router)
  sheets.add_routes(edit router)
  router.health("/healthz", () => true)
}

// HOSTS lists the names that the server answers to, and DATABASE_URL names the database.
fn main() {
  system.private_file_modes()  // so that this machine's other users can't read what it saves
  host = settings.host("HOST") else "127.0.0.1"
  port = settings.port("PORT") else 8080
  admin_token = Keys.get("ADMIN_TOKEN") else fail config.invalid("ADMIN_TOKEN", "it isn't set")
  if not keys.has_min_size(admin_token, 16) {
    fail config.invalid("ADMIN_TOKEN", "it's under 16 bytes, so it could be guessed")
  }

  http_config = http.Config { max_body: 65_536 }

  // Check the settings first, since a migration can't be undone.
  http_config.validate(host)

  // Only locks keep what a handler has checked true until it commits (see turns.stet). At the
  // serializable level, a long run or voiding would lose to kiosks' short writes every time.
  var opened = db.open_from_settings(db.all_read_committed())
  opened.migrate<database.Migrations>()

  // Up to four cores serve requests. They share what's created above, and the database's
  // connections. Each has its own copy of anything that's created inside this call.
  cores.each(config.core_count(port), _ => {
    with Db = opened {
      http.serve(
        host,
        port,
        http_config,
        request => access.sign_in(request, admin_token),
        http.json_errors,
        add_routes,
      )
    }
  })
}
