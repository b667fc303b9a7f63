// Changes take turns at the books: the areas, orders, receipts, certificates, sheets and payouts.
// Each statement sees what was committed before it, so a change takes its turn before it reads, and
// what it has checked is then still true when it commits. It may have to wait, but never has to
// start again, so a long one can't keep losing to short ones.
//
// A turn lasts until the commit, across all copies of the server. Turns are given in the order that
// they're asked for. Another program, such as psql or an earlier build that's still running, takes
// no turn, and only the database's own rules hold it back.
import sql
import server/db { Tx }
import ./access { Manager }

const books: Sql = "hashtext(current_schema() || ' books')"

// Waits until nobody else has a turn, and keeps them all waiting.
pub fn take_alone(edit tx: Tx, _: Manager) { tx.execute("select pg_advisory_xact_lock({books})") }

// This is for a payment or a receipt, which only waits for managers. Others may have a turn at the
// same time, so it also has to lock its collector or its bale.
pub fn take_shared(edit tx: Tx) { tx.execute("select pg_advisory_xact_lock_shared({books})") }
