// Who is calling, and which rows they may reach. A statement takes each table from one of these
// functions, so a handler can't forget the caller's condition.

import keys
import sql
import server/auth
import server/http { Staff }
import server/row_ids
import server/tables

// ## Callers

pub const manager_rank = 1

pub type Manager = Staff<Text>

pub fn sign_in(request: http.SignInRequest, admin_token: keys.Key) -> auth.SignIn<Text> {
  proof = auth.verify_key("ADMIN_TOKEN", request.bearer(), admin_token) catch e {
    return auth.key_unavailable(e)
  }

  auth.by_proof(proof, manager_rank)
}

// ## Tables

pub type Writable<T> = sql.Writable<T, sql.Everyone>

pub type Areas {}
Areas is tables.Shared { name = "area" }

pub Areas is row_ids.Table {
  Key = Int
  fn column() -> row_ids.Column { Areas.whole().ids_in("id") }
}

pub fn managed_areas(_: Manager) -> Writable<Areas> { Areas.rows() }
