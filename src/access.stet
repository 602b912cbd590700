// Who is calling, and which rows they may reach. A statement can only name a table through one of
// these functions.

import keys
import sql
import server/auth
import server/http { Staff }
import server/tables

// ## Callers

// In order of rank, since the library knows a role by its number.
pub type Role = advertiser | route_worker | warehouse | manager

pub type Manager = Staff<Text>

const admin_id: Str = "1"

pub fn sign_in(request: http.SignInRequest, admin_token: keys.Key) -> auth.SignIn<Text> {
  proof = auth.verify_key("ADMIN_TOKEN", request.bearer(), admin_token) catch e {
    return auth.key_unavailable(e)
  }

  auth.by_proof_lookup(proof, _ => :found(copy admin_id, Int(Role.manager)))
}

// ## Tables

pub type Clients {}
Clients is tables.Shared { name = "client" }

// ## What each role may change

pub fn managed_clients(_: Manager) -> sql.Writable<Clients, sql.Everyone> { Clients.rows() }
