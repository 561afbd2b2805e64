// Who is calling, and which rows they may reach. A statement takes each table from one of these
// functions.

import keys
import sql
import server/auth
import server/http { Staff }
import server/tables

// ## Callers

// In order of rank, since the library knows a role by its number.
pub type Role = handheld | manager

pub type Manager = Staff<Text>

// This isn't a Code, so no device can have it as its id.
const manager_id: Str = "Manager"

pub fn sign_in(request: http.SignInRequest, manager_token: keys.Key) -> auth.SignIn<Text> {
  proof = auth.verify_key("MANAGER_TOKEN", request.bearer(), manager_token) catch e {
    return auth.key_unavailable(e)
  }

  auth.by_proof_lookup(proof, _ => :found(copy manager_id, Int(Role.manager)))
}

// ## Tables

pub type Places {}
Places is tables.Shared { name = "place" }

pub fn places(_: Manager) -> sql.Writable<Places, sql.Everyone> { Places.rows() }
