// Who is calling, and which rows they may reach. A statement takes each table from one of these
// functions.

import json { Json }
import keys
import sql { Row }
import server/auth
import server/http
import server/tables
import server/verbs

// In order of rank, since the library knows a role by its number.
pub type Role = hand | engineer | admin
pub Role is Json
pub Role is Row

// An engineer, or the admin.
pub type Engineer = verbs.HasRole<Text, 1>
expect Int(Role.engineer) == 1

const admin_id: Str = "1"

// The admin's token is a setting.
pub fn sign_in(request: http.SignInRequest, admin_token: keys.Key) -> auth.SignIn<Text> {
  proof = auth.verify_key("ADMIN_TOKEN", request.bearer(), admin_token) catch e {
    return auth.key_unavailable(e)
  }

  auth.by_proof_lookup(proof, _ => :found(copy admin_id, Int(Role.admin)))
}

pub type Wells {}
Wells is tables.Shared { name = "well" }

pub fn wells_for_engineer(_: Engineer) -> sql.Writable<Wells, sql.Everyone> { Wells.rows() }
