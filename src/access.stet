// Who is calling, and which rows they may reach. A statement takes each table from one of these
// functions, and the library adds the owner's condition, so a handler can't forget it.

import keys
import sql
import server/auth
import server/http { Staff }
import server/tables

// ## Callers

// In order of rank, since the library knows a role by its number.
pub type Role = shipper | staff

// Staff have no row. Shippers' ids start at 1, so this is none of theirs.
const staff_id: Str = "0"

// The staff's token is a setting.
pub fn sign_in(request: http.SignInRequest, admin_token: keys.Key) -> auth.SignIn<Text> {
  proof = auth.verify_key("ADMIN_TOKEN", request.bearer(), admin_token) catch e {
    return auth.key_unavailable(e)
  }

  auth.by_proof_lookup(proof, _ => :found(copy staff_id, Int(Role.staff)))
}

// ## Shippers

pub type Shippers {}

Shippers is tables.OfMember {
  name = "shipper"
  member_column = "id"
}

pub fn shippers_for_staff(staff: Staff<Text>) -> sql.Writable<Shippers, sql.Everyone> {
  Shippers.whole().for_staff(staff)
}
