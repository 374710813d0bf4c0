// Who is calling, and which rows they may reach. A statement takes each table from one of these
// functions, and the library adds the owner's condition, so a handler can't forget it.

import error
import json
import keys
import sql { Row }
import server/auth { Owner }
import server/db { Tx }
import server/http { SignedIn, Staff }
import server/owned
import server/row
import server/tables
import server/verbs
import ./failures { Failure }

// ## Callers

// In order of rank, since the library knows a role by its number.
pub type Role = shipper | staff

// Staff have no row. Shippers' ids start at 1, so this is none of theirs.
const staff_id: Str = "0"

data TokenOwner is Row { id: Int }

// The staff's token is a setting. A shipper's is stored, as its hash.
pub fn sign_in(request: http.SignInRequest, admin_token: keys.Key) -> auth.SignIn<Text> {
  proof = auth.verify_key("ADMIN_TOKEN", request.bearer(), admin_token) catch e {
    return auth.key_unavailable(e)
  }

  if proof is not none {
    return auth.by_proof_lookup(proof, _ => :found(copy staff_id, Int(Role.staff)))
  }

  auth.by_hash(request.bearer(), hash => {
    owner = Shippers.whole().find_by_token<TokenOwner>("token_hash", hash) else return :unknown
    :found("{owner.id}", Int(Role.shipper))
  })
}

// A caller who has an account, and so an address for mail. Staff don't.
pub check Shipper { pub owner: Owner }

pub Shipper is verbs.Caller<Text> {
  checks = ["shipper"]

  fn admit(take by: SignedIn<Text>, _given: (), edit _tx: verbs.NoDatabase) -> Shipper {
    if by.role != Int(Role.shipper) { fail error.forbidden() }
    Shipper { owner: by.owner() }
  }
}

// ## Shippers

pub type Shippers {}

Shippers is tables.OfMember {
  name = "shipper"
  member_column = "id"
}

pub fn shippers_for_staff(staff: Staff<Text>) -> sql.Writable<Shippers, sql.Everyone> {
  Shippers.whole().for_staff(staff)
}

pub fn own_account(owner: Owner) -> sql.Writable<Shippers> { Shippers.writable(owner) }

// ## Searches

pub type Searches {}

Searches is tables.OfMember {
  name = "search"
  member_column = "shipper_id"
}

pub fn own_searches(owner: Owner) -> sql.Writable<Searches> { Searches.writable(owner) }

pub data MailFailure is Row { shipper_id: Int, mail_failure: json.AsText<Failure> }

// These two columns are all that staff can reach of anyone's searches.
pub fn mail_failures_for_staff(staff: Staff<Text>) -> sql.Rows<MailFailure> {
  """
    select shipper_id, mail_failure from {Searches.whole().for_staff(staff)}
    where mail_failure is not null
    """
}

// Everyone's, with no caller. package.stet lets only nightly.stet call this.
pub fn searches_for_job() -> owned.Due<Searches, auth.MemberMarker> {
  Searches.whole().due_when("true")
}

// ## Mail

pub type Mails {}

Mails is tables.OfParent {
  name = "mail"
  Parent = Searches
  parent_column = "search_id"
}

pub type MailedWagons {}

MailedWagons is tables.OfParent {
  name = "mailed_wagon"
  Parent = Searches
  parent_column = "search_id"
}

pub fn own_mails(owner: Owner, search_id: Int) -> sql.Writable<Mails> {
  Mails.under(Searches.as_parents(owner)).writable().under_parent(search_id)
}

pub fn own_mailed_wagons(owner: Owner, search_id: Int) -> sql.Writable<MailedWagons> {
  MailedWagons.under(Searches.as_parents(owner)).writable().under_parent(search_id)
}

// ## The fleet
// Everyone who's signed in may read it, and only staff may change it.

pub type Wagons {}
Wagons is tables.Shared { name = "wagon" }

pub type LineClasses {}
LineClasses is tables.Shared { name = "line_class" }

data FleetLock is Row { id: Int }
FleetLock is tables.Shared { name = "fleet_lock" }

pub fn wagons() -> sql.Rows<Wagons> { Wagons.rows().read_only() }

pub fn line_classes() -> sql.Rows<LineClasses> { LineClasses.rows().read_only() }

pub check LockedFleet {
  pub wagons: sql.Writable<Wagons, sql.Everyone>,
  pub line_classes: sql.Writable<LineClasses, sql.Everyone>,
}

// Changes to the fleet take turns. Otherwise a wagon that was saved while a class changed could
// keep a payload from the old limits.
pub fn lock_fleet(_: Staff<Text>, edit tx: Tx) -> LockedFleet {
  from constants

  _ = row.required(tx.find_for_update<FleetLock>(FleetLock.rows(), 1))
  LockedFleet { wagons: Wagons.rows(), line_classes: LineClasses.rows() }
}
