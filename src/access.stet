// Who is calling, and which rows they may reach. A statement takes each table from one of these
// functions, and the library adds the owner's condition, so a handler can't forget it.

import error
import json
import keys
import sql { Row }
import time { Date }
import server/auth { Owner }
import server/db { Tx }
import server/http { MaybeStaff, SignedIn, Staff }
import server/owned
import server/row
import server/tables
import server/verbs
import ./failures { Failure }
import ./replies

// ## Locks

data LockedRow is Row { id: Int }

// Keeps others from changing or removing the row until the commit. Returns whether `rows` has it.
pub fn lock_row<T: sql.Named, W: sql.Ownership>(
  edit tx: Tx,
  rows: sql.Writable<T, W>,
  id: Int,
) -> Bool {
  tx.find_for_update<LockedRow>(rows, id) is not none
}

// ## Callers

// In order of rank, since the library knows a role by its number.
pub type Role = shipper | staff

// Staff have no row. Shippers' ids start at 1, so this is none of theirs.
const staff_id: Str = "0"

data ShipperId is Row { id: Int }

// The staff's token is a setting. A shipper's is stored, as its hash.
pub fn sign_in(request: http.SignInRequest, admin_token: keys.Key) -> auth.SignIn<Text> {
  proof = auth.verify_key("ADMIN_TOKEN", request.bearer(), admin_token) catch e {
    return auth.key_unavailable(e)
  }

  if proof is not none {
    return auth.by_proof_lookup(proof, _ => :found(copy staff_id, Int(Role.staff)))
  }

  auth.by_hash(request.bearer(), hash => {
    owner = Shippers.whole().find_by_token<ShipperId>("token_hash", hash) else return :unknown
    :found("{owner.id}", Int(Role.shipper))
  })
}

// A caller who has an account, and so an address for mail. Staff don't.
pub check Shipper { pub owner: Owner }

pub Shipper is verbs.Caller<Text> {
  checks = ["shipper"]

  fn admit(take by: SignedIn<Text>, _given: (), edit _tx: verbs.NoDatabase) -> Shipper {
    if by.role != Int(Role.shipper) { fail error.forbidden() }
    Shipper { owner: by.owner() }
  }
}

// ## Shippers

pub type Shippers {}

Shippers is tables.OfMember {
  name = "shipper"
  member_column = "id"
}

pub fn shippers_for_staff(staff: Staff<Text>) -> sql.Writable<Shippers, sql.Everyone> {
  Shippers.whole().for_staff(staff)
}

pub fn own_account(owner: Owner) -> sql.Writable<Shippers> { Shippers.writable(owner) }

// Changes to one shipper's hires take turns. Returns whether the caller can reach such a shipper.
pub fn lock_shipper(caller: MaybeStaff<Text>, edit tx: Tx, id: Int) -> Bool {
  match caller.staff {
    some(staff) => lock_row(edit tx, shippers_for_staff(staff), id)
    none => lock_row(edit tx, own_account(caller.caller.owner()), id)
  }
}

// ## Searches

pub type Searches {}

Searches is tables.OfMember {
  name = "search"
  member_column = "shipper_id"
}

pub fn own_searches(owner: Owner) -> sql.Writable<Searches> { Searches.writable(owner) }

pub data MailFailure is Row { shipper_id: Int, mail_failure: json.AsText<Failure> }

// These two columns are all that staff can reach of anyone's searches.
pub fn mail_failures_for_staff(staff: Staff<Text>) -> sql.Rows<MailFailure> {
  """
    select shipper_id, mail_failure from {Searches.whole().for_staff(staff)}
    where mail_failure is not null
    """
}

// Everyone's, with no caller. package.stet lets only nightly.stet call this.
pub fn searches_for_job() -> owned.Due<Searches, auth.MemberMarker> {
  Searches.whole().due_when("true")
}

// ## Mail

pub type Mails {}

Mails is tables.OfParent {
  name = "mail"
  Parent = Searches
  parent_column = "search_id"
}

pub type MailedWagons {}

MailedWagons is tables.OfParent {
  name = "mailed_wagon"
  Parent = Searches
  parent_column = "search_id"
}

pub fn own_mails(owner: Owner, search_id: Int) -> sql.Writable<Mails> {
  Mails.under(Searches.as_parents(owner)).writable().under_parent(search_id)
}

pub fn own_mailed_wagons(owner: Owner, search_id: Int) -> sql.Writable<MailedWagons> {
  MailedWagons.under(Searches.as_parents(owner)).writable().under_parent(search_id)
}

// ## Hires
// Staff reach them all, and a shipper only their own.

pub type Hires {}

Hires is tables.Shared {
  name = "hire"
  fixed = ["shipper_id", "first_day"]
}

pub type HiredWagons {}
HiredWagons is tables.Shared { name = "hired_wagon" }

fn shipper_id(caller: MaybeStaff<Text>) -> Int {
  caller.caller.id.to_int() else panic("`sign_in` gives a shipper their row's id")
}

pub fn hires_for_staff(_: Staff<Text>) -> sql.Writable<Hires, sql.Everyone> { Hires.rows() }

pub fn hires(caller: MaybeStaff<Text>) -> sql.Writable<Hires, sql.Everyone> {
  if caller.staff is some(staff) { return hires_for_staff(staff) }
  Hires.rows().restrict_to("shipper_id = {shipper_id(caller)}")
}

pub fn hired_wagons(caller: MaybeStaff<Text>) -> sql.Writable<HiredWagons, sql.Everyone> {
  if caller.staff is not none { return HiredWagons.rows() }
  HiredWagons.rows()
    .restrict_to("exists (select 1 from {hires(caller)} where hire.id = hired_wagon.hire_id)")
}

pub data TakenDays is Row { wagon_number: Text, first_day: Date, last_day: Date }

// Anyone who's signed in may know when a wagon is taken, but not by whom, nor by which hire.
pub fn taken_days() -> sql.Rows<TakenDays> {
  "select wagon_number, first_day, last_day from {HiredWagons.rows()}"
}

// Whose a new hire is. Staff name a shipper or nobody, and a shipper hires for themselves.
pub fn hirer(caller: MaybeStaff<Text>, named: Int?) -> Int? {
  if caller.staff is not none { return named }
  if named is not none { fail replies.bad_field("shipper", "is only for staff") }
  shipper_id(caller)
}

pub fn may_cancel(caller: MaybeStaff<Text>, first_day: Date, today: Date) -> Bool {
  caller.staff is not none or today < first_day
}

// ## The fleet
// Everyone who's signed in may read it, and only staff may change it.

pub type Wagons {}
Wagons is tables.Shared { name = "wagon" }

pub type FreedNumbers {}
FreedNumbers is tables.Shared { name = "freed_number" }

pub type LineClasses {}
LineClasses is tables.Shared { name = "line_class" }

data FleetLock is Row { id: Int }
FleetLock is tables.Shared { name = "fleet_lock" }

pub fn wagons() -> sql.Rows<Wagons> { Wagons.rows().read_only() }

pub fn line_classes() -> sql.Rows<LineClasses> { LineClasses.rows().read_only() }

// Keeps the wagons from being removed or renumbered until the commit, and returns whether they all
// exist. Any stronger lock would wait for a change to a line class, which rewrites every wagon.
pub fn keep_wagons(edit tx: Tx, numbers: [Text]) -> Bool {
  kept =
    tx.all<Text>("select number from {Wagons.rows()} where number = any({numbers}) for key share")
  kept.size == numbers.size
}

// The same for a hire's wagons. It goes by their ids, since their numbers may change as it waits.
pub fn keep_wagons_of(caller: MaybeStaff<Text>, edit tx: Tx, hire_id: Int) {
  _ = tx.all<Text>("""
    select number from {Wagons.rows()} where id = any(array(
      select hired_wagon.wagon_id from {hired_wagons(caller)} where hired_wagon.hire_id = {hire_id}))
    for key share
    """)
}

pub check LockedFleet {
  pub wagons: sql.Writable<Wagons, sql.Everyone>,
  pub freed_numbers: sql.Rows<FreedNumbers>,
  pub line_classes: sql.Writable<LineClasses, sql.Everyone>,
  pub hired_wagons: sql.Writable<HiredWagons, sql.Everyone>,
}

// Changes to the fleet take turns. Otherwise a wagon that was saved while a class changed could
// keep a payload from the old limits.
pub fn lock_fleet(_: Staff<Text>, edit tx: Tx) -> LockedFleet {
  from constants

  _ = row.required(tx.find_for_update<FleetLock>(FleetLock.rows(), 1))
  LockedFleet {
    wagons: Wagons.rows(),
    freed_numbers: FreedNumbers.rows().read_only(),
    line_classes: LineClasses.rows(),
    hired_wagons: HiredWagons.rows(),
  }
}
