// Shippers hire wagons by the day. Staff may hire for a shipper, or for nobody to hold wagons back.
// A change locks its shipper, then its hire and then its wagons, and only then asks what day it is.
import error
import json { Json }
import sql { Row }
import time { Date }
import server/db { Page, Tx }
import server/http { Created, MaybeStaff }
import server/owned
import server/row
import server/verbs { Verbs }
import ./access { Hires }
import ./days { Days }
import ./fleet { Number }
import ./pages
import ./replies { Added, bad_field }
import ./taken

pub fn add_routes(edit router: http.Router<Text>) {
  router.query("GET /hires", list_hires)
  router.change("POST /hires", add_hire)
  router.query("GET /hires/:id", show_hire)
  router.change("PUT /hires/:id", change_hire)
  router.change("DELETE /hires/:id", cancel_hire)
}

const max_hires_each = 200

type Numbers = List<Number>
  where 1 <= it.size <= 100 and Set.of(it).size == it.size, "must be 1 to 100 different numbers"

data NewHire is Json { shipper: Int?, wagons: Numbers, from: Date, to: Date }
data Hire is Json { id: Int, shipper: Int?, wagons: List<Text>, from: Date, to: Date }

Hire is Row {
  shipper as "shipper_id"
  from as "first_day"
  to as "last_day"
}

fn with_wagons(caller: MaybeStaff<Text>) -> sql.Rows<Hire> {
  """
    select hire.id, hire.shipper_id, hire.first_day, hire.last_day,
      array(
        select hired_wagon.wagon_number from {access.hired_wagons(caller)}
        where hired_wagon.hire_id = hire.id order by hired_wagon.wagon_number
      ) as wagons
    from {access.hires(caller)}
    """
}

fn list_hires(
  caller: MaybeStaff<Text>,
  edit tx: Tx,
  request: http.Request,
  paging: owned.Wanted<100>,
) -> Page<Hire> {
  tx.page<Hire>(with_wagons(caller), "id", pages.wanted(request, paging))
}

// Someone else's hire gets 404, as if it didn't exist.
fn show_hire(caller: MaybeStaff<Text>, edit tx: Tx, id: Int) -> Hire {
  error.found(tx.find<Hire>(with_wagons(caller), id))
}

spec fn may_last(from: Date, to: Date, today: Date) -> Bool {
  from <= to and today.day_number() <= to.day_number() <= today.day_number() + 3_650
}

fn add_hire(caller: MaybeStaff<Text>, edit tx: Tx, new: NewHire) -> Created<Added> {
  // A hire is only granted with all the wagons and days that were asked for, and within the limits.
  claim if succeeds {
    any taken.reserve(_, _, _, numbers, reserved) returned _ {
      numbers == new.wagons and reserved == Days { from: new.from, to: new.to }
    }
  }

  claim if succeeds {
    any days.today(_) returned now { now <= new.from and may_last(new.from, new.to, now) }
  }

  shipper = access.hirer(caller, new.shipper)
  if shipper is some(id) and not access.lock_shipper(caller, edit tx, id) {
    fail bad_field("shipper", "must be a shipper's id")
  }

  if not access.keep_wagons(edit tx, new.wagons) { fail bad_field("wagons", "must all exist") }
  today = days.today(edit tx)
  wanted = Days { from: new.from, to: new.to }
  if wanted.from < today { fail bad_field("from", "can't be before today") }
  if not wanted.may_end(today) { fail bad_last_day() }

  hires = access.hires(caller)
  if shipper is some(id)
      and count_not_ended(edit tx, hires.read_only(), id, today) >= max_hires_each {
    fail error.conflict(code: "too_many_hires")
  }

  added = row.required(tx.execute_one<Added>("""
    insert into {hires} (shipper_id, first_day, last_day)
    values ({shipper}, {wanted.from}, {wanted.to}) returning *
    """))
  taken.reserve(edit tx, caller, added.id, new.wagons, wanted)
  Created(added)
}

data NewEnd is Json { to: Date }

fn change_hire(caller: MaybeStaff<Text>, edit tx: Tx, id: Int, new: NewEnd) {
  // A hire that has ended stays as it was. Any other keeps its wagons and its first day.
  claim if succeeds {
    any lock_hire(_, _, _) returned held {
      (any days.today(_) returned now { now <= held.to and may_last(held.from, new.to, now) })
        and any taken.reserve(_, _, hire_id, numbers, reserved) returned _ {
          hire_id == id
            and numbers == held.wagons
            and reserved == Days { from: held.from, to: new.to }
        }
    }
  }

  hire = lock_hire(caller, edit tx, id)
  today = days.today(edit tx)
  wanted = Days { from: hire.from, to: new.to }
  if not wanted.may_end(today) { fail bad_last_day() }
  if hire.to < today { fail error.conflict(code: "hire_ended") }

  // Nobody else can have the wagons in between, since their insert would wait for this commit.
  taken.release(edit tx, caller, id)
  tx.must_change("update {access.hires(caller)} set last_day = {wanted.to} where id = {id}")
  taken.reserve(edit tx, caller, id, hire.wagons, wanted)
}

fn cancel_hire(caller: MaybeStaff<Text>, edit tx: Tx, id: Int) {
  claim if succeeds and caller.staff is none {
    any lock_hire(_, _, _) returned held {
      any days.today(_) returned now { now < held.from }
    }
  }

  hire = lock_hire(caller, edit tx, id)
  if not access.may_cancel(caller, hire.from, days.today(edit tx)) {
    fail error.conflict(code: "hire_started")
  }

  tx.must_change("delete from {access.hires(caller)} where id = {id}")
}

// Its shipper is locked too. A hire that's extended just before midnight could otherwise be taken
// for ended by a request just after it. Its wagons are locked before their numbers are read.
fn lock_hire(caller: MaybeStaff<Text>, edit tx: Tx, id: Int) -> Hire {
  if show_hire(caller, edit tx, id).shipper is some(shipper) {
    _ = access.lock_shipper(caller, edit tx, shipper)
  }

  if not access.lock_row(edit tx, access.hires(caller), id) { fail error.not_found() }
  access.keep_wagons_of(caller, edit tx, id)
  show_hire(caller, edit tx, id)
}

fn bad_last_day() -> error.Error {
  bad_field("to", "must be from today to 3,650 days ahead, and not before `from`")
}

// Lock the shipper first, to keep this true until the commit.
pub fn count_not_ended(edit tx: Tx, hires: sql.Rows<Hires>, shipper: Int, today: Date) -> Int {
  row.required(
    tx.one<Int>("select count(*) from {hires} where shipper_id = {shipper} and last_day >= {today}")
  )
}
