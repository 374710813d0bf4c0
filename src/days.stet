// The days of a hire or a search. They're in UTC, and both ends count.
import json { Json }
import sql { Row }
import time { Date }
import server/db { Tx }
import server/row
import ./replies { bad_field }

pub data Days { from: Date, to: Date }
pub Days is Json

pub Days is Row {
  from as "first_day"
  to as "last_day"
}

const max_days_ahead = 3_650

// By the database's clock, so that all servers agree. Midnight may pass while a transaction waits,
// so ask once it has its locks.
pub fn today(edit tx: Tx) -> Date {
  time.date(row.required(tx.one<Moment>("select clock_timestamp()")))
}

// Whether a hire's last day may be set to this one.
pub fn Days.may_end(self, today: Date) -> Bool {
  @from <= @to and 0 <= time.days_between(today, @to) <= max_days_ahead
}

// ## A search's days

// Fails with 400 unless there are neither, or both in order.
pub fn of_search(free_from: Date?, free_to: Date?) -> Days? {
  claim succeeds == match (free_from, free_to) {
    (some(first), some(last)) => first <= last
    (none, none) => true
    else => false
  }

  claim if succeeds { result?.from == free_from and result?.to == free_to }

  if free_from is none and free_to is none { return none }
  from = free_from else fail bad_field("free_from", "is needed with `free_to`")
  to = free_to else fail bad_field("free_to", "is needed with `free_from`")
  if to < from { fail bad_field("free_to", "can't be before `free_from`") }
  Days { from, to }
}

// The days on which a search's wagons have to be free.
pub type Need = no_days | free_on(Days) | all_passed

spec fn Days.has(self, day: Date) -> Bool { @from <= day and day <= @to }

pub fn Days.need_on(self, today: Date) -> Need {
  // Each of these days counts from today on, and no other does.
  claim result is not :no_days
  claim every day: Date {
    (result is :free_on(left) and left.has(day)) == (@has(day) and today <= day)
  }

  // The days that are left are never empty, since every wagon is free on no days.
  claim if @from <= @to and result is :free_on(left) { left.from <= left.to }

  if @to < today { :all_passed } else { :free_on(Days { from: max(@from, today), to: @to }) }
}

pub fn need_today(edit tx: Tx, asked: Days?) -> Need {
  if asked is some(days) { days.need_on(today(edit tx)) } else { :no_days }
}
