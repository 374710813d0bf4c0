// The days of a hire or a search. They're in UTC, and both ends count.
import json { Json }
import sql { Row }
import time { Date }
import server/db { Tx }
import server/row

pub data Days { from: Date, to: Date }
pub Days is Json

pub Days is Row {
  from as "first_day"
  to as "last_day"
}

const max_days_ahead = 3_650

// By the database's clock, so that all servers agree. Midnight may pass while a transaction waits,
// so ask once it has its locks.
pub fn today(edit tx: Tx) -> Date {
  time.date(row.required(tx.one<Moment>("select clock_timestamp()")))
}

// Whether a hire's last day may be set to this one.
pub fn Days.may_end(self, today: Date) -> Bool {
  @from <= @to and 0 <= time.days_between(today, @to) <= max_days_ahead
}
