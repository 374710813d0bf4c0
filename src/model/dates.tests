// The model keeps a range of days as a list of every one.
import time { Date }

pub fn today() -> Date { time.date(Clock.now()) }

pub fn date_at(offset: Int) -> Date { today().plus_days(offset) else panic("it's in 2027") }

pub fn ends(days: [Date]) -> (Date, Date) { (days[0], days[days.size - 1]) }

// Days, counted from today. They're few, so that they often overlap, pass or are out of order.
pub type Offset = Int where -1 <= it <= 4
pub type ExtraDays = Int where 0 <= it <= 3
pub data Span { start: Offset, extra_days: ExtraDays }

pub fn Span.days(self) -> List<Date> { date_at(@start).through(date_at(@start + @extra_days)) }
