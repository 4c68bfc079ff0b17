// The range of days that a request names as `from` and `through`.
import error
import time { Date }
import server/http
import ./rules/travel

// Both ends are included, and are days in Kenya.
pub type Days { pub readonly from: Date, pub readonly through: Date } where from <= through

// What a caller is told when `Days.between` returns none.
pub const reversed = "from can't be after through"

pub fn Days.between(from: Date, through: Date) -> Days? {
  if from <= through { Days { from, through } } else { none }
}

pub fn Days.include(self, at: Moment) -> Bool { @from <= travel.local_day(at) <= @through }

// ## In a query string

// A query can't be read straight into Days, since the library would put "it" before the message.
// These have private fields instead, so a handler can only use one through `checked`.
pub type DaysQuery { from: Date, through: Date }
pub DaysQuery is http.Query

pub fn DaysQuery.checked(self) -> Days {
  Days.between(@from, @through) else fail error.bad_request(reversed)
}

// A list's days, of which either end may be left out.
pub type DaysFilter { from: Date?, through: Date? }
pub DaysFilter is http.Query

const first_date = Date { year: 0, month: 1, day: 1 }
const last_date = Date { year: 9999, month: 12, day: 31 }

pub fn DaysFilter.checked(self) -> Days {
  DaysQuery { from: @from else first_date, through: @through else last_date }.checked()
}
