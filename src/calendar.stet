// The family lives in many time zones, and all of its dates are Tonga's.
import time { Date }

// A date that someone sends. The range catches a slip in the year.
pub type Day = Date where 1900 <= it.year <= 2999, "must be in the years 1900 to 2999"

// Tonga is 13 hours ahead of UTC all year.
pub fn day_of(moment: Moment) -> Date { time.date(moment + 13h) }

pub fn today() -> Date { day_of(Clock.now()) }

expect "{day_of(time.parse("2027-03-01T10:59:59Z") else panic("it's a time"))}" == "2027-03-01"
expect "{day_of(time.parse("2027-03-01T11:00:00Z") else panic("it's a time"))}" == "2027-03-02"
