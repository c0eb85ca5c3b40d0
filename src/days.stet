// Runs of days within a month, and how much of the month's usage falls on them.
import time { Day, YearMonth }
import ./money { Cents }

// Both ends are included.
pub data Days { first: Day, last: Day } where first <= last

pub fn Days.all_of(month: YearMonth) -> Days { Days { first: 1, last: length(month) } }

pub fn Days.includes(self, other: Days) -> Bool { @first <= other.first and other.last <= @last }

pub spec fn Days.has(self, day: Int) -> Bool { @first <= day <= @last }

pub fn length(month: YearMonth) -> Day { time.days_in_month(month.year, month.month) }

// ## The even spread

// How much of a month's usage falls on days 1 through `day`.
pub spec fn used_through(usage: Int, month: YearMonth, day: Int) -> Int {
  usage * day / length(month)
}

pub spec fn used_during(usage: Int, month: YearMonth, first: Int, last: Int) -> Int {
  used_through(usage, month, last) - used_through(usage, month, first - 1)
}

pub proof fn usage_grows(usage: Int, month: YearMonth, day: Int, later: Int) {
  require usage >= 0 and 0 <= day <= later
  claim used_through(usage, month, day) <= used_through(usage, month, later)
}

pub fn Days.share_of(self, usage: Cents, month: YearMonth) -> Cents {
  require @last <= length(month)
  claim result == used_during(usage, month, @first, @last)

  // Rounding loses no cent of a month, and puts no run of days a cent from its exact share.
  claim if self == Days.all_of(month) { result == usage }
  claim (result * length(month) - usage * (@last - @first + 1)).abs() < length(month)

  usage * @last / length(month) - usage * (@first - 1) / length(month)
}
