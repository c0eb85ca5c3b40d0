// A gift of credit, and the donor's terms for spending it.
import time { Date, YearMonth }
import ./days { Days }
import ./money { Cents }
import ./names { Pattern, ServiceId }

pub data Gift {
  amount: Cents,
  starts: Date,
  expires: Date,           // The last day on which it's good.
  purpose: List<Pattern>,  // It covers a service that matches any of these.
  spent: Cents = 0,        // What it has paid in closed months.
} where starts <= expires and spent <= amount

pub fn Gift.balance(self) -> Int { @amount - @spent }

// The donor's terms, for claims to use. They share no code with `may_pay`, so a slip there shows.
pub spec fn Gift.allows(self, service: ServiceId, month: YearMonth, run: Days) -> Bool {
  opaque

  @is_meant_for(service) and every day in run.first..=run.last { @is_good_on(month, day) }
}

pub spec fn Gift.is_good_on(self, month: YearMonth, day: Int) -> Bool {
  1 <= day <= days.length(month)
    and @starts <= Date { year: month.year, month: month.month, day } <= @expires
}

// One pattern has to allow both the project and the name.
pub spec fn Gift.is_meant_for(self, service: ServiceId) -> Bool {
  any pattern in @purpose {
    (if pattern.project is some(project) { project == service.project })
      and (if pattern.name is some(name) { name == service.name })
  }
}

pub spec fn Gift.allows_as(self, other: Gift) -> Bool {
  every service: ServiceId {
    every month: YearMonth {
      every run: Days {
        @allows(service, month, run) == other.allows(service, month, run)
      }
    }
  }
}

pub spec fn are_same_terms(one: Gift?, other: Gift?) -> Bool {
  match (one, other) {
    (some(a), some(b)) => a.amount == b.amount
      and a.starts == b.starts
      and a.expires == b.expires
      and identical(a.purpose, b.purpose)
    (none, none) => true
    else => false
  }
}

// The gift has spent this much more, and its terms are the same.
pub spec fn has_spent(was: Gift?, now: Gift?, amount: Int) -> Bool {
  are_same_terms(was, now) and (now?.spent else 0) == (was?.spent else 0) + amount
}

pub proof fn only_terms_matter(was: Gift, now: Gift) {
  require was.starts == now.starts and was.expires == now.expires and was.purpose == now.purpose
  claim now.allows_as(was)
}

pub fn Gift.may_pay(self, service: ServiceId, month: YearMonth, run: Days) -> Bool {
  claim result == @allows(service, month, run)

  // Whichever of those days the service ran on, the gift was good that day.
  claim every day: Date {
    if result and day.year_month() == month and run.has(day.day) { @starts <= day <= @expires }
  }

  @is_good_for(month, run) and @covers(service)
}

pub fn Gift.is_good_for(self, month: YearMonth, run: Days) -> Bool {
  claim result == every day in run.first..=run.last { @is_good_on(month, day) }

  @days_in(month) is some(good) and good.includes(run)
}

// The days of this month that are within its dates, if any are.
pub fn Gift.days_in(self, month: YearMonth) -> Days? {
  claim every day: Int {
    (result is some(good) and good.has(day)) == @is_good_on(month, day)
  }

  (first, last) = (max(@starts, month.first_day()), min(@expires, month.last_day()))
  if first <= last { Days { first: first.day, last: last.day } } else { none }
}

pub fn Gift.covers(self, service: ServiceId) -> Bool {
  claim result == @is_meant_for(service)

  // A gift never pays for a project, or for a kind of service, that its donor left out.
  claim if @purpose.all(pattern => pattern.project is some(other) and other != service.project) {
    not result
  }

  claim if @purpose.all(pattern => pattern.name is some(other) and other != service.name) {
    not result
  }

  @purpose.any(pattern => pattern.matches(service))
}

// Whether it's yet to expire as the month begins.
pub fn Gift.lasts_into(self, month: YearMonth) -> Bool { month <= @expires.year_month() }
