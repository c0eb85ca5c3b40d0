// A gift of credit, and the donor's terms for spending it.
import time { Date, YearMonth }
import ./money { Cents }
import ./names { Pattern, ServiceId }

pub data Gift {
  amount: Cents,
  starts: Date,
  expires: Date,           // The last day on which it's good.
  purpose: List<Pattern>,  // It covers a service that matches any of these.
  spent: Cents = 0,        // What it has paid in closed months.
} where starts <= expires and spent <= amount

// What one service costs in one month.
pub data Charge { service: ServiceId, month: YearMonth, amount: Cents }

pub fn Gift.balance(self) -> Int { @amount - @spent }

// The donor's terms, for claims to use. They share no code with `may_pay`, so a slip there shows.
pub spec fn Gift.allows(self, service: ServiceId, month: YearMonth) -> Bool {
  opaque

  @is_good_throughout(month) and @is_meant_for(service)
}

pub spec fn Gift.is_good_throughout(self, month: YearMonth) -> Bool {
  claim if result { month.last_day() <= @expires }

  every day: Date {
    if day.year == month.year and day.month == month.month { @starts <= day <= @expires }
  }
}

// One pattern has to allow both the project and the name.
pub spec fn Gift.is_meant_for(self, service: ServiceId) -> Bool {
  any pattern in @purpose {
    (if pattern.project is some(project) { project == service.project })
      and (if pattern.name is some(name) { name == service.name })
  }
}

pub spec fn Gift.allows_as(self, other: Gift) -> Bool {
  every service: ServiceId {
    every month: YearMonth { @allows(service, month) == other.allows(service, month) }
  }
}

pub proof fn only_terms_matter(was: Gift, now: Gift) {
  require was.starts == now.starts and was.expires == now.expires and was.purpose == now.purpose
  claim now.allows_as(was)
}

pub fn Gift.may_pay(self, service: ServiceId, month: YearMonth) -> Bool {
  claim result == @allows(service, month)

  // Whichever day of the month the service ran on, the gift was good that day.
  claim every day: Date {
    if result and day.year == month.year and day.month == month.month { @starts <= day <= @expires }
  }

  // A gift never pays for a project, or for a kind of service, that its donor left out.
  claim if @purpose.all(pattern => pattern.project is some(other) and other != service.project) {
    not result
  }

  claim if @purpose.all(pattern => pattern.name is some(other) and other != service.name) {
    not result
  }

  @starts <= month.first_day()
    and @lasts_through(month)
    and @purpose.any(pattern => pattern.matches(service))
}

pub fn Gift.lasts_through(self, month: YearMonth) -> Bool { month.last_day() <= @expires }

// Whether it's yet to expire as the month begins.
pub fn Gift.lasts_into(self, month: YearMonth) -> Bool { month <= @expires.year_month() }
