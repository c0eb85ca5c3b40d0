// What a plan has to be. forecast.stet is proved to keep these rules, and none of this runs.
import time { YearMonth }
import ./days { used_during }
import ./names { Name, ServiceId }
import ./outlooks { Outlook }
import ./plans { Plan }
import ./statements { Line, Statement }

// It has a fair statement for each month from the open one through `last`, and loses no credit.
pub spec fn is_plan_for(outlook: Outlook, last: YearMonth, plan: Plan) -> Bool {
  (every month: YearMonth {
    plan.statements.has(month) == (outlook.open_month <= month <= last)
  })
    and (every month, statement in plan.statements { is_billed_by(outlook, month, statement) })
    and (every month, statement in plan.statements {
      every line in statement.lines { keeps_terms(outlook, month, line) }
    })
    and accounts_for_gifts(outlook, plan)
}

// Each cent of each gift is already spent, or on one of the statements, or wasted.
pub spec fn accounts_for_gifts(outlook: Outlook, plan: Plan) -> Bool {
  (every name: Name { plan.wasted.has(name) == outlook.gifts.has(name) })
    and (every name, gift in outlook.gifts {
      plan.wasted.get(name) is some(wasted)
        and wasted >= 0
        and gift.spent + plan.paid_by(name) + wasted == gift.amount
    })
}

// Each service that uses anything in this month is billed once, for just that.
pub spec fn is_billed_by(outlook: Outlook, month: YearMonth, statement: Statement) -> Bool {
  statement.lines.all_distinct(line => line.service)
    and (every line in statement.lines { 0 < line.usage == outlook.usage_of(line.service, month) })
    and (every service: ServiceId {
      if outlook.usage_of(service, month) > 0 {
        any line in statement.lines { line.service == service }
      }
    })
}

// A line is its service's invoice, if there's one, and otherwise no day is overpaid. Each credit
// has its gift's days, on which the terms allow it.
pub spec fn keeps_terms(outlook: Outlook, month: YearMonth, line: Line) -> Bool {
  line.paid() <= line.usage
    and (match outlook.invoice_for(line.service, month) {
      some(invoice) => invoice.is_shown_by(line)
      none => not line.is_invoiced and line.fits_days(month)
    })
    and line.names_gifts_once()
    and every credit in line.credits {
      credit.amount > 0
        and outlook.gifts.get(credit.gift) is some(gift)
        and credit.days == gift.days_in(month)
        and gift.allows(line.service, month, credit.days_in(month))
    }
}

// ## The reassignments that a plan has to match or beat

// One payment in some other way of using the gifts.
pub data Spending { gift: Name, service: ServiceId, month: YearMonth, day: Int, amount: Int }

// A reassignment may use what the invoices leave of any gift in the books, for any day's usage that
// has no invoice, from the open month on, however late.
pub spec fn permits(outlook: Outlook, other: [Spending]) -> Bool {
  (every spending in other {
    spending.amount > 0
      and spending.month >= outlook.open_month
      and outlook.gifts.get(spending.gift) is some(gift)
      and gift.is_meant_for(spending.service)
      and gift.is_good_on(spending.month, spending.day)
  })
    and (every name, gift in outlook.gifts {
      gift.spent + outlook.drawn_from(name) + spent_from(other, name) <= gift.amount
    })
    and (every service: ServiceId {
      every month: YearMonth {
        every day in 1..=days.length(month) {
          spent_on(other, service, month, day)
            <= used_during(outlook.uninvoiced(service, month), month, day, day)
        }
      }
    })
}

pub spec fn spent_from(other: [Spending], gift: Name) -> Int {
  other.sum(each => if each.gift == gift { each.amount } else { 0 })
}

pub spec fn spent_on(other: [Spending], service: ServiceId, month: YearMonth, day: Int) -> Int {
  other.sum(each => if each.service == service and each.month == month and each.day == day {
    each.amount
  } else {
    0
  })
}

pub spec fn spent_through(other: [Spending], last: YearMonth) -> Int {
  other.sum(each => if each.month <= last { each.amount } else { 0 })
}
