// Plans the open months. A plan is never stored, so it can't be out of date.
import time { YearMonth }
import ./allocation
import ./gifts { Charge, Gift }
import ./money { Cents }
import ./months
import ./names { Name, ServiceId }
import ./statements { Credit, Line, Statement }
import ./usage { Schedule }

const min_months = 12

// All that a plan depends on.
pub data Outlook {
  open_month: YearMonth,
  gifts: Map<Name, Gift>,
  services: Map<ServiceId, Schedule>,
}

pub data Plan {
  statements: Map<YearMonth, Statement>,  // In order of time.
  wasted: Map<Name, Int>,                 // What each gift has left when it expires.
}

// From this month on, every gift has expired and no estimate changes, so each month is the same.
pub fn Outlook.horizon(self) -> YearMonth {
  var last = months.after(@open_month, min_months - 1)
  for _, gift in @gifts { last = max(last, months.after(gift.expires.year_month())) }
  for _, schedule in @services {
    for step in schedule.steps { last = max(last, step.from) }
  }

  last
}

// A plan has to reach the horizon, or it would count credit that's still usable as wasted.
pub fn Outlook.plan_through(self, last: YearMonth) -> Plan {
  require last >= @horizon()

  usable = @gifts.entry_list()
    .filter(entry => entry.value.lasts_through(@open_month))
    .sorted_by(entry => (entry.value.expires, entry.key[..]))
  span = @open_month.through(last)
  charges = span.flat_map(month => @charges_in(month))

  var lines = charges.map(charge => Line { service: charge.service, usage: charge.amount })
  var wasted = Map.of_pairs(@gifts.map((name, gift) => (name, gift.balance())))
  for payment in allocation.allocate(usable.map(entry => entry.value), charges) {
    gift = usable[payment.gift].key
    lines[payment.charge].credits.push(Credit { gift, amount: Cents(payment.amount) })
    wasted[gift] -= payment.amount
  }

  var by_month = Map.of(span, month => (month, Statement {}))
  for at, charge in charges { by_month[charge.month].lines.push(lines[at]) }

  Plan { statements: by_month, wasted }
}

fn Outlook.charges_in(self, month: YearMonth) -> List<Charge> {
  @services
    .map((service, schedule) => Charge { service, month, amount: schedule.amount_in(month) })
    .filter(charge => charge.amount > 0)
    .sorted_by(charge => charge.service)
}

pub fn Plan.cash_in(self, month: YearMonth) -> Int { @statements[month].cash() }

pub fn Plan.first_cash_month(self) -> YearMonth? {
  @statements.keys().first_where(month => @cash_in(month) > 0)
}

// A service can cost money without getting a cash bill itself, by using up credit that another
// needed. So this compares whole months, and not one service's lines.
pub fn Plan.first_month_costing_more_than(self, other: Plan) -> YearMonth? {
  @statements.keys().first_where(month => @cash_in(month) > other.cash_in(month))
}

pub fn Plan.total_cash(self) -> Int { @statements.keys().sum(month => @cash_in(month)) }

pub fn Plan.total_wasted(self) -> Int { @wasted.values().sum() }
