// Plans the open months. A plan is never stored, so it can't be out of date.
import time { YearMonth }
import ./allocation
import ./gifts { Charge, Gift }
import ./money { Cents }
import ./months
import ./names { Name, ServiceId }
import ./statements { Credit, Line, Statement }
import ./usage { Schedule }

const min_months = 12

// All that a plan depends on.
pub data Outlook {
  open_month: YearMonth,
  gifts: Map<Name, Gift>,
  services: Map<ServiceId, Schedule>,
}

pub data Plan {
  statements: Map<YearMonth, Statement>,  // In order of time.
  wasted: Map<Name, Int>,                 // What each gift has left when it expires.
}

pub spec fn Outlook.usage_of(self, service: ServiceId, month: YearMonth) -> Int {
  if @services.get(service) is some(schedule) { schedule.amount_in(month) } else { 0 }
}

// From this month on, every gift has expired and no estimate changes, so each month is the same.
pub fn Outlook.horizon(self) -> YearMonth {
  claim result >= @open_month
  claim every _, gift in @gifts { gift.expires.year_month() < result }
  claim every _, schedule in @services {
    every step in schedule.steps { step.from <= result }
  }

  var last = months.after(@open_month, min_months - 1)
  for _, gift in @gifts { last = max(last, months.after(gift.expires.year_month())) }
  for _, schedule in @services {
    for step in schedule.steps { last = max(last, step.from) }
  }

  last
}

// A plan has to reach the horizon, or it would count credit that's still usable as wasted.
pub fn Outlook.plan_through(self, last: YearMonth) -> Plan {
  require last >= @horizon()

  usable = @usable_gifts()
  span = months.span(@open_month, last)
  charges = @charges_during(span)

  var lines = charges.map(charge => Line { service: charge.service, usage: charge.amount })
  var wasted = Map.of_pairs(@gifts.map((name, gift) => (name, gift.balance())))
  for payment in allocation.allocate(usable.map(entry => entry.value), charges) {
    gift = usable[payment.gift].key
    lines[payment.charge].credits.push(Credit { gift, amount: Cents(payment.amount) })
    wasted[gift] -= payment.amount
  }

  var by_month = Map.of(span, month => (month, Statement {}))
  for at, charge in charges { by_month[charge.month].lines.push(lines[at]) }

  Plan { statements: by_month, wasted }
}

// ## What the solver is handed

type NamedGift = MapEntry<Name, Gift>

// Each gift is listed once, as it is in the books, and none is left out that could still pay.
spec fn Outlook.is_all_credit(self, usable: [NamedGift]) -> Bool {
  usable.all_distinct(entry => entry.key)
    and (every entry in usable {
      @gifts.get(entry.key) is some(gift) and identical(gift, entry.value)
    })
    and (every name, gift in @gifts {
      every month: YearMonth {
        if month >= @open_month and gift.is_good_throughout(month) {
          any entry in usable { entry.key == name }
        }
      }
    })
}

fn Outlook.usable_gifts(self) -> List<NamedGift> {
  claim @is_all_credit(result)

  var usable = @gifts.entry_list().filter(entry => entry.value.lasts_through(@open_month))
  prove @is_all_credit(usable)
  usable.sort_by(entry => (entry.value.expires, entry.key[..]))
  usable
}

// There's one charge for each service that uses anything in each of these months, in order of
// month.
spec fn Outlook.is_all_usage(self, span: [YearMonth], charges: [Charge]) -> Bool {
  (every charge in charges {
    span.has(charge.month)
      and charge.amount > 0
      and charge.amount == @usage_of(charge.service, charge.month)
  })
    and (every month in span {
      every service: ServiceId {
        if @usage_of(service, month) > 0 {
          any charge in charges { charge.service == service and charge.month == month }
        }
      }
    })
    and (every j in 0..charges.size {
      every i in 0..j {
        charges[i].month < charges[j].month
          or charges[i].month == charges[j].month and charges[i].service != charges[j].service
      }
    })
}

fn Outlook.charges_during(self, span: [YearMonth]) -> List<Charge> {
  proved require months.is_in_order(span)
  claim @is_all_usage(span, result)

  var charges = List<Charge>()
  for at, month in span {
    invariant @is_all_usage(span[..at], charges)

    charges.append(@charges_in(month))
  }

  charges
}

fn Outlook.charges_in(self, month: YearMonth) -> List<Charge> {
  claim @is_all_usage([month], result)

  @services
    .map((service, schedule) => Charge { service, month, amount: schedule.amount_in(month) })
    .filter(charge => charge.amount > 0)
    .sorted_by(charge => charge.service)
}

// ## Reading a plan

pub fn Plan.cash_in(self, month: YearMonth) -> Int { @statements[month].cash() }

pub fn Plan.first_cash_month(self) -> YearMonth? {
  @statements.keys().first_where(month => @cash_in(month) > 0)
}

// A service can cost money without getting a cash bill itself, by using up credit that another
// needed. So this compares whole months, and not one service's lines.
pub fn Plan.first_month_costing_more_than(self, other: Plan) -> YearMonth? {
  @statements.keys().first_where(month => @cash_in(month) > other.cash_in(month))
}

pub fn Plan.total_cash(self) -> Int { @statements.keys().sum(month => @cash_in(month)) }

pub fn Plan.total_wasted(self) -> Int { @wasted.values().sum() }
