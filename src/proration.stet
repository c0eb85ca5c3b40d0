// Lets a gift pay for the days of a month that it covers. Each month's charge is cut wherever a
// gift begins or ends, and the parts are allocated as charges of their own.
import time { Day, YearMonth }
import ./allocation { paid_by, paid_for }
import ./days { Days }
import ./gifts { Charge, Gift }
import ./money { Cents }
import ./names { ServiceId }
import ./solver { Payment }

// What one service costs in one month.
pub data MonthlyCharge { service: ServiceId, month: YearMonth, amount: Cents }

// No credit is spent outside its dates or purpose or beyond its amount, and no charge is overpaid.
pub spec fn is_allowed(credits: [Gift], charges: [MonthlyCharge], payments: [Payment]) -> Bool {
  (every payment in payments {
    payment.amount > 0
      and payment.gift < credits.size
      and payment.charge < charges.size
      and credits[payment.gift].is_meant_for(charges[payment.charge].service)
      and credits[payment.gift].days_in(charges[payment.charge].month) is not none
  })
    and (every gift in 0..credits.size {
      credits[gift].spent + paid_by(payments, gift) <= credits[gift].amount
    })
    and (every charge in 0..charges.size { paid_for(payments, charge) <= charges[charge].amount })
}

// A gift may have several payments for one charge, each for different days.
pub fn allocate(credits: [Gift], charges: [MonthlyCharge]) -> List<Payment> {
  parts = split(credits, charges)
  payments = allocation.allocate(credits, parts.map(part => charges[part.of].during(part.days)))
  payments.map(payment => Payment { ..payment, charge: parts[payment.charge].of })
}

fn MonthlyCharge.during(self, run: Days) -> Charge {
  Charge { service: @service, month: @month, days: run, amount: run.share_of(@amount, @month) }
}

// Some days of the charge at this position.
data Part { of: Size, days: Days }

// The parts keep the charges' order, so credit still goes first to the charges that come first.
fn split(credits: [Gift], charges: [MonthlyCharge]) -> List<Part> {
  var parts = List<Part>()
  for at, charge in charges {
    for run in runs_of(credits, charge) { parts.push(Part { of: at, days: run }) }
  }

  parts
}

// Cuts the month into runs of days, so that each gift may pay for all of a run or for none of it.
fn runs_of(credits: [Gift], charge: MonthlyCharge) -> List<Days> {
  is_cut_after = cuts_in(credits, charge)
  last_day = days.length(charge.month)
  var runs = List<Days>(), first = 1
  for last in 1..last_day {
    if is_cut_after[last] {
      runs.push(Days { first, last })
      first = last + 1
    }
  }

  runs.push(Days { first, last: last_day })
  runs
}

// For each day, whether a gift for this service expires on it or starts on the next.
fn cuts_in(credits: [Gift], charge: MonthlyCharge) -> [Bool; 32] {
  var is_cut_after = [false; 32]
  for gift in credits {
    if gift.starts.year_month() == charge.month and gift.covers(charge.service) {
      is_cut_after[gift.starts.day - 1] = true
    }

    if gift.expires.year_month() == charge.month and gift.covers(charge.service) {
      is_cut_after[gift.expires.day] = true
    }
  }

  is_cut_after
}
