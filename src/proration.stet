// Lets a gift pay for the days of a month that it covers. Each month's charge is cut wherever a
// gift begins or ends, and the parts are allocated as charges of their own.
part proofs/parts

import time { YearMonth }
import ./allocation { Charge, credit_for_first, paid_by, paid_for }
import ./days { Days, used_during }
import ./gifts { Gift }
import ./ledger { Payment, max_list_size }
import ./money { Cents }
import ./names { ServiceId }

// What one service costs in one month.
pub data MonthlyCharge { service: ServiceId, month: YearMonth, amount: Cents }

// ## What an allocation has to be

// No credit is spent outside its purpose or beyond its amount, and no charge is overpaid. Gifts
// that are good only within some run of days together pay no more than was used on those days.
pub spec fn is_allowed(gifts: [Gift], charges: [MonthlyCharge], payments: [Payment]) -> Bool {
  (every payment in payments {
    payment.amount > 0
      and payment.gift < gifts.size
      and payment.charge < charges.size
      and gifts[payment.gift].is_meant_for(charges[payment.charge].service)
      and gifts[payment.gift].days_in(charges[payment.charge].month) is not none
  })
    and (every gift in 0..gifts.size {
      gifts[gift].spent + paid_by(payments, gift) <= gifts[gift].amount
    })
    and (every charge in 0..charges.size { paid_for(payments, charge) <= charges[charge].amount })
    and (every at, charge in charges {
      every run: Days {
        if run.last <= days.length(charge.month) {
          paid_within(gifts, payments, at, charge.month, run)
            <= used_during(charge.amount, charge.month, run.first, run.last)
        }
      }
    })
}

pub spec fn paid_within(
  gifts: [Gift],
  payments: [Payment],
  charge: Int,
  month: YearMonth,
  run: Days,
) -> Int {
  payments.sum(
    payment => if payment.charge == charge
        and gifts.get(payment.gift) is some(gift)
        and gift.days_in(month) is some(good)
        and run.includes(good) {
      payment.amount
    } else {
      0
    }
  )
}

// One payment in some other way of paying, which goes day by day.
pub data DayPayment { gift: Size, charge: Size, day: Int, amount: Int }

pub spec fn is_allowed_by_day(
  gifts: [Gift],
  charges: [MonthlyCharge],
  other: [DayPayment],
) -> Bool {
  (every payment in other {
    payment.amount > 0
      and payment.gift < gifts.size
      and payment.charge < charges.size
      and gifts[payment.gift].is_meant_for(charges[payment.charge].service)
      and gifts[payment.gift].is_good_on(charges[payment.charge].month, payment.day)
  })
    and (every at, gift in gifts { gift.spent + paid_by_day_from(other, at) <= gift.amount })
    and (every at, charge in charges {
      every day in 1..=days.length(charge.month) {
        paid_during(other, at, day, day) <= used_during(charge.amount, charge.month, day, day)
      }
    })
}

pub spec fn paid_by_day_from(other: [DayPayment], gift: Int) -> Int {
  other.sum(payment => if payment.gift == gift { payment.amount } else { 0 })
}

pub spec fn paid_during(other: [DayPayment], charge: Int, first: Int, last: Int) -> Int {
  other.sum(payment => if payment.charge == charge and first <= payment.day <= last {
    payment.amount
  } else {
    0
  })
}

pub spec fn paid_by_day_for_first(other: [DayPayment], count: Int) -> Int {
  other.sum(payment => if payment.charge < count { payment.amount } else { 0 })
}

// ## Making one

// Which gifts pay for which months, among the plans with the same cash and the same waste.
pub type Payers =
  | any_that_fit  // This is quicker, and enough for a report that shows only totals.
  | in_order      // The open month takes all that it can from each gift, by expiry and then name.

// A gift may have several payments for one charge, each for different days.
pub fn allocate(
  gifts: [Gift],
  charges: [MonthlyCharge],
  open_month: YearMonth,
  payers: Payers,
) -> List<Payment> {
  claim is_allowed(gifts, charges, result)

  // No way of paying day by day gives more credit to the first so many charges.
  claim every other: List<DayPayment> {
    every count in 0..=charges.size {
      if is_allowed_by_day(gifts, charges, other) {
        paid_by_day_for_first(other, count) <= credit_for_first(result, count)
      }
    }
  }

  parts = split(gifts, charges)
  shares = parts.map(part => charges[part.of].during(part.days))
  cheapest = allocation.allocate(gifts, shares)
  spec untraded = cheapest
  payments = match payers {
    :any_that_fit => cheapest
    :in_order => put_in_order(gifts, charges, parts, shares, open_month, cheapest)
  }

  whole = join(parts, payments)
  proof stays_within_days(gifts, charges, parts, shares, payments, whole)
  prove every other: List<DayPayment> {
    every count in 0..=charges.size {
      if is_allowed_by_day(gifts, charges, other) {
        paid_by_day_for_first(other, count) <= credit_for_first(whole, count)
      }
    }
  } by {
    days_do_no_better(gifts, charges, parts, shares, untraded, join(parts, untraded), other, count)
    same_credit_for_first(join(parts, untraded), whole, count)
  }

  whole
}

// Has the open month take all that it can from each gift in turn. Cash may move between the parts
// of one charge, so it's the whole charges whose credit has to stay the same.
fn put_in_order(
  gifts: [Gift],
  charges: [MonthlyCharge],
  parts: [Part],
  shares: [Charge],
  open_month: YearMonth,
  payments: [Payment],
) -> List<Payment> {
  proved require shares.size == parts.size and allocation.is_allowed(gifts, shares, payments)
  claim allocation.is_allowed(gifts, shares, result)
  claim every charge in 0..charges.size {
    paid_for(join(parts, result), charge) == paid_for(join(parts, payments), charge)
  }

  traded = allocation.bring_forward(gifts, shares, parts.map(part => part.of), open_month, payments)
  (before, after) = (join(parts, payments), join(parts, traded))
  if not allocation.have_same_totals(before, after, gifts.size, charges.size) {
    panic("a trade changed a bill's cash or a gift's waste")
  }

  traded
}

// ## Cutting charges into parts, and joining them again

fn MonthlyCharge.during(self, run: Days) -> Charge {
  Charge { service: @service, month: @month, days: run, amount: run.share_of(@amount, @month) }
}

// Some days of the charge at this position.
data Part { of: Size, days: Days }

// The parts keep the charges' order, so credit still goes first to the charges that come first.
fn split(gifts: [Gift], charges: [MonthlyCharge]) -> List<Part> {
  claim are_parts(gifts, charges, result, charges.size)

  var parts = List<Part>()
  for at, charge in charges {
    parts.append(runs_of(gifts, charge).map(run => Part { of: at, days: run }))
  }

  parts
}

// Turns each payment for a part into one for its whole charge.
fn join(parts: [Part], payments: [Payment]) -> List<Payment> {
  proved require every payment in payments { payment.charge < parts.size }
  claim are_joined(parts, payments, result)

  payments.map(payment => Payment { ..payment, charge: parts[payment.charge].of })
}

// Cuts the month into runs of days, so that each gift may pay for all of a run or for none of it.
fn runs_of(gifts: [Gift], charge: MonthlyCharge) -> List<Days> {
  claim are_runs(gifts, charge, result, days.length(charge.month))

  is_cut_after = cuts_in(gifts, charge)
  last_day = days.length(charge.month)
  var runs = List<Days>(), first = 1
  for last in 1..last_day {
    invariant 1 <= first <= last and are_runs(gifts, charge, runs, first - 1)
    invariant is_uncut(gifts, charge, first, last)

    if is_cut_after[last] {
      runs.push(Days { first, last })
      first = last + 1
    }
  }

  runs.push(Days { first, last: last_day })
  runs
}

// For each day, whether a gift for this service expires on it or starts on the next.
fn cuts_in(gifts: [Gift], charge: MonthlyCharge) -> [Bool; 32] {
  claim every day in 1..days.length(charge.month) {
    if not result[day] { is_uncut(gifts, charge, day, day + 1) }
  }

  var is_cut_after = [false; 32]
  for gift in gifts {
    if gift.starts.year_month() == charge.month and gift.covers(charge.service) {
      is_cut_after[gift.starts.day - 1] = true
    }

    if gift.expires.year_month() == charge.month and gift.covers(charge.service) {
      is_cut_after[gift.expires.day] = true
    }
  }

  is_cut_after
}
