// Decides which gifts pay which charges. The solver proposes the payments, and nothing uses them
// until they've passed the checks here.
part least_cash

import time { YearMonth }
import ./days { Days }
import ./gifts { Gift }
import ./ledger { Payment }
import ./money { Cents }
import ./names { ServiceId }
import ./solver { Solution }
import ./trades

// What one service costs on some days of one month.
pub data Charge { service: ServiceId, month: YearMonth, days: Days, amount: Cents }

// ## What an allocation has to be

pub spec fn paid_by(payments: [Payment], gift: Int) -> Int {
  payments.sum(payment => if payment.gift == gift { payment.amount } else { 0 })
}

pub spec fn paid_for(payments: [Payment], charge: Int) -> Int {
  payments.sum(payment => if payment.charge == charge { payment.amount } else { 0 })
}

// No credit is spent outside its dates or purpose or beyond its amount, and no charge is overpaid.
pub spec fn is_allowed(gifts: [Gift], charges: [Charge], payments: [Payment]) -> Bool {
  (every payment in payments {
    payment.amount > 0
      and payment.gift < gifts.size
      and payment.charge < charges.size
      and gifts[payment.gift].allows(
        charges[payment.charge].service,
        charges[payment.charge].month,
        charges[payment.charge].days,
      )
  })
    and (every gift in 0..gifts.size {
      gifts[gift].spent + paid_by(payments, gift) <= gifts[gift].amount
    })
    and (every charge in 0..charges.size { paid_for(payments, charge) <= charges[charge].amount })
}

// The cash that's owed for the first `count` charges.
pub spec fn cash_owed(charges: [Charge], payments: [Payment], count: Int) -> Int {
  require 0 <= count <= charges.size

  charges[..count].sum(charge => charge.amount) - credit_for_first(payments, count)
}

pub spec fn credit_for_first(payments: [Payment], count: Int) -> Int {
  payments.sum(payment => if payment.charge < count { payment.amount } else { 0 })
}

// ## Making one

// Where it makes no difference to the cash, earlier gifts are spent first.
pub fn allocate(gifts: [Gift], charges: [Charge]) -> List<Payment> {
  claim is_allowed(gifts, charges, result)

  // No other allowed way of paying owes less cash, in total or up to any charge. So if the charges
  // are in order of time, no other way has a later first cash bill either.
  claim every other: List<Payment> {
    every count in 0..=charges.size {
      if is_allowed(gifts, charges, other) {
        cash_owed(charges, result, count) <= cash_owed(charges, other, count)
      }
    }
  }

  eligible = eligibility(gifts, charges)
  solution = solver.solve(
    gifts.map(gift => gift.balance()),
    charges.map(charge => Int(charge.amount)),
    eligible,
  )
  if not check_allowed(gifts, charges, solution.payments) {
    panic("the solver broke a gift's terms")
  }

  stranded_at = eligible.map(row => last_exhausted(row, solution.exhausted_at))
  if not check_tight(gifts, charges, solution, stranded_at) {
    panic("the solver couldn't show that its plan owes the least cash")
  }

  prove every other: List<Payment> {
    every count in 0..=charges.size {
      if is_allowed(gifts, charges, other) {
        credit_for_first(other, count) <= credit_for_first(solution.payments, count)
      }
    }
  } by {
    tight_is_best(gifts, charges, solution, stranded_at, other, count)
  }

  solution.payments
}

// Trades the payers that `allocate` gave, so that the open month takes all that it can from each
// gift in turn. Charges with the same number in `bill_of` may trade their cash.
pub fn bring_forward(
  gifts: [Gift],
  charges: [Charge],
  bill_of: [Size],
  open_month: YearMonth,
  payments: [Payment],
) -> List<Payment> {
  claim is_allowed(gifts, charges, result)

  traded = trades.bring_forward(
    gifts.size,
    charges.map(charge => Int(charge.amount)),
    eligibility(gifts, charges),
    bill_of,
    charges.count(charge => charge.month == open_month),
    payments,
  )
  if not check_allowed(gifts, charges, traded) { panic("a trade broke a gift's terms") }
  traded
}

spec fn is_row_for(gifts: [Gift], charge: Charge, row: [Bool]) -> Bool {
  row.size == gifts.size and every at, gift in gifts {
    row[at] == gift.allows(charge.service, charge.month, charge.days)
  }
}

// Matching patterns is most of the work, so that's done once for each service.
fn eligibility(gifts: [Gift], charges: [Charge]) -> List<List<Bool>> {
  claim result.size == charges.size
  claim every at, row in result { is_row_for(gifts, charges[at], row) }

  var covered = Map<ServiceId, List<Bool>>(), rows = List<List<Bool>>()
  for done, charge in charges {
    invariant rows.size == done
    invariant every service, row in covered {
      row.size == gifts.size and every at, gift in gifts { row[at] == gift.is_meant_for(service) }
    }

    is_covered =
      covered.get_or_insert_by(charge.service, () => gifts.map(gift => gift.covers(charge.service)))
    rows.push(
      List.filled_by(
        gifts.size,
        at => is_covered[at] and gifts[at].is_good_for(charge.month, charge.days),
      )
    )
  }

  rows
}

// ## Checking it

data Totals { by_gift: List<Int>, by_charge: List<Int> }

fn add_up(payments: [Payment], gift_count: Size, charge_count: Size) -> Totals {
  claim result.by_gift.size == gift_count and result.by_charge.size == charge_count
  claim every gift in 0..gift_count { result.by_gift[gift] == paid_by(payments, gift) }
  claim every charge in 0..charge_count { result.by_charge[charge] == paid_for(payments, charge) }

  var by_gift = List.filled(gift_count, 0), by_charge = List.filled(charge_count, 0)
  for payment in payments {
    by_gift[payment.gift] += payment.amount
    by_charge[payment.charge] += payment.amount
  }

  Totals { by_gift, by_charge }
}

// Whether each gift pays the same in all, and each charge gets the same credit.
pub fn have_same_totals(
  one: [Payment],
  other: [Payment],
  gift_count: Size,
  charge_count: Size,
) -> Bool {
  claim if result {
    (every gift in 0..gift_count { paid_by(one, gift) == paid_by(other, gift) })
      and (every charge in 0..charge_count { paid_for(one, charge) == paid_for(other, charge) })
  }

  add_up(one, gift_count, charge_count) == add_up(other, gift_count, charge_count)
}

fn check_allowed(gifts: [Gift], charges: [Charge], payments: [Payment]) -> Bool {
  claim if result { is_allowed(gifts, charges, payments) }

  for payment in payments {
    gift = gifts.get(payment.gift) else return false
    charge = charges.get(payment.charge) else return false
    if payment.amount <= 0 or not gift.may_pay(charge.service, charge.month, charge.days) {
      return false
    }
  }

  totals = add_up(payments, gifts.size, charges.size)
  for at, gift in gifts {
    if totals.by_gift[at] > gift.balance() { return false }
  }

  for at, charge in charges {
    if totals.by_charge[at] > charge.amount { return false }
  }

  true
}

// Returns when the last of a charge's eligible gifts was exhausted.
fn last_exhausted(is_eligible: [Bool], exhausted_at: [Size]) -> Size {
  require is_eligible.size == exhausted_at.size
  claim every gift in 0..is_eligible.size {
    if is_eligible[gift] { exhausted_at[gift] <= result }
  }

  var last: Size = 0
  for gift, at in exhausted_at {
    if is_eligible[gift] { last = max(last, at) }
  }

  last
}

fn check_tight(gifts: [Gift], charges: [Charge], solution: Solution, stranded_at: [Size]) -> Bool {
  require solution.exhausted_at.size == gifts.size and stranded_at.size == charges.size
  claim if result { is_tight(gifts, charges, solution, stranded_at) }

  for payment in solution.payments {
    exhausted_at = solution.exhausted_at[payment.gift]
    if payment.charge > exhausted_at or stranded_at[payment.charge] > exhausted_at { return false }
  }

  totals = add_up(solution.payments, gifts.size, charges.size)
  for at, gift in gifts {
    is_exhausted = solution.exhausted_at[at] < charges.size
    if is_exhausted and totals.by_gift[at] != gift.balance() { return false }
  }

  for at, charge in charges {
    if stranded_at[at] > at and totals.by_charge[at] != charge.amount { return false }
  }

  true
}
