// Decides which gifts pay which charges. The solver proposes the payments, and nothing uses them
// until they've passed the checks here.
import ./gifts { Charge, Gift }
import ./solver { Payment }

// ## What an allocation has to be

spec fn paid_by(payments: [Payment], gift: Int) -> Int {
  payments.sum(payment => if payment.gift == gift { payment.amount } else { 0 })
}

spec fn paid_for(payments: [Payment], charge: Int) -> Int {
  payments.sum(payment => if payment.charge == charge { payment.amount } else { 0 })
}

// No credit is spent outside its dates or purpose or beyond its amount, and no charge is overpaid.
spec fn is_allowed(credits: [Gift], charges: [Charge], payments: [Payment]) -> Bool {
  (every payment in payments {
    payment.amount > 0
      and payment.gift < credits.size
      and payment.charge < charges.size
      and credits[payment.gift].may_pay(
        charges[payment.charge].service,
        charges[payment.charge].month,
      )
  })
    and (every gift in 0..credits.size {
      credits[gift].spent + paid_by(payments, gift) <= credits[gift].amount
    })
    and (every charge in 0..charges.size { paid_for(payments, charge) <= charges[charge].amount })
}

// ## Making one

// Where it makes no difference to the cash, earlier gifts are spent first.
pub fn allocate(credits: [Gift], charges: [Charge]) -> List<Payment> {
  claim is_allowed(credits, charges, result)

  eligible = charges.map(charge => credits.map(gift => gift.may_pay(charge.service, charge.month)))
  solution = solver.solve(
    credits.map(gift => gift.balance()),
    charges.map(charge => Int(charge.amount)),
    eligible,
  )
  if not check_allowed(credits, charges, solution.payments) {
    panic("the solver broke a gift's terms")
  }

  solution.payments
}

// ## Checking it

data Totals { by_gift: List<Int>, by_charge: List<Int> }

fn add_up(payments: [Payment], gift_count: Size, charge_count: Size) -> Totals {
  claim result.by_gift.size == gift_count and result.by_charge.size == charge_count
  claim every gift in 0..gift_count { result.by_gift[gift] == paid_by(payments, gift) }
  claim every charge in 0..charge_count { result.by_charge[charge] == paid_for(payments, charge) }

  var by_gift = List.filled(gift_count, 0), by_charge = List.filled(charge_count, 0)
  for at, payment in payments {
    invariant every gift in 0..gift_count { by_gift[gift] == paid_by(payments[..at], gift) }
    invariant every charge in 0..charge_count {
      by_charge[charge] == paid_for(payments[..at], charge)
    }

    by_gift[payment.gift] += payment.amount
    by_charge[payment.charge] += payment.amount
  }

  Totals { by_gift, by_charge }
}

fn check_allowed(credits: [Gift], charges: [Charge], payments: [Payment]) -> Bool {
  claim if result { is_allowed(credits, charges, payments) }

  for payment in payments {
    gift = credits.get(payment.gift) else return false
    charge = charges.get(payment.charge) else return false
    if payment.amount <= 0 or not gift.may_pay(charge.service, charge.month) { return false }
  }

  totals = add_up(payments, credits.size, charges.size)
  for at, gift in credits {
    if totals.by_gift[at] > gift.balance() { return false }
  }

  for at, charge in charges {
    if totals.by_charge[at] > charge.amount { return false }
  }

  true
}
