// Why an allocation that passes `check_tight` owes the least cash. None of this runs.
//
// Take the first `count` charges. Any payment for one of them either comes from a gift that was
// exhausted by then, or goes to a charge that still has some other gift. So no allocation can give
// them more than those gifts' balances plus those charges' amounts, and a tight one gives exactly
// that. It's the usual argument that a flow as large as some cut is a maximum flow.
part of allocation

// A charge is stranded once every gift that may pay it is exhausted.
spec fn is_stranding(
  gifts: [Gift],
  charges: [Charge],
  exhausted_at: [Size],
  stranded_at: [Size],
) -> Bool {
  exhausted_at.size == gifts.size
    and stranded_at.size == charges.size
    and every charge in 0..charges.size {
      every gift in 0..gifts.size {
        if gifts[gift].allows(
          charges[charge].service,
          charges[charge].month,
          charges[charge].days,
        ) {
          exhausted_at[gift] <= stranded_at[charge]
        }
      }
    }
}

// An exhausted gift is fully spent, on charges that had come due and were stranded by then. Cash
// goes only to a charge that was stranded by the time that it came due.
spec fn is_tight(
  gifts: [Gift],
  charges: [Charge],
  solution: Solution,
  stranded_at: [Size],
) -> Bool {
  exhausted_at = solution.exhausted_at
  exhausted_at.size == gifts.size
    and stranded_at.size == charges.size
    and (every payment in solution.payments {
      payment.gift < gifts.size
        and payment.charge < charges.size
        and payment.charge <= exhausted_at[payment.gift]
        and stranded_at[payment.charge] <= exhausted_at[payment.gift]
    })
    and (every gift in 0..gifts.size {
      if exhausted_at[gift] < charges.size {
        gifts[gift].spent + paid_by(solution.payments, gift) == gifts[gift].amount
      }
    })
    and (every charge in 0..charges.size {
      if stranded_at[charge] > charge {
        paid_for(solution.payments, charge) == charges[charge].amount
      }
    })
}

proof fn tight_is_best(
  gifts: [Gift],
  charges: [Charge],
  solution: Solution,
  stranded_at: [Size],
  other: [Payment],
  count: Int,
) {
  require is_allowed(gifts, charges, solution.payments) and is_allowed(gifts, charges, other)
  require is_stranding(gifts, charges, solution.exhausted_at, stranded_at)
  require is_tight(gifts, charges, solution, stranded_at)
  require 0 <= count <= charges.size
  claim credit_for_first(other, count) <= credit_for_first(solution.payments, count)

  ours = solution.payments
  exhausted = solution.exhausted_at.map(at => at < count)
  unstranded =
    range_list(0, charges.size).map(charge => charge < count and stranded_at[charge] >= count)

  prove paid_by_any(other, exhausted) <= paid_by_any(ours, exhausted) by {
    gift_by_gift(other, ours, exhausted)
  }

  prove paid_for_any(other, unstranded) <= paid_for_any(ours, unstranded) by {
    charge_by_charge(other, ours, unstranded)
  }

  // None of our payments is counted on both sides, so ours reach the bound.
  prove paid_by_any(ours, exhausted) + paid_for_any(ours, unstranded)
    <= credit_for_first(ours, count)
}

// ## Adding up payments by gift or by charge

spec fn is_chosen(chosen: [Bool], at: Int) -> Bool { 0 <= at < chosen.size and chosen[at] }

spec fn paid_by_any(payments: [Payment], chosen: [Bool]) -> Int {
  payments.sum(payment => if is_chosen(chosen, payment.gift) { payment.amount } else { 0 })
}

spec fn paid_for_any(payments: [Payment], chosen: [Bool]) -> Int {
  payments.sum(payment => if is_chosen(chosen, payment.charge) { payment.amount } else { 0 })
}

proof fn gift_by_gift(less: [Payment], more: [Payment], chosen: [Bool]) {
  require every gift in 0..chosen.size {
    if chosen[gift] { paid_by(less, gift) <= paid_by(more, gift) }
  }

  claim paid_by_any(less, chosen) <= paid_by_any(more, chosen)

  if chosen.size > 0 {
    gift_by_gift(less, more, chosen[..chosen.size - 1])
    split_last_gift(less, chosen)
  }
}

proof fn split_last_gift(payments: [Payment], chosen: [Bool]) {
  require chosen.size > 0

  spec last = chosen.size - 1
  claim paid_by_any(payments, chosen)
    == paid_by_any(payments, chosen[..last])
      + if chosen[last] { paid_by(payments, last) } else { 0 }
}

proof fn charge_by_charge(less: [Payment], more: [Payment], chosen: [Bool]) {
  require every charge in 0..chosen.size {
    if chosen[charge] { paid_for(less, charge) <= paid_for(more, charge) }
  }

  claim paid_for_any(less, chosen) <= paid_for_any(more, chosen)

  if chosen.size > 0 {
    charge_by_charge(less, more, chosen[..chosen.size - 1])
    split_last_charge(less, chosen)
  }
}

proof fn split_last_charge(payments: [Payment], chosen: [Bool]) {
  require chosen.size > 0

  spec last = chosen.size - 1
  claim paid_for_any(payments, chosen)
    == paid_for_any(payments, chosen[..last])
      + if chosen[last] { paid_for(payments, last) } else { 0 }
}
