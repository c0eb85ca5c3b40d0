// Why allocating the parts of each month is as safe and as cheap as allocating each day. None of
// this runs.
part of proration

// Each gift that's meant for the service is good on all of these days, or on none of them.
spec fn is_uncut(gifts: [Gift], charge: MonthlyCharge, first: Int, last: Int) -> Bool {
  every gift in gifts {
    every day in first..=last {
      if gift.is_meant_for(charge.service) {
        gift.is_good_on(charge.month, day) == gift.is_good_on(charge.month, first)
      }
    }
  }
}

// The runs are in order, and each of the month's first `count` days is in just one.
spec fn are_runs(gifts: [Gift], charge: MonthlyCharge, runs: [Days], count: Int) -> Bool {
  (every run in runs {
    run.last <= count and is_uncut(gifts, charge, run.first, run.last)
  })
    and (every j in 0..runs.size {
      every i in 0..j { runs[i].last < runs[j].first }
    })
    and (every day in 1..=count {
      any run in runs { run.has(day) }
    })
}

// The same goes for the parts of the first `count` charges.
spec fn are_parts(gifts: [Gift], charges: [MonthlyCharge], parts: [Part], count: Int) -> Bool {
  count <= charges.size
    and (every part in parts {
      part.of < count
        and part.days.last <= days.length(charges[part.of].month)
        and is_uncut(gifts, charges[part.of], part.days.first, part.days.last)
    })
    and (every j in 0..parts.size {
      every i in 0..j {
        parts[i].of < parts[j].of
          or parts[i].of == parts[j].of and parts[i].days.last < parts[j].days.first
      }
    })
    and (every at in 0..count {
      every day in 1..=days.length(charges[at].month) {
        any part in parts { part.of == at and part.days.has(day) }
      }
    })
}

// Each part is charged its share.
spec fn are_shares(charges: [MonthlyCharge], parts: [Part], shares: [Charge]) -> Bool {
  shares.size == parts.size and every at, part in parts {
    charges.get(part.of) is some(charge)
      and shares[at].service == charge.service
      and shares[at].month == charge.month
      and shares[at].days == part.days
      and shares[at].amount
        == used_during(charge.amount, charge.month, part.days.first, part.days.last)
  }
}

// `whole` has the payments for the parts, each as one for its whole charge.
spec fn are_joined(parts: [Part], payments: [Payment], whole: [Payment]) -> Bool {
  whole.size == payments.size and every at, payment in payments {
    payment.charge < parts.size
      and whole[at].gift == payment.gift
      and whole[at].charge == parts[payment.charge].of
      and whole[at].amount == payment.amount
  }
}

// ## No day is paid twice

proof fn stays_within_days(
  gifts: [Gift],
  charges: [MonthlyCharge],
  parts: [Part],
  shares: [Charge],
  payments: [Payment],
  whole: [Payment],
) {
  require are_parts(gifts, charges, parts, charges.size) and are_shares(charges, parts, shares)
  require allocation.is_allowed(gifts, shares, payments) and are_joined(parts, payments, whole)
  claim is_allowed(gifts, charges, whole)

  prove every payment in payments {
    gifts[payment.gift].is_meant_for(shares[payment.charge].service)
      and gifts[payment.gift].days_in(shares[payment.charge].month) is some(good)
      and good.includes(parts[payment.charge].days)
  }

  prove every at, charge in charges { paid_for(whole, at) <= charge.amount } by {
    parts_add_up(
      gifts,
      charges,
      parts,
      shares,
      payments,
      at,
      1,
      days.length(charge.month),
      parts.size,
    )
  }

  prove every at, charge in charges {
    every run: Days {
      if run.last <= days.length(charge.month) {
        paid_within(gifts, whole, at, charge.month, run)
          <= used_during(charge.amount, charge.month, run.first, run.last)
      }
    }
  } by {
    parts_add_up(gifts, charges, parts, shares, payments, at, run.first, run.last, parts.size)
  }
}

// What's paid for those of the first `count` parts that lie within these days of this charge.
spec fn paid_for_parts(
  parts: [Part],
  payments: [Payment],
  charge: Int,
  first: Int,
  last: Int,
  count: Int,
) -> Int {
  payments.sum(
    payment => if payment.charge < count and is_within(parts, payment.charge, charge, first, last) {
      payment.amount
    } else {
      0
    }
  )
}

spec fn is_within(parts: [Part], at: Int, charge: Int, first: Int, last: Int) -> Bool {
  parts.get(at) is some(part)
    and part.of == charge
    and first <= part.days.first
    and part.days.last <= last
}

proof fn parts_add_up(
  gifts: [Gift],
  charges: [MonthlyCharge],
  parts: [Part],
  shares: [Charge],
  payments: [Payment],
  at: Int,
  first: Int,
  last: Int,
  count: Int,
) {
  require are_parts(gifts, charges, parts, charges.size) and are_shares(charges, parts, shares)
  require allocation.is_allowed(gifts, shares, payments)
  require 0 <= at < charges.size and 0 <= first - 1 <= last and 0 <= count <= parts.size
  claim paid_for_parts(parts, payments, at, first, last, count)
    <= used_during(charges[at].amount, charges[at].month, first, last)
  decreases count

  if count == 0 {
    // No part has been counted, and no run of days uses less than nothing.
    days.usage_grows(charges[at].amount, charges[at].month, first - 1, last)
  } else if is_within(parts, count - 1, at, first, last) {
    run = parts[count - 1].days
    parts_add_up(gifts, charges, parts, shares, payments, at, first, run.first - 1, count - 1)

    // The earlier parts all end before this one begins, so the two shares add up to one run's.
    prove paid_for_parts(parts, payments, at, first, last, count)
      == paid_for_parts(parts, payments, at, first, run.first - 1, count - 1)
        + paid_for(payments, count - 1)
  } else {
    parts_add_up(gifts, charges, parts, shares, payments, at, first, last, count - 1)
  }
}

// ## No way of paying day by day does better

proof fn days_do_no_better(
  gifts: [Gift],
  charges: [MonthlyCharge],
  parts: [Part],
  shares: [Charge],
  payments: [Payment],
  whole: [Payment],
  other: [DayPayment],
  count: Int,
) {
  require are_parts(gifts, charges, parts, charges.size) and are_shares(charges, parts, shares)
  require are_joined(parts, payments, whole) and is_allowed_by_day(gifts, charges, other)
  require parts.size <= max_list_size
  require every theirs: List<Payment> {
    every leading in 0..=shares.size {
      if allocation.is_allowed(gifts, shares, theirs) {
        allocation.cash_owed(shares, payments, leading)
          <= allocation.cash_owed(shares, theirs, leading)
      }
    }
  }

  claim paid_by_day_for_first(other, count) <= credit_for_first(whole, count)

  theirs = by_part(parts, other)
  days_are_allowed(gifts, charges, parts, shares, other, theirs)
  leading = parts.find_where(part => part.of >= count) else parts.size
  prove credit_for_first(whole, count) == credit_for_first(payments, leading)
}

// Each payment for a day is one for the part that has that day.
spec fn are_placed(parts: [Part], other: [DayPayment], payments: [Payment]) -> Bool {
  payments.size == other.size and every at, payment in payments {
    payment.charge < parts.size
      and payment.gift == other[at].gift
      and payment.amount == other[at].amount
      and parts[payment.charge].of == other[at].charge
      and parts[payment.charge].days.has(other[at].day)
  }
}

spec fn by_part(parts: [Part], other: [DayPayment]) -> [Payment] {
  opaque

  require parts.size <= max_list_size
  require every payment in other {
    any part in parts { part.of == payment.charge and part.days.has(payment.day) }
  }

  claim are_placed(parts, other, result)

  other.map(payment => Payment {
    gift: payment.gift,
    charge: parts.find_where(part => part.of == payment.charge and part.days.has(payment.day))
      else 0,
    amount: payment.amount,
  })
}

proof fn days_are_allowed(
  gifts: [Gift],
  charges: [MonthlyCharge],
  parts: [Part],
  shares: [Charge],
  other: [DayPayment],
  payments: [Payment],
) {
  require are_parts(gifts, charges, parts, charges.size) and are_shares(charges, parts, shares)
  require is_allowed_by_day(gifts, charges, other) and are_placed(parts, other, payments)
  claim allocation.is_allowed(gifts, shares, payments)

  prove every payment in payments {
    gifts[payment.gift].allows(
      shares[payment.charge].service,
      shares[payment.charge].month,
      shares[payment.charge].days,
    )
  }

  prove every at, part in parts { paid_for(payments, at) <= shares[at].amount } by {
    days_add_up(other, part.of, charges[part.of], part.days.first, part.days.last)
  }
}

proof fn days_add_up(other: [DayPayment], at: Int, charge: MonthlyCharge, first: Int, last: Int) {
  require first <= last
  require every day in first..=last {
    paid_during(other, at, day, day) <= used_during(charge.amount, charge.month, day, day)
  }

  claim paid_during(other, at, first, last) <= used_during(charge.amount, charge.month, first, last)
  decreases last - first

  if first < last { days_add_up(other, at, charge, first, last - 1) }
}

// ## Trading payers costs nothing

proof fn same_credit_for_first(one: [Payment], other: [Payment], count: Int) {
  require count >= 0
    and every charge in 0..count { paid_for(one, charge) == paid_for(other, charge) }
  claim credit_for_first(one, count) == credit_for_first(other, count)
  decreases count

  if count > 0 {
    same_credit_for_first(one, other, count - 1)

    // One more charge adds just its own credit.
    prove credit_for_first(one, count)
      == credit_for_first(one, count - 1) + paid_for(one, count - 1)

    // It's the same for the other payments.
    prove credit_for_first(other, count)
      == credit_for_first(other, count - 1) + paid_for(other, count - 1)
  }
}
