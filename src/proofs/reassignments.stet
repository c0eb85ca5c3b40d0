// Why no reassignment of the gifts in the books does better than a plan. None of this runs.
//
// A reassignment can only use gifts and charges that the solver was handed. So it can be written as
// payments by position, and `proration.allocate` does at least as well as any of those.
part of forecast

proof fn no_reassignment_is_better(
  outlook: Outlook,
  last: YearMonth,
  usable: [NamedGift],
  span: [YearMonth],
  charges: [MonthlyCharge],
  payments: [Payment],
) {
  require every _, gift in outlook.gifts { gift.expires.year_month() < last }
  require every month: YearMonth { span.has(month) == (outlook.open_month <= month <= last) }
  require is_all_credit(outlook, usable) and is_all_usage(outlook, span, charges)
  require outlook.has_only_estimates()
  require every other: List<DayPayment> {
    every count in 0..=charges.size {
      if proration.is_allowed_by_day(usable.map(entry => entry.value), charges, other) {
        proration.paid_by_day_for_first(other, count)
          <= allocation.credit_for_first(payments, count)
      }
    }
  }

  claim every other: List<Spending> {
    every month: YearMonth {
      if permits(outlook, other) {
        spent_through(other, month) <= paid_through(charges, payments, month)
      }
    }
  } by {
    prove every spending in other { has_place(usable, charges, spending) } by {
      finds_place(outlook, last, usable, span, charges, other, spending)
    }

    theirs = by_position(usable, charges, other)
    stays_allowed(outlook, usable, span, charges, other, theirs)
    count = charges.find_where(charge => charge.month > month) else charges.size
    same_through(usable, charges, other, theirs, month, count)
  }
}

// ## Writing a reassignment as payments

spec fn has_place(usable: [NamedGift], charges: [MonthlyCharge], spending: Spending) -> Bool {
  (any entry in usable { entry.key == spending.gift })
    and (any charge in charges {
      charge.service == spending.service and charge.month == spending.month
    })
}

proof fn finds_place(
  outlook: Outlook,
  last: YearMonth,
  usable: [NamedGift],
  span: [YearMonth],
  charges: [MonthlyCharge],
  other: [Spending],
  spending: Spending,
) {
  require every _, gift in outlook.gifts { gift.expires.year_month() < last }
  require every month: YearMonth { span.has(month) == (outlook.open_month <= month <= last) }
  require is_all_credit(outlook, usable) and is_all_usage(outlook, span, charges)
  require outlook.has_only_estimates()
  require permits(outlook, other) and other.has(spending)
  claim has_place(usable, charges, spending)

  (service, month, day) = (spending.service, spending.month, spending.day)
  prove spent_on(other, service, month, day) > 0
}

spec fn is_same(
  usable: [NamedGift],
  charges: [MonthlyCharge],
  spending: Spending,
  payment: DayPayment,
) -> Bool {
  payment.gift < usable.size
    and payment.charge < charges.size
    and payment.amount == spending.amount
    and payment.day == spending.day
    and usable[payment.gift].key == spending.gift
    and charges[payment.charge].service == spending.service
    and charges[payment.charge].month == spending.month
}

spec fn are_same(
  usable: [NamedGift],
  charges: [MonthlyCharge],
  other: [Spending],
  payments: [DayPayment],
) -> Bool {
  other.size == payments.size
    and every at in 0..other.size { is_same(usable, charges, other[at], payments[at]) }
}

spec fn by_position(
  usable: [NamedGift],
  charges: [MonthlyCharge],
  other: [Spending],
) -> [DayPayment] {
  opaque

  require usable.size <= max_list_size and charges.size <= max_list_size
  require every spending in other { has_place(usable, charges, spending) }
  claim are_same(usable, charges, other, result)

  other.map(spending => DayPayment {
    gift: usable.find_where(entry => entry.key == spending.gift) else 0,
    charge: charges.find_where(
      charge => charge.service == spending.service and charge.month == spending.month
    ) else 0,
    day: spending.day,
    amount: spending.amount,
  })
}

proof fn stays_allowed(
  outlook: Outlook,
  usable: [NamedGift],
  span: [YearMonth],
  charges: [MonthlyCharge],
  other: [Spending],
  payments: [DayPayment],
) {
  require is_all_credit(outlook, usable) and is_all_usage(outlook, span, charges)
  require outlook.has_only_estimates()
  require permits(outlook, other) and are_same(usable, charges, other, payments)
  claim proration.is_allowed_by_day(usable.map(entry => entry.value), charges, payments)

  prove every at, charge in charges {
    every day: Int {
      proration.paid_during(payments, at, day, day)
        <= spent_on(other, charge.service, charge.month, day)
    }
  }
}

// ## The two have the same totals

proof fn same_through(
  usable: [NamedGift],
  charges: [MonthlyCharge],
  other: [Spending],
  payments: [DayPayment],
  last: YearMonth,
  count: Int,
) {
  require are_same(usable, charges, other, payments)
  require every at, charge in charges { (charge.month <= last) == (at < count) }
  claim proration.paid_by_day_for_first(payments, count) == spent_through(other, last)

  if other.size > 0 {
    same_through(usable, charges, other[..other.size - 1], payments[..other.size - 1], last, count)
  }
}
