// Why a plan's statements and waste are just what the solver's payments come to. None of this runs.
//
// The solver knows gifts and charges by position, and a plan knows them by name and month.
part of forecast

spec fn paid_in_name(usable: [NamedGift], payments: [Payment], name: Name) -> Int {
  payments.sum(payment => if usable.get(payment.gift)?.key == name { payment.amount } else { 0 })
}

spec fn paid_through(charges: [MonthlyCharge], payments: [Payment], last: YearMonth) -> Int {
  payments.sum(payment => if charges.get(payment.charge) is some(charge) and charge.month <= last {
    payment.amount
  } else {
    0
  })
}

spec fn credit_on_bills(bills: [Bill], last: YearMonth) -> Int {
  bills.sum(bill => if bill.month <= last { bill.line.paid() } else { 0 })
}

// Each charge has its bill, whose credits are the payments for it.
spec fn is_itemized(
  usable: [NamedGift],
  charges: [MonthlyCharge],
  payments: [Payment],
  bills: [Bill],
) -> Bool {
  bills.size == charges.size
    and (every at, bill in bills {
      bill.month == charges[at].month
        and bill.line.service == charges[at].service
        and bill.line.usage == charges[at].amount
        and not bill.line.is_invoiced
    })
    and (every at, bill in bills { bill.line.paid() == allocation.paid_for(payments, at) })
    and (every at, bill in bills {
      every run: Days {
        bill.line.paid_within(bill.month, run)
          == proration.paid_within(usable.map(entry => entry.value), payments, at, bill.month, run)
      }
    })
    and (every bill in bills { bill.line.names_gifts_once() })
    and (every bill in bills {
      every credit in bill.line.credits {
        credit.amount > 0 and credit.days is not none and any entry in usable {
          entry.key == credit.gift
            and entry.value.is_meant_for(bill.line.service)
            and credit.days == entry.value.days_in(bill.month)
        }
      }
    })
}

spec fn lines_in(bills: [Bill], month: YearMonth) -> [Line] {
  bills.filter(bill => bill.month == month).map(bill => bill.line)
}

spec fn is_grouped(bills: [Bill], statements: Map<YearMonth, Statement>) -> Bool {
  every month, statement in statements { statement.lines == lines_in(bills, month) }
}

proof fn bills_keep_terms(
  outlook: Outlook,
  usable: [NamedGift],
  charges: [MonthlyCharge],
  payments: [Payment],
  bills: [Bill],
) {
  require outlook.is_all_credit(usable)
  require proration.is_allowed(usable.map(entry => entry.value), charges, payments)
  require is_itemized(usable, charges, payments, bills) and outlook.has_only_estimates()
  claim every bill in bills { outlook.keeps_terms(bill.month, bill.line) }
}

proof fn same_gift(usable: [NamedGift], payments: [Payment], at: Int) {
  require usable.all_distinct(entry => entry.key) and 0 <= at < usable.size
  claim paid_in_name(usable, payments, usable[at].key) == allocation.paid_by(payments, at)
}

proof fn gifts_last(
  outlook: Outlook,
  usable: [NamedGift],
  charges: [MonthlyCharge],
  payments: [Payment],
) {
  require outlook.is_all_credit(usable)
  require proration.is_allowed(usable.map(entry => entry.value), charges, payments)
  claim every name, gift in outlook.gifts {
    gift.spent + paid_in_name(usable, payments, name) <= gift.amount
  } by {
    if usable.find_where(entry => entry.key == name) is some(at) {
      same_gift(usable, payments, at)
    } else {
      prove paid_in_name(usable, payments, name) == 0
    }
  }
}

proof fn statements_are_whole(
  outlook: Outlook,
  span: [YearMonth],
  charges: [MonthlyCharge],
  bills: [Bill],
  statements: Map<YearMonth, Statement>,
) {
  require outlook.is_all_usage(span, charges) and outlook.has_only_estimates()
  require bills.size == charges.size
  require every at, bill in bills {
    bill.month == charges[at].month
      and bill.line.service == charges[at].service
      and bill.line.usage == charges[at].amount
  }

  require statements.keys() == span and is_grouped(bills, statements)
  claim every month, statement in statements { outlook.is_billed_by(month, statement) } by {
    // A service has one charge in a month, so that month's bills are all for different ones.
    prove bills.filter(bill => bill.month == month).all_distinct(bill => bill.line.service)

    prove every service: ServiceId {
      if outlook.usage_of(service, month) > 0 {
        any bill in bills { bill.month == month and bill.line.service == service }
      }
    }
  }
}

// The credit up to a plan's first month is just that month's.
proof fn first_month_stands_alone(plan: Plan, first: YearMonth) {
  require plan.statements.has(first)
  require every month: YearMonth {
    if plan.statements.has(month) { first <= month }
  }

  claim plan.credit_through(first) == plan.statements[first].paid()
}
