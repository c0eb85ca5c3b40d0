// Why a plan's statements and waste are just what the solver's payments come to. None of this runs.
//
// The solver knows gifts and charges by position, and a plan knows them by name and month.
part of forecast

spec fn paid_in_name(usable: [NamedGift], payments: [Payment], name: Name) -> Int {
  payments.sum(payment => if usable.get(payment.gift)?.key == name { payment.amount } else { 0 })
}

spec fn paid_through(charges: [MonthlyCharge], payments: [Payment], last: YearMonth) -> Int {
  payments.sum(payment => if charges.get(payment.charge) is some(charge) and charge.month <= last {
    payment.amount
  } else {
    0
  })
}

spec fn credit_on_lines(lines: [DatedLine], last: YearMonth) -> Int {
  lines.sum(dated => if dated.month <= last { dated.line.paid() } else { 0 })
}

// Each charge has its line, whose credits are the payments for it.
spec fn is_itemized(
  usable: [NamedGift],
  charges: [MonthlyCharge],
  payments: [Payment],
  lines: [DatedLine],
) -> Bool {
  lines.size == charges.size
    and (every at, dated in lines {
      dated.month == charges[at].month
        and dated.line.service == charges[at].service
        and dated.line.usage == charges[at].amount
        and not dated.line.is_invoiced
    })
    and (every at, dated in lines { dated.line.paid() == allocation.paid_for(payments, at) })
    and (every at, dated in lines {
      every run: Days {
        dated.line.paid_within(dated.month, run)
          == proration.paid_within(usable.map(entry => entry.value), payments, at, dated.month, run)
      }
    })
    and (every dated in lines { dated.line.names_gifts_once() })
    and (every dated in lines {
      every credit in dated.line.credits {
        credit.amount > 0 and credit.days is not none and any entry in usable {
          entry.key == credit.gift
            and entry.value.is_meant_for(dated.line.service)
            and credit.days == entry.value.days_in(dated.month)
        }
      }
    })
}

spec fn lines_in(lines: [DatedLine], month: YearMonth) -> [Line] {
  lines.filter(dated => dated.month == month).map(dated => dated.line)
}

spec fn is_grouped(lines: [DatedLine], statements: Map<YearMonth, Statement>) -> Bool {
  every month, statement in statements { statement.lines == lines_in(lines, month) }
}

proof fn lines_keep_terms(
  outlook: Outlook,
  usable: [NamedGift],
  charges: [MonthlyCharge],
  payments: [Payment],
  lines: [DatedLine],
) {
  require is_all_credit(outlook, usable)
  require proration.is_allowed(usable.map(entry => entry.value), charges, payments)
  require is_itemized(usable, charges, payments, lines) and outlook.has_only_estimates()
  claim every dated in lines { keeps_terms(outlook, dated.month, dated.line) }
}

proof fn same_gift(usable: [NamedGift], payments: [Payment], at: Int) {
  require usable.all_distinct(entry => entry.key) and 0 <= at < usable.size
  claim paid_in_name(usable, payments, usable[at].key) == allocation.paid_by(payments, at)
}

proof fn gifts_last(
  outlook: Outlook,
  usable: [NamedGift],
  charges: [MonthlyCharge],
  payments: [Payment],
) {
  require is_all_credit(outlook, usable)
  require proration.is_allowed(usable.map(entry => entry.value), charges, payments)
  claim every name, gift in outlook.gifts {
    gift.spent + paid_in_name(usable, payments, name) <= gift.amount
  } by {
    if usable.find_where(entry => entry.key == name) is some(at) {
      same_gift(usable, payments, at)
    } else {
      prove paid_in_name(usable, payments, name) == 0
    }
  }
}

proof fn statements_are_whole(
  outlook: Outlook,
  span: [YearMonth],
  charges: [MonthlyCharge],
  lines: [DatedLine],
  statements: Map<YearMonth, Statement>,
) {
  require is_all_usage(outlook, span, charges) and outlook.has_only_estimates()
  require lines.size == charges.size
  require every at, dated in lines {
    dated.month == charges[at].month
      and dated.line.service == charges[at].service
      and dated.line.usage == charges[at].amount
  }

  require statements.keys() == span and is_grouped(lines, statements)
  claim every month, statement in statements { is_billed_by(outlook, month, statement) } by {
    // A service has one charge in a month, so that month's lines are all for different ones.
    prove lines.filter(dated => dated.month == month).all_distinct(dated => dated.line.service)

    prove every service: ServiceId {
      if outlook.usage_of(service, month) > 0 {
        any dated in lines { dated.month == month and dated.line.service == service }
      }
    }
  }
}
