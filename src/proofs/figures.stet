// Why a plan for an outlook that's reduced to estimates, with the invoices' lines added, is a plan
// for the whole outlook. None of this runs.
part of forecast

// `rest` has no figures. Its estimate for the open month is 0 where there's an invoice, and the
// actual where there's one of those. Its gifts have spent what the invoices draw.
spec fn is_reduced_to(outlook: Outlook, rest: Outlook) -> Bool {
  rest.open_month == outlook.open_month
    and rest.has_only_estimates()
    and (every service: ServiceId {
      every month: YearMonth {
        rest.estimate_of(service, month) == outlook.uninvoiced(service, month)
      }
    })
    and (every name: Name {
      has_spent(outlook.gifts.get(name), rest.gifts.get(name), outlook.drawn_from(name))
    })
}

// Each invoice that has any usage has one line, and those come to all that's drawn.
spec fn are_all_invoices(outlook: Outlook, lines: [Line]) -> Bool {
  lines.all_distinct(line => line.service)
    and (every line in lines {
      line.usage > 0
        and outlook.invoices.has(line.service)
        and keeps_terms(outlook, outlook.open_month, line)
    })
    and (every service, invoice in outlook.invoices {
      if invoice.usage > 0 {
        any line in lines { line.service == service }
      }
    })
    and lines.sum(line => line.paid()) == outlook.drawn()
    and (every name: Name {
      lines.sum(line => line.paid_by(name)) == outlook.drawn_from(name)
    })
}

proof fn invoices_complete_the_bills(
  outlook: Outlook,
  rest: Outlook,
  invoiced: [Line],
  picked: Plan,
  plan: Plan,
) {
  require is_reduced_to(outlook, rest) and are_all_invoices(outlook, invoiced)
  require has_gained(picked, plan, outlook.open_month, invoiced)
  require every month, statement in picked.statements { is_billed_by(rest, month, statement) }
  claim every month, statement in plan.statements { is_billed_by(outlook, month, statement) } by {
    if month == outlook.open_month {
      open_month_is_whole(outlook, rest, invoiced, picked.statements[month], statement)
    } else {
      prove is_billed_by(rest, month, statement)
      prove every service: ServiceId {
        rest.usage_of(service, month) == outlook.usage_of(service, month)
      }
    }
  }
}

proof fn open_month_is_whole(
  outlook: Outlook,
  rest: Outlook,
  invoiced: [Line],
  was: Statement,
  now: Statement,
) {
  require is_reduced_to(outlook, rest) and are_all_invoices(outlook, invoiced)
  require is_billed_by(rest, outlook.open_month, was)
    and is_permutation(now.lines, was.lines + invoiced)
  claim is_billed_by(outlook, outlook.open_month, now)

  prove every line in was.lines { not outlook.invoices.has(line.service) }
  prove (was.lines + invoiced).all_distinct(line => line.service)

  permutation_distinct(now.lines, was.lines + invoiced, line => line.service)
}

proof fn invoices_keep_terms(
  outlook: Outlook,
  rest: Outlook,
  invoiced: [Line],
  picked: Plan,
  plan: Plan,
) {
  require is_reduced_to(outlook, rest) and are_all_invoices(outlook, invoiced)
  require has_gained(picked, plan, outlook.open_month, invoiced)
  require every month, statement in picked.statements { is_billed_by(rest, month, statement) }
  require every month, statement in picked.statements {
    every line in statement.lines { keeps_terms(rest, month, line) }
  }

  claim every month, statement in plan.statements {
    every line in statement.lines { keeps_terms(outlook, month, line) }
  } by {
    was = picked.statements[month]
    prove every each in was.lines { keeps_terms(outlook, month, each) } by {
      picked_line_keeps_terms(outlook, rest, month, each)
    }
  }
}

proof fn picked_line_keeps_terms(outlook: Outlook, rest: Outlook, month: YearMonth, line: Line) {
  require is_reduced_to(outlook, rest) and keeps_terms(rest, month, line)
  require rest.usage_of(line.service, month) > 0
  claim keeps_terms(outlook, month, line)

  prove every credit in line.credits {
    outlook.gifts.get(credit.gift) is some(gift)
      and credit.days == gift.days_in(month)
      and gift.allows(line.service, month, credit.days_in(month))
  } by {
    gifts.only_terms_matter(rest.gifts[credit.gift], outlook.gifts[credit.gift])
  }
}

proof fn rest_permits_as_much(outlook: Outlook, rest: Outlook) {
  require is_reduced_to(outlook, rest)
  claim every other: List<Spending> {
    if permits(outlook, other) { permits(rest, other) }
  }
}
