// Plans the open months. A plan is never stored, so it can't be out of date.
part proofs/invoiced, proofs/plans, proofs/reassignments

import time { YearMonth }
import ./allocation
import ./days { Days, used_during }
import ./gifts { Gift, has_spent }
import ./invoices { Invoice }
import ./ledger { Payment, max_list_size }
import ./money { Cents }
import ./months
import ./names { Name, ServiceId }
import ./outlooks { Outlook }
import ./plan_rules {
  Spending, is_billed_by, is_plan_for, keeps_terms, permits, spent_on, spent_through,
}
import ./plans { Plan, has_gained, total_credit_through, total_paid_by }
import ./proration { DayPayment, MonthlyCharge, Payers }
import ./statements { Credit, Line, Statement }

// A plan has to reach the horizon, or it would count credit that's still usable as wasted.
pub fn plan_through(outlook: Outlook, last: YearMonth, payers: Payers) -> Plan {
  require last >= outlook.horizon()

  claim is_plan_for(outlook, last, result)

  // No reassignment pays more of the usage up to any month, so none leaves less of it to cash.
  claim every other: List<Spending> {
    every month: YearMonth {
      if permits(outlook, other) and month >= outlook.open_month {
        outlook.drawn() + spent_through(other, month) <= result.credit_through(month)
      }
    }
  }

  rest = left_by_invoices(outlook)
  var plan = pick_payers(rest, last, payers)
  spec picked = plan
  invoiced = invoiced_lines(outlook)
  plan.add_lines(outlook.open_month, invoiced)
  proof invoices_complete_the_bills(outlook, rest, invoiced, picked, plan)
  proof invoices_keep_terms(outlook, rest, invoiced, picked, plan)
  proof leftovers_permit_as_much(outlook, rest)
  plan
}

// `month` shows this and `close` freezes it. The month is planned along with the later ones, so
// that it leaves them the gifts they need.
pub fn statement_for(outlook: Outlook, month: YearMonth) -> Statement {
  claim is_billed_by(outlook, month, result)
  claim every line in result.lines { keeps_terms(outlook, month, line) }
  claim every other: List<Spending> {
    if month == outlook.open_month and permits(outlook, other) {
      outlook.drawn() + spent_through(other, month) <= result.paid()
    }
  }

  plan = plan_through(outlook, max(outlook.horizon(), month), :in_order)
  proof plans.first_month_stands_alone(plan, outlook.open_month)
  plan.statements[month]
}

fn pick_payers(outlook: Outlook, last: YearMonth, payers: Payers) -> Plan {
  require last >= outlook.horizon()
  proved require outlook.has_only_estimates()

  claim is_plan_for(outlook, last, result)
  claim every other: List<Spending> {
    every month: YearMonth {
      if permits(outlook, other) { spent_through(other, month) <= result.credit_through(month) }
    }
  }

  usable = usable_gifts(outlook)
  span = months.span(outlook.open_month, last)
  charges = charges_during(outlook, span)
  payments =
    proration.allocate(usable.map(entry => entry.value), charges, outlook.open_month, payers)
  lines = itemize(usable, charges, payments)
  plan = Plan(by_month(span, lines), leftovers(outlook, usable, payments))
  proof lines_keep_terms(outlook, usable, charges, payments, lines)
  proof gifts_last(outlook, usable, charges, payments)
  proof statements_are_whole(outlook, span, charges, lines, plan.statements)
  proof no_reassignment_is_better(outlook, last, usable, span, charges, payments)
  plan
}

// ## Invoices

// Their draws count as spent, and their services have nothing more to pay in the open month. Any
// other service's actual takes the place of its estimate there.
fn left_by_invoices(outlook: Outlook) -> Outlook {
  claim leaves(outlook, result)

  var rest = Outlook {
    ..outlook,
    gifts: gifts_after_draws(outlook),
    actuals: Map(),
    invoices: Map(),
  }

  spec start = rest
  var open_usage = copy outlook.actuals
  for service, _ in outlook.invoices {
    invariant every each: ServiceId {
      open_usage.get(each)
        == if outlook.invoices.has(each) and not _rest.has(each) {
          some(Cents(0))
        } else {
          outlook.actuals.get(each)
        }
    }

    open_usage[service] = 0
  }

  for service, amount in open_usage {
    invariant identical(rest, Outlook { ..start, services: rest.services })
    invariant every each: ServiceId {
      every month: YearMonth {
        rest.estimate_of(each, month)
          == if _rest.has(each) {
            outlook.estimate_of(each, month)
          } else {
            outlook.uninvoiced(each, month)
          }
      }
    }

    rest.set_open_usage(service, amount)
  }

  rest
}

fn gifts_after_draws(outlook: Outlook) -> Map<Name, Gift> {
  claim every name: Name {
    has_spent(outlook.gifts.get(name), result.get(name), outlook.drawn_from(name))
  }

  var drawn = copy outlook.gifts
  entries = outlook.invoices.entry_list()
  for done, entry in entries {
    invariant every name: Name {
      has_spent(
        outlook.gifts.get(name),
        drawn.get(name),
        entries[..done].sum(each => each.value.paid_by(name)),
      )
    }

    spend(edit drawn, entry.value)
  }

  drawn
}

fn spend(edit books: Map<Name, Gift>, invoice: Invoice) {
  claim every name: Name {
    has_spent((old books).get(name), books.get(name), invoice.paid_by(name))
  }

  for done, draw in invoice.draws {
    invariant every name: Name {
      has_spent(
        (old books).get(name),
        books.get(name),
        invoice.draws[..done].sum(each => if each.gift == name { each.amount } else { 0 }),
      )
    }

    books[draw.gift].spent += draw.amount
  }
}

fn invoiced_lines(outlook: Outlook) -> List<Line> {
  claim are_all_invoices(outlook, result)

  entries = outlook.invoices.entry_list()
  lines = entries.map(entry => invoiced_line(outlook, entry.key, entry.value))
  prove lines.all_distinct(line => line.service)
  prove lines.sum(line => line.paid()) == outlook.drawn()
  prove every name: Name {
    lines.sum(line => line.paid_by(name)) == outlook.drawn_from(name)
  }

  prove every line in lines {
    if line.usage == 0 { line.credits.is_empty() }
  }

  lines.filter(line => line.usage > 0)
}

// A gift may have been amended since the invoice came, so its days are the ones that it has now.
fn invoiced_line(outlook: Outlook, service: ServiceId, invoice: Invoice) -> Line {
  proved require outlook.invoices.get(service) is some(entered) and identical(entered, invoice)
  claim result.service == service and keeps_terms(outlook, outlook.open_month, result)
  claim result.paid() == invoice.draws.sum(draw => draw.amount)
  claim every name: Name { result.paid_by(name) == invoice.paid_by(name) }

  var credits = List<Credit>()
  for draw in invoice.draws {
    gift = outlook.gifts[draw.gift]
    run = gift.days_in(outlook.open_month)
    if run is none or not gift.covers(service) { panic("an invoice keeps to its gifts' terms") }
    credits.push(Credit { gift: draw.gift, amount: draw.amount, days: run })
  }

  Line { service, usage: invoice.usage, credits, is_invoiced: true }
}

// ## What the solver is handed

type NamedGift = MapEntry<Name, Gift>

// Each gift is listed once, as it is in the books, and none is left out that could still pay.
spec fn is_all_credit(outlook: Outlook, usable: [NamedGift]) -> Bool {
  usable.all_distinct(entry => entry.key)
    and (every entry in usable {
      outlook.gifts.get(entry.key) is some(gift) and identical(gift, entry.value)
    })
    and (every name, gift in outlook.gifts {
      every month: YearMonth {
        if outlook.open_month <= month <= gift.expires.year_month() {
          any entry in usable { entry.key == name }
        }
      }
    })
}

fn usable_gifts(outlook: Outlook) -> List<NamedGift> {
  claim is_all_credit(outlook, result)

  var usable =
    outlook.gifts.entry_list().filter(entry => entry.value.lasts_into(outlook.open_month))
  usable.sort_by(entry => (entry.value.expires, entry.key[..]))
  usable
}

// There's one charge for each service that uses anything in each of these months, in order of
// month.
spec fn is_all_usage(outlook: Outlook, span: [YearMonth], charges: [MonthlyCharge]) -> Bool {
  (every charge in charges {
    span.has(charge.month)
      and charge.amount > 0
      and charge.amount == outlook.estimate_of(charge.service, charge.month)
  })
    and (every month in span {
      every service: ServiceId {
        if outlook.estimate_of(service, month) > 0 {
          any charge in charges { charge.service == service and charge.month == month }
        }
      }
    })
    and (every j in 0..charges.size {
      every i in 0..j {
        charges[i].month < charges[j].month
          or charges[i].month == charges[j].month and charges[i].service != charges[j].service
      }
    })
}

fn charges_during(outlook: Outlook, span: [YearMonth]) -> List<MonthlyCharge> {
  proved require months.is_in_order(span)
  claim is_all_usage(outlook, span, result)

  var charges = List<MonthlyCharge>()
  for month in span { charges.append(charges_in(outlook, month)) }

  charges
}

fn charges_in(outlook: Outlook, month: YearMonth) -> List<MonthlyCharge> {
  claim is_all_usage(outlook, [month], result)

  outlook.services
    .map((service, schedule) => MonthlyCharge { service, month, amount: schedule.amount_in(month) })
    .filter(charge => charge.amount > 0)
    .sorted_by(charge => charge.service)
}

// ## What becomes of its payments

// A line that hasn't been put on its month's statement yet.
data DatedLine { month: YearMonth, line: Line }

fn itemize(usable: [NamedGift], charges: [MonthlyCharge], payments: [Payment]) -> List<DatedLine> {
  proved require usable.all_distinct(entry => entry.key)
  proved require proration.is_allowed(usable.map(entry => entry.value), charges, payments)
  claim is_itemized(usable, charges, payments, result)
  claim every name: Name {
    result.sum(dated => dated.line.paid_by(name)) == paid_in_name(usable, payments, name)
  }

  claim every last: YearMonth {
    credit_on_lines(result, last) == paid_through(charges, payments, last)
  }

  var lines = charges.map(charge => DatedLine {
    month: charge.month,
    line: Line { service: charge.service, usage: charge.amount },
  })

  for done, payment in payments {
    invariant is_itemized(usable, charges, payments[..done], lines)

    payer = usable[payment.gift]
    edit dated = lines[payment.charge]
    dated.line.add(Credit {
      gift: payer.key,
      amount: Cents(payment.amount),
      days: payer.value.days_in(dated.month),
    })
  }

  lines
}

fn by_month(span: [YearMonth], lines: [DatedLine]) -> Map<YearMonth, Statement> {
  proved require months.is_in_order(span)
  claim result.keys() == span
  claim is_grouped(lines, result)
  claim every name: Name {
    total_paid_by(result, name) == lines.sum(dated => dated.line.paid_by(name))
  }

  claim every last: YearMonth {
    total_credit_through(result, last) == credit_on_lines(lines, last)
  }

  var statements = Map.of(span, month => (month, Statement {}))
  for done, dated in lines {
    invariant statements.keys() == span
    invariant is_grouped(lines[..done], statements)
    invariant every name: Name {
      total_paid_by(statements, name) == lines[..done].sum(each => each.line.paid_by(name))
    }

    invariant every last: YearMonth {
      total_credit_through(statements, last) == credit_on_lines(lines[..done], last)
    }

    statements[dated.month].lines.push(dated.line)
  }

  statements
}

fn leftovers(outlook: Outlook, usable: [NamedGift], payments: [Payment]) -> Map<Name, Int> {
  claim every name: Name { result.has(name) == outlook.gifts.has(name) }
  claim every name, gift in outlook.gifts {
    result.get(name) is some(left)
      and left == gift.amount - gift.spent - paid_in_name(usable, payments, name)
  }

  var unspent = Map.of_pairs(outlook.gifts.map((name, gift) => (name, gift.balance())))
  for done, payment in payments {
    invariant every name: Name { unspent.has(name) == outlook.gifts.has(name) }
    invariant every name, gift in outlook.gifts {
      unspent.get(name) is some(left)
        and left == gift.amount - gift.spent - paid_in_name(usable, payments[..done], name)
    }

    unspent[usable[payment.gift].key] -= payment.amount
  }

  unspent
}

// The charity is never told to find cash for a month, if the invoices' draws and what's left of
// its gifts could pay for everything up to then.
pub proof fn no_cash_bill_comes_early(
  outlook: Outlook,
  last: YearMonth,
  payers: Payers,
  other: List<Spending>,
) {
  require last >= outlook.horizon() and permits(outlook, other)
  claim if plan_through(outlook, last, payers) returns plan {
    if plan.first_cash_month() returns some(first) {
      outlook.drawn() + spent_through(other, first) < plan.usage_through(first)
    }
  } by {
    if plan_through(outlook, last, payers) returns plan {
      if plan.first_cash_month() returns some(first) {
        prove every _, statement in plan.statements { statement.paid() <= statement.used() }
        prove plan.credit_through(first) < plan.usage_through(first)
      }
    }
  }
}
