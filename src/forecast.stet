// Plans the open months. A plan is never stored, so it can't be out of date.
part proofs/invoiced, proofs/plans, proofs/reassignments

import time { YearMonth }
import ./allocation
import ./days { Days, used_during }
import ./gifts { Gift, has_spent }
import ./invoices { Invoice }
import ./ledger { Payment, max_list_size }
import ./money { Cents }
import ./months
import ./names { Name, ServiceId }
import ./plan_rules {
  Spending, is_billed_by, is_plan_for, keeps_terms, permits, spent_on, spent_through,
}
import ./plans { Plan, has_gained, total_credit_through, total_paid_by }
import ./proration { DayPayment, MonthlyCharge, Payers }
import ./statements { Credit, Line, Statement }
import ./usage { Estimate, Schedule }

const min_months = 12

// All that a plan depends on.
pub data Outlook {
  open_month: YearMonth,
  gifts: Map<Name, Gift>,
  services: Map<ServiceId, Schedule>,
  actuals: Map<ServiceId, Cents>,     // For the open month.
  invoices: Map<ServiceId, Invoice>,  // Likewise.
}

pub spec fn Outlook.estimate_of(self, service: ServiceId, month: YearMonth) -> Int {
  if @services.get(service) is some(schedule) { schedule.amount_in(month) } else { 0 }
}

pub spec fn Outlook.invoice_for(self, service: ServiceId, month: YearMonth) -> Invoice? {
  if month == @open_month { @invoices.get(service) } else { none }
}

pub spec fn Outlook.actual_for(self, service: ServiceId, month: YearMonth) -> Cents? {
  if month == @open_month { @actuals.get(service) } else { none }
}

pub spec fn Outlook.usage_of(self, service: ServiceId, month: YearMonth) -> Int {
  @invoice_for(service, month)?.usage
    else @actual_for(service, month)
    else @estimate_of(service, month)
}

// The month is open, and the service has no figure for it yet.
pub spec fn Outlook.goes_by_estimate(self, service: ServiceId, month: YearMonth) -> Bool {
  month >= @open_month
    and @invoice_for(service, month) is none
    and @actual_for(service, month) is none
}

spec fn Outlook.has_only_estimates(self) -> Bool { @actuals.is_empty() and @invoices.is_empty() }

// The usage whose payers are ours to pick.
pub spec fn Outlook.uninvoiced(self, service: ServiceId, month: YearMonth) -> Int {
  if @invoice_for(service, month) is none { @usage_of(service, month) } else { 0 }
}

pub spec fn Outlook.drawn_from(self, gift: Name) -> Int {
  @invoices.entry_list().sum(entry => entry.value.paid_by(gift))
}

pub spec fn Outlook.drawn(self) -> Int {
  @invoices.entry_list().sum(entry => entry.value.draws.sum(draw => draw.amount))
}

// From this month on, every gift has expired and no estimate changes, so each month is the same.
pub fn Outlook.horizon(self) -> YearMonth {
  claim result >= @open_month
  claim every _, gift in @gifts { gift.expires.year_month() < result }
  claim every _, schedule in @services {
    every step in schedule.steps { step.from <= result }
  }

  var last = months.after(@open_month, min_months - 1)
  for _, gift in @gifts { last = max(last, months.after(gift.expires.year_month())) }
  for _, schedule in @services {
    for step in schedule.steps { last = max(last, step.from) }
  }

  last
}

// ## Making one

// A plan has to reach the horizon, or it would count credit that's still usable as wasted.
pub fn Outlook.plan_through(self, last: YearMonth, payers: Payers) -> Plan {
  require last >= @horizon()

  claim is_plan_for(self, last, result)

  // No reassignment pays more of the usage up to any month, so none leaves less of it to cash.
  claim every other: List<Spending> {
    every month: YearMonth {
      if permits(self, other) and month >= @open_month {
        @drawn() + spent_through(other, month) <= result.credit_through(month)
      }
    }
  }

  rest = @left_by_invoices()
  var plan = rest.pick_payers(last, payers)
  spec picked = plan
  invoiced = @invoiced_lines()
  plan.add_lines(@open_month, invoiced)
  proof invoices_complete_the_bills(self, rest, invoiced, picked, plan)
  proof invoices_keep_terms(self, rest, invoiced, picked, plan)
  proof leftovers_permit_as_much(self, rest)
  plan
}

// `month` shows this and `close` freezes it. The month is planned along with the later ones, so
// that it leaves them the gifts they need.
pub fn Outlook.statement_for(self, month: YearMonth) -> Statement {
  claim is_billed_by(self, month, result)
  claim every line in result.lines { keeps_terms(self, month, line) }
  claim every other: List<Spending> {
    if month == @open_month and permits(self, other) {
      @drawn() + spent_through(other, month) <= result.paid()
    }
  }

  plan = @plan_through(max(@horizon(), month), :in_order)
  proof plans.first_month_stands_alone(plan, @open_month)
  plan.statements[month]
}

fn Outlook.pick_payers(self, last: YearMonth, payers: Payers) -> Plan {
  require last >= @horizon()
  proved require @has_only_estimates()

  claim is_plan_for(self, last, result)
  claim every other: List<Spending> {
    every month: YearMonth {
      if permits(self, other) { spent_through(other, month) <= result.credit_through(month) }
    }
  }

  usable = @usable_gifts()
  span = months.span(@open_month, last)
  charges = @charges_during(span)
  payments = proration.allocate(usable.map(entry => entry.value), charges, @open_month, payers)
  lines = itemize(usable, charges, payments)
  plan = Plan(by_month(span, lines), @leftovers(usable, payments))
  proof lines_keep_terms(self, usable, charges, payments, lines)
  proof gifts_last(self, usable, charges, payments)
  proof statements_are_whole(self, span, charges, lines, plan.statements)
  proof no_reassignment_is_better(self, last, usable, span, charges, payments)
  plan
}

// ## Invoices

// The same usage and the same gifts, with every payer left for us to pick.
pub fn Outlook.with_our_payers(self) -> Outlook {
  claim result.open_month == @open_month and identical(result.gifts, @gifts)
  claim result.invoices.is_empty()
  claim every service: ServiceId {
    every month: YearMonth { result.usage_of(service, month) == @usage_of(service, month) }
  }

  var ours = Outlook { ..self, invoices: Map() }
  for service, invoice in @invoices {
    invariant every each: ServiceId {
      ours.actuals.get(each)
        == if _rest.has(each) {
          @actuals.get(each)
        } else {
          @invoices.get(each)?.usage else @actuals.get(each)
        }
    }

    ours.actuals[service] = invoice.usage
  }

  ours
}

// Their draws count as spent, and their services have nothing more to pay in the open month. Any
// other service's actual takes the place of its estimate there.
fn Outlook.left_by_invoices(self) -> Outlook {
  claim @leaves(result)

  var rest = Outlook { ..self, gifts: @gifts_after_draws(), actuals: Map(), invoices: Map() }
  spec start = rest
  var open_usage = copy @actuals
  for service, _ in @invoices {
    invariant every each: ServiceId {
      open_usage.get(each)
        == if @invoices.has(each) and not _rest.has(each) {
          some(Cents(0))
        } else {
          @actuals.get(each)
        }
    }

    open_usage[service] = 0
  }

  for service, amount in open_usage {
    invariant identical(rest, Outlook { ..start, services: rest.services })
    invariant every each: ServiceId {
      every month: YearMonth {
        rest.estimate_of(each, month)
          == if _rest.has(each) { @estimate_of(each, month) } else { @uninvoiced(each, month) }
      }
    }

    rest.set_open_usage(service, amount)
  }

  rest
}

fn Outlook.gifts_after_draws(self) -> Map<Name, Gift> {
  claim every name: Name {
    has_spent(@gifts.get(name), result.get(name), @drawn_from(name))
  }

  var drawn = copy @gifts
  entries = @invoices.entry_list()
  for done, entry in entries {
    invariant every name: Name {
      has_spent(
        @gifts.get(name),
        drawn.get(name),
        entries[..done].sum(each => each.value.paid_by(name)),
      )
    }

    spend(edit drawn, entry.value)
  }

  drawn
}

fn spend(edit books: Map<Name, Gift>, invoice: Invoice) {
  claim every name: Name {
    has_spent((old books).get(name), books.get(name), invoice.paid_by(name))
  }

  for done, draw in invoice.draws {
    invariant every name: Name {
      has_spent(
        (old books).get(name),
        books.get(name),
        invoice.draws[..done].sum(each => if each.gift == name { each.amount } else { 0 }),
      )
    }

    books[draw.gift].spent += draw.amount
  }
}

fn Outlook.set_open_usage(edit self, service: ServiceId, amount: Cents) {
  claim identical(self, Outlook { ..old self, services: @services })
  claim every each: ServiceId {
    every month: YearMonth {
      @estimate_of(each, month)
        == if each == service and month == @open_month {
          amount
        } else {
          (old self).estimate_of(each, month)
        }
    }
  }

  estimate = Estimate { amount, from: @open_month, through: @open_month }
  @services.get_or_insert(service, Schedule.new()).apply(estimate)
}

fn Outlook.invoiced_lines(self) -> List<Line> {
  claim @are_all_invoices(result)

  entries = @invoices.entry_list()
  lines = entries.map(entry => @invoiced_line(entry.key, entry.value))
  prove lines.all_distinct(line => line.service)
  prove lines.sum(line => line.paid()) == @drawn()
  prove every name: Name { lines.sum(line => line.paid_by(name)) == @drawn_from(name) }
  prove every line in lines {
    if line.usage == 0 { line.credits.is_empty() }
  }

  lines.filter(line => line.usage > 0)
}

// A gift may have been amended since the invoice came, so its days are the ones that it has now.
fn Outlook.invoiced_line(self, service: ServiceId, invoice: Invoice) -> Line {
  proved require @invoices.get(service) is some(entered) and identical(entered, invoice)
  claim result.service == service and keeps_terms(self, @open_month, result)
  claim result.paid() == invoice.draws.sum(draw => draw.amount)
  claim every name: Name { result.paid_by(name) == invoice.paid_by(name) }

  var credits = List<Credit>()
  for draw in invoice.draws {
    gift = @gifts[draw.gift]
    run = gift.days_in(@open_month)
    if run is none or not gift.covers(service) { panic("an invoice keeps to its gifts' terms") }
    credits.push(Credit { gift: draw.gift, amount: draw.amount, days: run })
  }

  Line { service, usage: invoice.usage, credits, is_invoiced: true }
}

// ## What the solver is handed

type NamedGift = MapEntry<Name, Gift>

// Each gift is listed once, as it is in the books, and none is left out that could still pay.
spec fn Outlook.is_all_credit(self, usable: [NamedGift]) -> Bool {
  usable.all_distinct(entry => entry.key)
    and (every entry in usable {
      @gifts.get(entry.key) is some(gift) and identical(gift, entry.value)
    })
    and (every name, gift in @gifts {
      every month: YearMonth {
        if @open_month <= month <= gift.expires.year_month() {
          any entry in usable { entry.key == name }
        }
      }
    })
}

fn Outlook.usable_gifts(self) -> List<NamedGift> {
  claim @is_all_credit(result)

  var usable = @gifts.entry_list().filter(entry => entry.value.lasts_into(@open_month))
  usable.sort_by(entry => (entry.value.expires, entry.key[..]))
  usable
}

// There's one charge for each service that uses anything in each of these months, in order of
// month.
spec fn Outlook.is_all_usage(self, span: [YearMonth], charges: [MonthlyCharge]) -> Bool {
  (every charge in charges {
    span.has(charge.month)
      and charge.amount > 0
      and charge.amount == @estimate_of(charge.service, charge.month)
  })
    and (every month in span {
      every service: ServiceId {
        if @estimate_of(service, month) > 0 {
          any charge in charges { charge.service == service and charge.month == month }
        }
      }
    })
    and (every j in 0..charges.size {
      every i in 0..j {
        charges[i].month < charges[j].month
          or charges[i].month == charges[j].month and charges[i].service != charges[j].service
      }
    })
}

fn Outlook.charges_during(self, span: [YearMonth]) -> List<MonthlyCharge> {
  proved require months.is_in_order(span)
  claim @is_all_usage(span, result)

  var charges = List<MonthlyCharge>()
  for month in span { charges.append(@charges_in(month)) }

  charges
}

fn Outlook.charges_in(self, month: YearMonth) -> List<MonthlyCharge> {
  claim @is_all_usage([month], result)

  @services
    .map((service, schedule) => MonthlyCharge { service, month, amount: schedule.amount_in(month) })
    .filter(charge => charge.amount > 0)
    .sorted_by(charge => charge.service)
}

// ## What becomes of its payments

// A line that hasn't been put on its month's statement yet.
data DatedLine { month: YearMonth, line: Line }

fn itemize(usable: [NamedGift], charges: [MonthlyCharge], payments: [Payment]) -> List<DatedLine> {
  proved require usable.all_distinct(entry => entry.key)
  proved require proration.is_allowed(usable.map(entry => entry.value), charges, payments)
  claim is_itemized(usable, charges, payments, result)
  claim every name: Name {
    result.sum(dated => dated.line.paid_by(name)) == paid_in_name(usable, payments, name)
  }

  claim every last: YearMonth {
    credit_on_lines(result, last) == paid_through(charges, payments, last)
  }

  var lines = charges.map(charge => DatedLine {
    month: charge.month,
    line: Line { service: charge.service, usage: charge.amount },
  })

  for done, payment in payments {
    invariant is_itemized(usable, charges, payments[..done], lines)

    payer = usable[payment.gift]
    edit dated = lines[payment.charge]
    dated.line.add(Credit {
      gift: payer.key,
      amount: Cents(payment.amount),
      days: payer.value.days_in(dated.month),
    })
  }

  lines
}

fn by_month(span: [YearMonth], lines: [DatedLine]) -> Map<YearMonth, Statement> {
  proved require months.is_in_order(span)
  claim result.keys() == span
  claim is_grouped(lines, result)
  claim every name: Name {
    total_paid_by(result, name) == lines.sum(dated => dated.line.paid_by(name))
  }

  claim every last: YearMonth {
    total_credit_through(result, last) == credit_on_lines(lines, last)
  }

  var statements = Map.of(span, month => (month, Statement {}))
  for done, dated in lines {
    invariant statements.keys() == span
    invariant is_grouped(lines[..done], statements)
    invariant every name: Name {
      total_paid_by(statements, name) == lines[..done].sum(each => each.line.paid_by(name))
    }

    invariant every last: YearMonth {
      total_credit_through(statements, last) == credit_on_lines(lines[..done], last)
    }

    statements[dated.month].lines.push(dated.line)
  }

  statements
}

fn Outlook.leftovers(self, usable: [NamedGift], payments: [Payment]) -> Map<Name, Int> {
  claim every name: Name { result.has(name) == @gifts.has(name) }
  claim every name, gift in @gifts {
    result.get(name) is some(left)
      and left == gift.amount - gift.spent - paid_in_name(usable, payments, name)
  }

  var leftovers = Map.of_pairs(@gifts.map((name, gift) => (name, gift.balance())))
  for done, payment in payments {
    invariant every name: Name { leftovers.has(name) == @gifts.has(name) }
    invariant every name, gift in @gifts {
      leftovers.get(name) is some(left)
        and left == gift.amount - gift.spent - paid_in_name(usable, payments[..done], name)
    }

    leftovers[usable[payment.gift].key] -= payment.amount
  }

  leftovers
}

// The charity is never told to find cash for a month, if the invoices' draws and what's left of
// its gifts could pay for everything up to then.
pub proof fn no_cash_bill_comes_early(
  outlook: Outlook,
  last: YearMonth,
  payers: Payers,
  other: List<Spending>,
) {
  require last >= outlook.horizon() and permits(outlook, other)
  claim if outlook.plan_through(last, payers) returns plan {
    if plan.first_cash_month() returns some(first) {
      outlook.drawn() + spent_through(other, first) < plan.usage_through(first)
    }
  } by {
    if outlook.plan_through(last, payers) returns plan {
      if plan.first_cash_month() returns some(first) {
        prove every _, statement in plan.statements { statement.paid() <= statement.used() }
        prove plan.credit_through(first) < plan.usage_through(first)
      }
    }
  }
}
