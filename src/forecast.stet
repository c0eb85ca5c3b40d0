// Plans the open months. A plan is never stored, so it can't be out of date.
part forecast/charges, forecast/figures, forecast/lines
part proofs/figures, proofs/lines, proofs/reassignments

import time { YearMonth }
import ./allocation
import ./days { Days, used_during }
import ./gifts { Gift, has_spent }
import ./invoices { Invoice }
import ./ledger { Payment, max_list_size }
import ./money { Cents }
import ./months
import ./names { Name, ServiceId }
import ./outlooks { Outlook }
import ./plan_rules {
  Spending, is_billed_by, is_plan_for, keeps_terms, permits, spent_on, spent_through,
}
import ./plans { Plan, has_gained, total_credit_through, total_paid_by }
import ./proration { DayPayment, MonthlyCharge, Payers }
import ./statements { Credit, Line, Statement }

// A plan has to reach the horizon, or it would count credit that's still usable as wasted.
pub fn plan_through(outlook: Outlook, last: YearMonth, payers: Payers) -> Plan {
  require last >= outlook.horizon()

  claim is_plan_for(outlook, last, result)

  // No reassignment pays more of the usage up to any month, so none leaves less of it to cash.
  claim every other: List<Spending> {
    every month: YearMonth {
      if permits(outlook, other) and month >= outlook.open_month {
        outlook.drawn() + spent_through(other, month) <= result.credit_through(month)
      }
    }
  }

  rest = reduce_to_estimates(outlook)
  var plan = pick_payers(rest, last, payers)
  spec picked = plan
  invoiced = invoiced_lines(outlook)
  plan.add_lines(outlook.open_month, invoiced)
  proof invoices_complete_the_bills(outlook, rest, invoiced, picked, plan)
  proof invoices_keep_terms(outlook, rest, invoiced, picked, plan)
  proof rest_permits_as_much(outlook, rest)
  plan
}

// `month` shows this and `close` freezes it. The month is planned along with the later ones, so
// that it leaves them the gifts they need.
pub fn statement_for(outlook: Outlook, month: YearMonth) -> Statement {
  claim is_billed_by(outlook, month, result)
  claim every line in result.lines { keeps_terms(outlook, month, line) }
  claim every other: List<Spending> {
    if month == outlook.open_month and permits(outlook, other) {
      outlook.drawn() + spent_through(other, month) <= result.paid()
    }
  }

  plan = plan_through(outlook, max(outlook.horizon(), month), :in_order)
  proof plans.first_month_stands_alone(plan, outlook.open_month)
  plan.statements[month]
}

fn pick_payers(outlook: Outlook, last: YearMonth, payers: Payers) -> Plan {
  require last >= outlook.horizon()
  proved require outlook.has_only_estimates()

  claim is_plan_for(outlook, last, result)
  claim every other: List<Spending> {
    every month: YearMonth {
      if permits(outlook, other) { spent_through(other, month) <= result.credit_through(month) }
    }
  }

  usable = usable_gifts(outlook)
  span = months.span(outlook.open_month, last)
  charges = charges_during(outlook, span)
  payments =
    proration.allocate(usable.map(entry => entry.value), charges, outlook.open_month, payers)
  lines = itemize(usable, charges, payments)
  plan = Plan(by_month(span, lines), leftovers(outlook, usable, payments))
  proof lines_keep_terms(outlook, usable, charges, payments, lines)
  proof gifts_last(outlook, usable, charges, payments)
  proof statements_are_whole(outlook, span, charges, lines, plan.statements)
  proof no_reassignment_is_better(outlook, last, usable, span, charges, payments)
  plan
}

// The charity is never told to find cash for a month, if the invoices' draws and what's left of
// its gifts could pay for everything up to then.
pub proof fn no_cash_bill_comes_early(
  outlook: Outlook,
  last: YearMonth,
  payers: Payers,
  other: List<Spending>,
) {
  require last >= outlook.horizon() and permits(outlook, other)
  claim if plan_through(outlook, last, payers) returns plan {
    if plan.first_cash_month() returns some(first) {
      outlook.drawn() + spent_through(other, first) < plan.usage_through(first)
    }
  } by {
    if plan_through(outlook, last, payers) returns plan {
      if plan.first_cash_month() returns some(first) {
        prove every _, statement in plan.statements { statement.paid() <= statement.used() }
        prove plan.credit_through(first) < plan.usage_through(first)
      }
    }
  }
}
