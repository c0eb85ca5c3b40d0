// Lays out plans and statements for people to read.
import time { YearMonth }
import unicode
import ./forecast { plan_through, statement_for }
import ./money { dollars }
import ./months
import ./outlooks { Outlook }
import ./plans { Plan }
import ./proposals { Change, Proposal }
import ./refusal { Refusal }
import ./statements { Statement }

pub fn runway(outlook: Outlook) -> Text {
  last = outlook.horizon()
  plan = plan_through(outlook, last, :any_that_fit)
  summary: List<List<Text>> = [
    ["first cash bill", first_bill(plan)],
    ["cash through {last}", dollars(plan.total_cash())],
    ["credit wasted", dollars(plan.total_wasted())],
  ]

  [
    unicode.format_table(summary, []),
    gift_table(outlook, plan),
    month_table(plan.statements.map((month, each) => month_row(month, each))),
  ].join("\n")
}

pub fn comparison(outlook: Outlook, proposal: Proposal) -> Text {
  changed = proposal.applied_to(outlook)
  last = max(outlook.horizon(), changed.horizon())
  (current, proposed) =
    (plan_through(outlook, last, :any_that_fit), plan_through(changed, last, :any_that_fit))
  verdict: Text = match proposed.first_month_costing_more_than(current) {
    some(month) => "it begins to cost real money in {month}"
    none => "it never raises a cash bill"
  }

  changes = proposal.changes.map(change => describe_change(outlook, change)).join("\n")
  "{changes}\n{verdict}\n\n{comparison_table("current", current, "proposed", proposed, last)}"
}

pub fn reconciliation(outlook: Outlook) -> Text {
  if outlook.invoices.is_empty() {
    fail Refusal(:missing, "there is no invoice in {outlook.open_month}")
  }

  last = outlook.horizon()
  ours = plan_through(outlook.with_our_payers(), last, :any_that_fit)
  comparison_table("ours", ours, "invoiced", plan_through(outlook, last, :any_that_fit), last)
}

fn comparison_table(left: Str, before: Plan, right: Str, after: Plan, last: YearMonth) -> Text {
  rows: List<List<Text>> = [
    ["", left, right, "change"],
    ["first cash bill", first_bill(before), first_bill(after)],
    comparison_row("cash through {last}", before.total_cash(), after.total_cash()),
    comparison_row("credit wasted", before.total_wasted(), after.total_wasted()),
  ]

  unicode.format_table(rows, [:left, :right, :right, :right])
}

fn comparison_row(label: Str, current: Int, proposed: Int) -> List<Text> {
  sign = if proposed > current { "+" } else { "" }
  [label, dollars(current), dollars(proposed), "{sign}{dollars(proposed - current)}"]
}

pub fn describe_change(outlook: Outlook, change: Change) -> Text {
  Change { service, estimate } = change
  action = if outlook.services.has(service) {
    "resize {service.text()} to"
  } else {
    "add {service.text()} at"
  }

  ending = estimate.through.map(last => " through {last}") else ""
  note: Text = match change.counts_from(outlook) {
    none => " (counts in no month)"
    some(first) => if first > estimate.from { " (counts from {first})" } else { "" }
  }

  "{action} {dollars(estimate.amount)} a month from {estimate.from}{ending}{note}"
}

fn first_bill(plan: Plan) -> Text {
  month = plan.first_cash_month() else return "none"
  "{dollars(plan.cash_in(month))} in {month}"
}

fn gift_table(outlook: Outlook, plan: Plan) -> Text {
  var rows: List<List<Text>> = [["gift", "expires", "amount", "spent", "planned", "wasted"]]
  for name, gift in outlook.gifts {
    wasted = plan.wasted[name]
    amounts: List<Int> = [gift.amount, gift.spent, gift.balance() - wasted, wasted]
    rows.push(["{name}", "{gift.expires}"] + amounts.map(dollars))
  }

  unicode.format_table(rows, [:left, :left, :right, :right, :right, :right])
}

pub fn month_row(month: YearMonth, statement: Statement) -> List<Text> {
  ["{month}", dollars(statement.usage()), dollars(statement.credit()), dollars(statement.cash())]
}

pub fn month_table(rows: [List<Text>]) -> Text {
  heading: List<List<Text>> = [["month", "usage", "credit", "cash"]]
  unicode.format_table(heading + rows, [:left, :right, :right, :right])
}

// A review can run past this outlook's horizon, so this goes as far as any horizon could.
pub fn planned_month(outlook: Outlook, month: YearMonth) -> Text {
  (first, last) = (outlook.open_month, months.after(outlook.open_month, months.max_ahead + 1))
  if not (first <= month <= last) {
    fail Refusal(:missing, "a plan can run from {first} through {last}")
  }

  "{month} is planned\n{statement_table(statement_for(outlook, month))}"
}

pub fn closed_month(month: YearMonth, statement: Statement) -> Text {
  "{month} is closed\n{statement_table(statement)}"
}

fn statement_table(statement: Statement) -> Text {
  var rows: List<List<Text>> = [["service", "usage", "credit", "cash", "gifts"]]
  for line in statement.lines {
    payers = line.credits.map(credit => "{credit.gift} {dollars(credit.amount)}").join(", ")
    rows.push([
      line.service.text(),
      dollars(line.usage),
      dollars(line.credit()),
      dollars(line.cash()),
      payers,
    ])
  }

  rows.push([
    "total",
    dollars(statement.usage()),
    dollars(statement.credit()),
    dollars(statement.cash()),
  ])
  invoiced = statement.lines.filter(line => line.is_invoiced).map(line => line.service.text())
  ending: Text = if invoiced.is_empty() { "" } else { "invoiced: {invoiced.join(", ")}\n" }
  unicode.format_table(rows, [:left, :right, :right, :right]) + ending
}
