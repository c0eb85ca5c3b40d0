// Lays out plans and statements for people to read.
import time { YearMonth }
import unicode
import ./forecast { Outlook, Plan }
import ./money { dollars }
import ./statements { Statement }

pub fn runway(outlook: Outlook) -> Text {
  last = outlook.horizon()
  plan = outlook.plan_through(last)
  summary: List<List<Text>> = [
    ["first cash bill", first_bill(plan)],
    ["cash through {last}", dollars(plan.total_cash())],
    ["credit wasted", dollars(plan.total_wasted())],
  ]

  [
    unicode.format_table(summary, []),
    gift_table(outlook, plan),
    month_table(plan.statements.map((month, each) => month_row(month, each))),
  ].join("\n")
}

fn first_bill(plan: Plan) -> Text {
  month = plan.first_cash_month() else return "none"
  "{dollars(plan.cash_in(month))} in {month}"
}

fn gift_table(outlook: Outlook, plan: Plan) -> Text {
  var rows: List<List<Text>> = [["gift", "expires", "amount", "spent", "planned", "wasted"]]
  for name, gift in outlook.gifts {
    wasted = plan.wasted[name]
    amounts: List<Int> = [gift.amount, gift.spent, gift.balance() - wasted, wasted]
    rows.push(["{name}", "{gift.expires}"] + amounts.map(dollars))
  }

  unicode.format_table(rows, [:left, :left, :right, :right, :right, :right])
}

pub fn month_row(month: YearMonth, statement: Statement) -> List<Text> {
  ["{month}", dollars(statement.usage()), dollars(statement.credit()), dollars(statement.cash())]
}

pub fn month_table(rows: [List<Text>]) -> Text {
  heading: List<List<Text>> = [["month", "usage", "credit", "cash"]]
  unicode.format_table(heading + rows, [:left, :right, :right, :right])
}

pub fn statement_table(statement: Statement) -> Text {
  var rows: List<List<Text>> = [["service", "usage", "credit", "cash", "gifts"]]
  for line in statement.lines {
    payers = line.credits.map(credit => "{credit.gift} {dollars(credit.amount)}").join(", ")
    rows.push([
      line.service.text(),
      dollars(line.usage),
      dollars(line.credit()),
      dollars(line.cash()),
      payers,
    ])
  }

  rows.push([
    "total",
    dollars(statement.usage()),
    dollars(statement.credit()),
    dollars(statement.cash()),
  ])
  unicode.format_table(rows, [:left, :right, :right, :right])
}
