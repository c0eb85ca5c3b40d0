// A statement for each open month, and what each gift wastes. forecast.stet works them out.
import time { YearMonth }
import ./months
import ./names { Name }
import ./statements { Line, Statement }

pub type Plan {
  pub readonly statements: Map<YearMonth, Statement>,
  pub readonly wasted: Map<Name, Int>,  // What each gift has left when it expires.
}
  claim months.is_in_order(@statements.keys())

// ## Terms for claims

pub spec fn Plan.paid_by(self, gift: Name) -> Int { total_paid_by(@statements, gift) }

pub spec fn total_paid_by(statements: Map<YearMonth, Statement>, gift: Name) -> Int {
  statements.values().sum(statement => statement.paid_by(gift))
}

pub spec fn Plan.usage_through(self, last: YearMonth) -> Int {
  @statements.entry_list().sum(entry => if entry.key <= last { entry.value.used() } else { 0 })
}

pub spec fn Plan.credit_through(self, last: YearMonth) -> Int {
  total_credit_through(@statements, last)
}

pub spec fn total_credit_through(statements: Map<YearMonth, Statement>, last: YearMonth) -> Int {
  statements.entry_list().sum(entry => if entry.key <= last { entry.value.paid() } else { 0 })
}

// One month has these lines too, and the others are as they were.
pub spec fn has_gained(before: Plan, after: Plan, month: YearMonth, added: [Line]) -> Bool {
  before.statements.get(month) is some(was)
    and after.statements.get(month) is some(now)
    and is_permutation(now.lines, was.lines + added)
    and every other: YearMonth {
      if other != month {
        identical(after.statements.get(other), before.statements.get(other))
      }
    }
}

// The credit up to a plan's first month is just that month's.
pub proof fn first_month_stands_alone(plan: Plan, first: YearMonth) {
  require plan.statements.has(first)
  require every month: YearMonth {
    if plan.statements.has(month) { first <= month }
  }

  claim plan.credit_through(first) == plan.statements[first].paid()
}

// ## Putting one together

pub fn Plan.new(take by_month: Map<YearMonth, Statement>, take wasted: Map<Name, Int>) -> Plan {
  proved require months.is_in_order(by_month.keys())

  Plan { statements: by_month, wasted }
}

pub fn Plan.add_lines(edit self, month: YearMonth, added: [Line]) {
  claim has_gained(old self, self, month, added)
  claim identical(@wasted, old @wasted)
  claim every name: Name {
    @paid_by(name) == (old self).paid_by(name) + added.sum(line => line.paid_by(name))
  }

  claim every last: YearMonth {
    if month <= last {
      @credit_through(last) == (old self).credit_through(last) + added.sum(line => line.paid())
    }
  }

  edit lines = @statements[month].lines
  lines.append(added)
  lines.sort_by(line => line.service)
}

// ## Reading one

pub fn Plan.cash_in(self, month: YearMonth) -> Int {
  claim @statements.get(month) is some(statement) and result == statement.owed()

  @statements[month].cash()
}

pub fn Plan.first_cash_month(self) -> YearMonth? {
  claim if result is some(first) {
    @statements.get(first) is some(statement) and statement.owed() > 0
  }

  claim every month, statement in @statements {
    if statement.owed() > 0 { result is some(first) and first <= month }
  }

  @statements.keys().first_where(month => @cash_in(month) > 0)
}

spec fn Plan.costs_more_in(self, other: Plan, month: YearMonth) -> Bool {
  @statements.get(month) is some(ours)
    and other.statements.get(month) is some(theirs)
    and ours.owed() > theirs.owed()
}

// A service can cost money without getting a cash bill itself, by using up credit that another
// needed. So this compares whole months, and not one service's lines.
pub fn Plan.first_month_costing_more_than(self, other: Plan) -> YearMonth? {
  claim if result is some(first) { @costs_more_in(other, first) }
  claim every month: YearMonth {
    if @costs_more_in(other, month) { result is some(first) and first <= month }
  }

  @statements.keys().first_where(month => @cash_in(month) > other.cash_in(month))
}

pub fn Plan.total_cash(self) -> Int {
  claim result == @statements.values().sum(statement => statement.owed())

  @statements.keys().sum(month => @cash_in(month))
}

pub fn Plan.total_wasted(self) -> Int {
  claim result == @wasted.entry_list().sum(entry => entry.value)

  @wasted.values().sum()
}
