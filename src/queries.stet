// Answers the requests that only read the books.
import time { YearMonth }
import unicode
import ./forecast { Outlook }
import ./money { dollars }
import ./names { Name }
import ./protocol { Query }
import ./refusal { Refusal }
import ./reports
import ./state { State }

// Returns the body of the reply.
pub fn run(state: State, query: Query) -> Text {
  match query {
    :help => protocol.help()
    :gifts => list_gifts(state)
    :services => list_services(state)
    :plan(proposal) => reports.runway(outlook_with(state, proposal))
    :month(month, proposal) => planned_month(outlook_with(state, proposal), month)
    :proposals => list_proposals(state)
    :review(name) => reports.comparison(state.outlook(), state.proposal(name))
  }
}

fn outlook_with(state: State, proposal: Name?) -> Outlook {
  name = proposal else return state.outlook()
  state.proposal(name).applied_to(state.outlook())
}

fn list_gifts(state: State) -> Text {
  var rows: List<List<Text>> = [["gift", "amount", "starts", "expires", "covers"]]
  for (name, gift) in state.gifts.all().to_list() {
    covers = gift.purpose.map(pattern => pattern.text()).join(" ")
    rows.push([name, dollars(gift.amount), "{gift.starts}", "{gift.expires}", covers])
  }

  unicode.format_table(rows, [:left, :right])
}

fn list_services(state: State) -> Text {
  open = state.open_month()
  var rows: List<List<Text>> = [["service", "{open}", "later"]]
  for (service, schedule) in state.services.all().to_list() {
    later = schedule.steps
      .filter(step => step.from > open)
      .map(step => "{dollars(step.amount)} from {step.from}")
    rows.push([service.text(), dollars(schedule.amount_in(open)), later.join(", ")])
  }

  unicode.format_table(rows, [:left, :right])
}

fn list_proposals(state: State) -> Text {
  outlook = state.outlook()
  var rows = List<List<Text>>()
  for (name, proposal) in state.proposals.all().to_list() {
    for change in proposal.changes { rows.push([name, reports.describe_change(outlook, change)]) }
  }

  unicode.format_table(rows, [])
}

fn planned_month(outlook: Outlook, month: YearMonth) -> Text {
  last = outlook.horizon()
  plan = outlook.plan_through(last)
  statement = plan.statements.get(month)
    else fail Refusal(:missing, "the plan runs from {outlook.open_month} through {last}")
  "{month} is planned\n{reports.statement_table(statement)}"
}
