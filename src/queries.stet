// Answers the requests that only read the books.
import unicode
import ./money { dollars }
import ./names { Name }
import ./outlooks { Outlook }
import ./protocol { Query }
import ./reports
import ./state { State }

// Returns the body of the reply.
pub fn run(state: State, query: Query) -> Text {
  match query {
    :help => protocol.help()
    :gifts => list_gifts(state)
    :services => list_services(state)
    :plan(proposal) => reports.runway(outlook_with(state, proposal))
    :month(month, proposal) => {
      outlook = outlook_with(state, proposal)
      match state.closed.get(month) {
        some(statement) => reports.closed_month(month, statement)
        none => reports.planned_month(outlook, month)
      }
    }
    :proposals => list_proposals(state)
    :review(name) => reports.comparison(state.outlook(), state.proposal(name))
    :reconcile => reports.reconciliation(state.outlook())
    :history => list_closed_months(state)
  }
}

fn outlook_with(state: State, proposal: Name?) -> Outlook {
  name = proposal else return state.outlook()
  state.proposal(name).applied_to(state.outlook())
}

fn list_gifts(state: State) -> Text {
  var rows: List<List<Text>> = [["gift", "amount", "starts", "expires", "covers"]]
  for (name, gift) in state.gifts.all().to_list() {
    covers = gift.purpose.map(pattern => pattern.text()).join(" ")
    rows.push([name, dollars(gift.amount), "{gift.starts}", "{gift.expires}", covers])
  }

  unicode.format_table(rows, [:left, :right])
}

fn list_services(state: State) -> Text {
  open = state.open_month()
  var rows: List<List<Text>> = [["service", "{open}", "actual", "later"]]
  for (service, schedule) in state.services.all().to_list() {
    later = schedule.steps
      .filter(step => step.from > open)
      .map(step => "{dollars(step.amount)} from {step.from}")
    figure = state.figure_of(service).map(amount => dollars(amount)) else "-"
    rows.push([service.text(), dollars(schedule.amount_in(open)), figure, later.join(", ")])
  }

  unicode.format_table(rows, [:left, :right, :right])
}

fn list_proposals(state: State) -> Text {
  outlook = state.outlook()
  var rows = List<List<Text>>()
  for (name, proposal) in state.proposals.all().to_list() {
    for change in proposal.changes { rows.push([name, reports.describe_change(outlook, change)]) }
  }

  unicode.format_table(rows, [])
}

fn list_closed_months(state: State) -> Text {
  var rows = List<List<Text>>()
  for row in state.closed.all() { rows.push(reports.month_row(row.key(), row.value())) }

  reports.month_table(rows)
}
