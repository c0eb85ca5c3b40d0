// Answers the requests that only read the books.
import unicode
import ./money { dollars }
import ./protocol { Query }
import ./state { State }

// Returns the body of the reply.
pub fn run(state: State, query: Query) -> Text {
  match query {
    :help => protocol.help()
    :gifts => list_gifts(state)
    :services => list_services(state)
  }
}

fn list_gifts(state: State) -> Text {
  var rows: List<List<Text>> = [["gift", "amount", "starts", "expires", "covers"]]
  for (name, gift) in state.gifts.all().to_list() {
    covers = gift.purpose.map(pattern => pattern.text()).join(" ")
    rows.push([name, dollars(gift.amount), "{gift.starts}", "{gift.expires}", covers])
  }

  unicode.format_table(rows, [:left, :right])
}

fn list_services(state: State) -> Text {
  open = state.open_month()
  var rows: List<List<Text>> = [["service", "{open}", "later"]]
  for (service, schedule) in state.services.all().to_list() {
    later = schedule.steps
      .filter(step => step.from > open)
      .map(step => "{dollars(step.amount)} from {step.from}")
    rows.push([service.text(), dollars(schedule.amount_in(open)), later.join(", ")])
  }

  unicode.format_table(rows, [:left, :right])
}
