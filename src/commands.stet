// Carries out the requests that change the books.
import ./protocol { Command }
import ./reports
import ./state { State }

// Returns the body of the reply.
pub fn run(edit state: State, command: Command) -> Text {
  claim if command is :propose(_, _) | :discard(_) { state.differs_only_in_proposals(old state) }

  match command {
    :begin(month) => state.begin(month)
    :add_gift(name, gift) => state.add_gift(name, gift)
    :amend_gift(name, terms) => state.amend_gift(name, terms)
    :remove_gift(name) => state.remove_gift(name)
    :set_usage(service, estimate) => state.set_usage(service, estimate)
    :remove_service(service) => state.remove_service(service)
    :propose(name, change) => {
      state.propose(name, change)
      return reports.comparison(state.outlook(), state.proposal(name))
    }
    :accept(name) => state.accept(name)
    :discard(name) => state.discard(name)
    :record_actual(month, service, amount) => state.record_actual(month, service, amount)
    :close(month) => return reports.closed_month(month, state.close(month))
  }

  ""
}
