// Carries out the requests that change the books.
import ./protocol { Command }
import ./reports
import ./state { State, is_moved }

// Returns the body of the reply.
pub fn run(edit state: State, command: Command) -> Text {
  claim if command is :propose(_, _) | :discard(_) { state.differs_only_in_proposals(old state) }

  // The gifts and the figures are just what was entered, and no other command edits them.
  claim if succeeds {
    match command {
      :add_gift(name, terms) | :amend_gift(name, terms) => state.has_entered(name, terms, old state)
      :remove_gift(name) => state.has_entered(name, none, old state)
      :close(_) => state.has_terms_of(old state)
      else => identical(state.gifts, old state.gifts)
    }
  }

  claim if succeeds {
    match command {
      :record_actual(_, service, amount) | :record_invoice(_, service, amount, _) =>
        state.has_recorded(service, amount, old state)
      :remove_service(service) =>
        state.has_recorded(service, 0, old state) and (old state).figure_or_zero(service) == 0
      :rename_service(from, to) => is_moved(old state.actuals, state.actuals, from, to)
      :close(_) => true
      else => identical(state.actuals, old state.actuals)
    }
  }

  // An invoice stays just as it was entered, until it's replaced, or its month or service goes. A
  // rename takes it along.
  claim if succeeds {
    match command {
      :record_invoice(_, service, _, draws) => state.has_invoiced(service, draws, old state)
      :record_actual(_, service, _) | :remove_service(service) =>
        state.has_withdrawn(service, old state)
      :rename_service(from, to) => is_moved(old state.invoices, state.invoices, from, to)
      :close(_) => true
      else => identical(state.invoices, old state.invoices)
    }
  }

  match command {
    :begin(month) => state.begin(month)
    :add_gift(name, gift) => state.add_gift(name, gift)
    :amend_gift(name, terms) => state.amend_gift(name, terms)
    :remove_gift(name) => state.remove_gift(name)
    :set_usage(service, estimate) => state.set_usage(service, estimate)
    :remove_service(service) => state.remove_service(service)
    :rename_service(from, to) => state.rename_service(from, to)
    :propose(name, change) => {
      state.propose(name, change)
      return reports.comparison(state.outlook(), state.proposal(name))
    }
    :accept(name) => {
      (proposal, before) = (state.proposal(name), state.outlook())
      state.accept(name)
      return reports.comparison(before, proposal)
    }
    :discard(name) => state.discard(name)
    :record_actual(month, service, amount) => state.record_actual(month, service, amount)
    :record_invoice(month, service, usage, draws) =>
      state.record_invoice(month, service, usage, draws)
    :close(month) => return reports.closed_month(month, state.close(month))
  }

  ""
}
