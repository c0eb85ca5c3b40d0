// What's true of the books after any series of commands. None of this runs.
part of state

spec fn State.is_sound(self) -> Bool {
  @has_kept_terms()
    and @has_counted_spending()
    and @has_closed_in_order()
    and @has_service_for_each_figure()
    and @has_fair_invoices()
}

// `State.rules` has the other half: every change keeps the books sound.
pub proof fn new_books_are_sound() { claim State {}.is_sound() and State.new().is_sound() }

// Every payment in a closed month is within its gift's terms as they are now. It's also within what
// that gift has spent, which is why a gift that has spent nothing can be removed.
spec fn State.has_kept_terms(self) -> Bool {
  every month: YearMonth {
    if @closed.row(month) is some(statement) {
      every line in statement.lines {
        every credit in line.credits {
          @gifts.row(credit.gift) is some(gift)
            and 0 < credit.amount <= gift.spent
            and gift.allows(line.service, month, credit.days_in(month))
        }
      }
    }
  }
}

// With `spent <= amount` on Gift, this keeps the closed months within each gift's amount.
spec fn State.has_counted_spending(self) -> Bool {
  every name: Name {
    (@gifts.row(name)?.spent else 0) == @closed.sum(statement => statement.paid_by(name))
  }
}

// The closed months are just those before the open one, so none is skipped or planned again.
spec fn State.has_closed_in_order(self) -> Bool {
  every month: YearMonth {
    (@closed.row(month) is not none)
      == (@first_month is some(first)
        and 0 <= months.number(month) - months.number(first) < @closed.size())
  }
}

// Closing goes through the services, so it would miss a figure that had none.
spec fn State.has_service_for_each_figure(self) -> Bool {
  every service: ServiceId {
    if @actuals.row(service) is not none or @invoices.row(service) is not none {
      @services.row(service) is not none
    }
  }
}

// Every gift allows all that the invoices draw from it.
spec fn State.has_fair_invoices(self) -> Bool {
  every name: Name { @allows_draws_on(name) }
}

// A gift that's drawn on is in the books, is meant for the service, has a day in the open month,
// and has enough left after the closed months for all the invoices together.
spec fn State.allows_draws_on(self, name: Name) -> Bool {
  (every service: ServiceId {
    if @invoices.row(service) is some(invoice) and invoice.paid_by(name) > 0 {
      @gifts.row(name) is some(gift) and gift.is_meant_for(service) and every month: YearMonth {
        if @is_open(month) { gift.days_in(month) is not none }
      }
    }
  })
    and if @gifts.row(name) is some(gift) {
      gift.spent + @total_drawn(name) <= gift.amount
    } else {
      @total_drawn(name) == 0
    }
}

spec fn State.total_drawn(self, name: Name) -> Int {
  @invoices.entries().sum(((_, invoice)) => invoice.paid_by(name))
}

// ## Terms for the commands' claims

spec fn State.expected(self, service: ServiceId, month: YearMonth) -> Int {
  if @services.row(service) is some(schedule) { schedule.amount_in(month) } else { 0 }
}

// The expected usage is what it was `before`, with these changes made to it.
spec fn State.has_taken(self, changes: [Change], before: State) -> Bool {
  every service: ServiceId {
    every month: YearMonth {
      @expected(service, month)
        == usage_after(changes, service, month, before.expected(service, month))
    }
  }
}

// The gifts are as they were `before`, except that this one has these terms, or is gone.
pub spec fn State.has_entered(self, name: Name, terms: Gift?, before: State) -> Bool {
  are_same_terms(@gifts.row(name), terms) and every other: Name {
    if other != name { identical(@gifts.row(other), before.gifts.row(other)) }
  }
}

pub spec fn State.has_terms_of(self, before: State) -> Bool {
  every name: Name { are_same_terms(@gifts.row(name), before.gifts.row(name)) }
}

pub spec fn State.figure_or_zero(self, service: ServiceId) -> Int {
  @invoices.row(service)?.usage else @actuals.row(service) else 0
}

// The figures are as they were `before`, except that this service's is for this amount.
pub spec fn State.has_recorded(self, service: ServiceId, amount: Int, before: State) -> Bool {
  every each: ServiceId {
    @figure_or_zero(each) == if each == service { amount } else { before.figure_or_zero(each) }
  }
}

// The invoices are as they were `before`, except that this service has none.
pub spec fn State.has_withdrawn(self, service: ServiceId, before: State) -> Bool {
  @invoices.row(service) is none and @invoices.differs_only_at(before.invoices, service)
}

// The invoices are as they were `before`, except that this service has one with these draws.
pub spec fn State.has_invoiced(self, service: ServiceId, draws: [Draw], before: State) -> Bool {
  @invoices.row(service) is some(invoice)
    and invoice.draws == draws
    and @invoices.differs_only_at(before.invoices, service)
}

// The statement bills each service once for its figure, and has nothing else.
spec fn State.has_figures_in(self, statement: Statement) -> Bool {
  statement.lines.all_distinct(line => line.service)
    and (every line in statement.lines {
      line.paid() <= line.usage == @figure_or_zero(line.service)
    })
    and (every service: ServiceId {
      if @figure_or_zero(service) > 0 {
        any line in statement.lines { line.service == service }
      }
    })
}

spec fn State.is_open(self, month: YearMonth) -> Bool {
  @first_month is some(first) and months.number(month) == months.number(first) + @closed.size()
}

// ## Renaming a service

// It isn't in the books, and no open proposal names it.
spec fn State.is_unused(self, service: ServiceId) -> Bool {
  @services.row(service) is none and every name: Name {
    if @proposals.row(name) is some(proposal) {
      every change in proposal.changes { change.service != service }
    }
  }
}

// Any row that `from` had is now under `to`, and the other rows are as they were.
pub spec fn is_moved<V: Copy + Owned>(
  before: store.Table<ServiceId, V>,
  after: store.Table<ServiceId, V>,
  from: ServiceId,
  to: ServiceId,
) -> Bool {
  after.row(from) is none and every service: ServiceId {
    if service == to and before.row(from) is not none {
      identical(after.row(to), before.row(from))
    } else if service != from {
      identical(after.row(service), before.row(service))
    }
  }
}

spec fn are_renamed(
  before: store.Table<Name, Proposal>,
  after: store.Table<Name, Proposal>,
  from: ServiceId,
  to: ServiceId,
) -> Bool {
  every name: Name {
    match (before.row(name), after.row(name)) {
      (some(was), some(now)) => now.is_renaming_of(was, from, to)
      (none, none) => true
      else => false
    }
  }
}

// The service uses just what `former` did `before`, in every month, with or without any proposal.
spec fn State.uses_as(self, service: ServiceId, before: State, former: ServiceId) -> Bool {
  @actuals.row(service) == before.actuals.row(former)
    and identical(@invoices.row(service), before.invoices.row(former))
    and every month: YearMonth {
      @expected(service, month) == before.expected(former, month) and every name: Name {
        @proposed(name, service, month) == before.proposed(name, former, month)
      }
    }
}

spec fn State.proposed(self, name: Name, service: ServiceId, month: YearMonth) -> Int {
  proposal = @proposals.row(name) else return @expected(service, month)
  usage_after(proposal.changes, service, month, @expected(service, month))
}

// ## Amending a gift, and closing a month

spec fn fits_terms(month: YearMonth, statement: Statement, name: Name, terms: Gift) -> Bool {
  every line in statement.lines {
    every credit in line.credits {
      if credit.gift == name { terms.allows(line.service, month, credit.days_in(month)) }
    }
  }
}

proof fn closing_keeps_terms(before: State, after: State, month: YearMonth, statement: Statement) {
  require before.has_kept_terms()
  require every name: Name {
    has_spent(before.gifts.row(name), after.gifts.row(name), statement.paid_by(name))
  }

  require every other: YearMonth {
    identical(
      after.closed.row(other),
      if other == month { some(statement) } else { before.closed.row(other) },
    )
  }

  require every line in statement.lines {
    every credit in line.credits {
      credit.amount > 0
        and before.gifts.row(credit.gift) is some(gift)
        and gift.allows(line.service, month, credit.days_in(month))
    }
  }

  claim after.has_kept_terms()
}
