// Entering the open month's actuals and invoices.
part of state

pub fn State.figure_of(self, service: ServiceId) -> Cents? {
  @invoices.read(service, invoice => invoice.usage) else @actuals.get(service)
}

pub fn State.record_actual(edit self, month: YearMonth, service: ServiceId, amount: Cents) {
  @check_next_to_close(month)
  @check_service(service)
  @invoices.remove(service)
  @actuals.put(service, amount)
}

pub fn State.record_invoice(
  edit self,
  month: YearMonth,
  service: ServiceId,
  usage: Cents,
  draws: [Draw],
) {
  claim if succeeds and (old self).is_sound() { @is_sound() }

  @check_next_to_close(month)
  @check_service(service)
  for draw in draws { _ = @gift(draw.gift) }
  if invoices.total(draws) > usage {
    fail Refusal(:conflict, "the draws add up to more than the usage")
  }

  @actuals.remove(service)
  @invoices.put(service, Invoice { usage, draws })
  for draw in draws { @check_draws_on(draw.gift) }
  prove every name: Name {
    if (old self).allows_draws_on(name) { @allows_draws_on(name) }
  } by {
    if not draws.any(draw => draw.gift == name) {
      prove @invoices.row(service) is some(invoice) and invoice.paid_by(name) == 0
      prove @total_drawn(name) <= (old self).total_drawn(name)
    }
  }
}

// The gift has to allow all that the invoices draw from it. The provider knows better than our even
// spread, so one day in the month is enough for any amount.
fn State.check_draws_on(self, name: Name) {
  claim if succeeds { @allows_draws_on(name) }

  (gift, month) = (@gift(name), @open_month())
  for row in @invoices.all() {
    if row.value().drawn_from(name) == 0 { continue }
    if not gift.covers(row.key()) {
      fail Refusal(:conflict, "{name} has to cover {row.key().text()}, whose invoice draws on it")
    }

    if gift.days_in(month) is none {
      fail Refusal(:conflict, "{name} needs a day in {month}, since an invoice draws on it")
    }
  }

  drawn = @drawn_from(name)
  if drawn > gift.balance() {
    left = money.dollars(gift.balance())
    fail Refusal(
      :conflict,
      "{name} would have {left} for invoices that draw {money.dollars(drawn)}",
    )
  }
}

fn State.drawn_from(self, name: Name) -> Int {
  claim result == @total_drawn(name)
  claim result >= 0 and every service: ServiceId {
    if @invoices.row(service) is some(invoice) { invoice.paid_by(name) <= result }
  }

  @invoices.all().to_list().sum(((_, invoice)) => invoice.drawn_from(name))
}
