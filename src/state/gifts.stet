// Adding, amending and removing gifts.
part of state

pub fn State.add_gift(edit self, name: Name, gift: Gift) {
  @check_in_reach(gift.expires.year_month())
  if @gifts.has(name) {
    fail Refusal(:conflict, "there is already a gift named {name}")
  }

  if @gifts.size() >= max_gifts {
    fail Refusal(:limit, "the books hold {max_gifts} gifts at most")
  }

  @gifts.insert(name, Gift { ..gift, spent: 0 })
  @check_unexpired_quota(gift, @open_month())
}

fn State.gift(self, name: Name) -> Gift {
  @gifts.get(name) else fail Refusal(:missing, "there is no gift named {name}")
}

// The new terms have to allow all that the gift has paid in closed months, on any of the days
// that it had there. They also have to allow what the invoices draw.
pub fn State.amend_gift(edit self, name: Name, terms: Gift) {
  claim if succeeds and (old self).is_sound() { @is_sound() }

  Gift { spent, expires, .. } = @gift(name)
  @check_in_reach(terms.expires.year_month())
  if terms.amount < spent { fail already_spent(name, spent) }
  @check_past_payments(name, terms)
  proof gifts.only_terms_matter(terms, Gift { ..terms, spent })
  @gifts.put(name, Gift { ..terms, spent })
  @check_draws_on(name)
  @check_unexpired_quota(terms, max(@open_month(), months.after(expires.year_month())))
}

fn State.check_past_payments(self, name: Name, terms: Gift) {
  claim if succeeds {
    every month: YearMonth {
      if @closed.row(month) is some(statement) { fits_terms(month, statement, name, terms) }
    }
  }

  for row in @closed.all() {
    for line in row.value().lines {
      is_ruled_out = line.credits.any(credit => {
        credit.gift == name
          and not terms.may_pay(line.service, row.key(), credit.days_in(row.key()))
      })

      if is_ruled_out {
        fail Refusal(:closed, "{name} has paid for {line.service.text()} in {row.key()}")
      }
    }
  }
}

pub fn State.remove_gift(edit self, name: Name) {
  claim if succeeds and (old self).is_sound() { @is_sound() }

  spent = @gift(name).spent
  if spent > 0 { fail already_spent(name, spent) }
  if @drawn_from(name) > 0 { fail Refusal(:conflict, "an invoice draws on {name}") }
  @gifts.remove(name)
}

fn already_spent(name: Name, spent: Cents) -> Refusal {
  Refusal(:closed, "{name} has paid {money.dollars(spent)} in closed months")
}

// Expired gifts take no part in planning, so only the others affect how long it takes.
//
// Books from before part months counted may be over the quota already. So this looks at just the
// first month in which the gift didn't count before the change.
fn State.check_unexpired_quota(self, gift: Gift, month: YearMonth) {
  if not gift.lasts_into(month) { return }

  var unexpired = 0
  for row in @gifts.all() {
    if row.value().lasts_into(month) { unexpired += 1 }
  }

  if unexpired > max_unexpired_gifts {
    fail Refusal(:limit, "the books hold {max_unexpired_gifts} unexpired gifts at most")
  }
}
