// Closing the open month, for good.
part of state

pub fn State.close(edit self, month: YearMonth) -> Statement {
  claim if succeeds and (old self).is_sound() { @is_sound() }
  claim if succeeds {
    (old self).is_open(month) and identical(@closed.row(month), some(result))
  }

  claim if succeeds and (old self).is_sound() { (old self).has_figures_in(result) }
  claim if succeeds {
    every service: ServiceId {
      @actuals.row(service) is none and @invoices.row(service) is none
    }
  }

  // A line is its service's invoice as entered, or else pays no day twice. Each credit records all
  // the days that its gift had in the month.
  claim if succeeds {
    every line in result.lines {
      (match (old @invoices).row(line.service) {
        some(invoice) => invoice.is_shown_by(line)
        none => not line.is_invoiced and line.fits_days(month)
      })
        and every credit in line.credits {
          (old @gifts).row(credit.gift) is some(gift) and credit.days == gift.days_in(month)
        }
    }
  }

  // It freezes just what `month` showed.
  claim if succeeds and (old self).outlook() returns outlook {
    if forecast.statement_for(outlook, month) returns planned { identical(result, planned) }
  }

  // No reassignment would have paid more of the month's usage, and left less to cash.
  claim if succeeds and (old self).outlook() returns outlook {
    every other: List<Spending> {
      if permits(outlook, other) {
        outlook.drawn() + spent_through(other, month) <= result.paid()
      }
    }
  }

  @check_next_to_close(month)
  if @closed.size() >= max_closed_months {
    fail Refusal(:limit, "the books hold {max_closed_months} closed months at most")
  }

  @check_figures_are_in(month)
  outlook = @outlook()
  statement = forecast.statement_for(outlook, month)
  prove every line in statement.lines { plan_rules.keeps_terms(outlook, month, line) }
  spec before = self
  spend(edit @gifts, statement.spending_by_gift())
  @closed.insert(month, statement)
  @actuals.clear()
  @invoices.clear()
  prove if before.is_sound() { @has_kept_terms() } by {
    closing_keeps_terms(before, self, month, statement)
  }

  statement
}

fn spend(edit books: store.Table<Name, Gift>, spending: Map<Name, Int>) {
  claim every name: Name {
    has_spent((old books).row(name), books.row(name), spending.get(name) else 0)
  }

  for name, amount in spending {
    is_found = books.update(name, gift => { gift.spent += amount })
    if not is_found { panic("a plan spends only gifts that are in the books") }
  }
}

// A month can't be reopened, so a forgotten figure is refused rather than guessed.
fn State.check_figures_are_in(self, month: YearMonth) {
  claim if succeeds {
    every service: ServiceId {
      if @expected(service, month) > 0 {
        @actuals.row(service) is not none or @invoices.row(service) is not none
      }
    }
  }

  var missing = List<Text>()
  for row in @services.all() {
    if row.value().amount_in(month) > 0 and @figure_of(row.key()) is none {
      missing.push(row.key().text())
    }
  }

  if not missing.is_empty() {
    fail Refusal(:conflict, "enter the actual usage of {missing.join(", ")}")
  }
}
