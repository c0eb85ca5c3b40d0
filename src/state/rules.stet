// The rules that every change has to keep, whichever command made it.
part of state

pub State is saved_state.Stored {
  // This runs after every change, and nothing is saved if a rule is broken.
  fn rules(before: State, after: State, edit tx: saved_state.Tx) {
    is_frozen = after.closed.all_old_rows(before.closed, _ => false)
      and (before.closed.size() == 0 or after.first_month == before.first_month)
    kept_frozen = tx.keeps_rule("a closed month never changes", is_frozen)
    proved require kept_frozen

    tx.guard_rule(
      "each gift has spent what the closed months show",
      spending_matches(before, after),
    )
    tx.guard_rule(
      "what closed months paid keeps to each gift's dates and purpose",
      keeps_terms(before, after),
    )

    // The rules above look at one change. This proves them of the whole books, and never runs.
    if not tx.skips_proof {
      proved require if before.is_sound() { after.is_sound() }
    }
  }
}

fn spending_matches(before: State, after: State) -> Bool {
  newly_closed =
    after.closed.all().reversed().limit(max(after.closed.size() - before.closed.size(), 0)).values()
  shown =
    Statement { lines: newly_closed.flat_map(statement => statement.lines) }.spending_by_gift()

  shown.all((name, amount) => after.spent_by(name) - before.spent_by(name) == amount)
    and after.gifts.all_changes(
      before.gifts,
      (name, _, _) => shown.has(name) or after.spent_by(name) == before.spent_by(name),
    )
}

fn State.spent_by(self, name: Name) -> Int { @gifts.get(name)?.spent else 0 }

// The terms can be broken from either side: by closing a month, or by amending or removing a gift.
fn keeps_terms(before: State, after: State) -> Bool {
  after.closed.all_changes(before.closed, (month, _, closed) => {
    statement = closed else Statement {}
    statement.lines.all(line => line.credits.all(credit => {
      after.gifts.get(credit.gift) is some(gift)
        and gift.may_pay(line.service, month, credit.days_in(month))
    }))
  })
    and after.gifts.all_changes(before.gifts, (name, was, now) => {
      was is none or terms_of(was) == terms_of(now) or after.payments_fit(name, now)
    })
}

fn terms_of(gift: Gift?) -> Gift? { gift.map(each => Gift { ..each, spent: 0 }) }

// This doesn't share `amend_gift`'s test, since a slip there would then be in the rule too.
fn State.payments_fit(self, name: Name, terms: Gift?) -> Bool {
  for row in @closed.all() {
    for line in row.value().lines {
      is_allowed = line.credits.all(credit => {
        credit.gift != name
          or (terms is some(gift)
            and gift.may_pay(line.service, row.key(), credit.days_in(row.key())))
      })

      if not is_allowed { return false }
    }
  }

  true
}
