// Takes the open month's actuals and invoices out of an outlook, so that only estimates are left to
// plan, and gives each invoice its line.
part of forecast

// The invoices' draws count as spent, and each figure takes the place of its service's estimate for
// the open month.
fn reduce_to_estimates(outlook: Outlook) -> Outlook {
  claim is_reduced_to(outlook, result)

  var rest = Outlook {
    ..outlook,
    gifts: gifts_after_draws(outlook),
    actuals: Map(),
    invoices: Map(),
  }

  open_usage = figures_left_to_pay(outlook)
  for service, amount in open_usage {
    invariant every each: ServiceId {
      every month: YearMonth {
        rest.estimate_of(each, month)
          == if _rest.has(each) {
            outlook.estimate_of(each, month)
          } else {
            outlook.uninvoiced(each, month)
          }
      }
    }

    rest.set_open_usage(service, amount)
  }

  rest
}

// We pick the payers for all of an actual, and for none of an invoice.
fn figures_left_to_pay(outlook: Outlook) -> Map<ServiceId, Cents> {
  claim every each: ServiceId {
    result.get(each)
      == if outlook.invoices.has(each) { some(Cents(0)) } else { outlook.actuals.get(each) }
  }

  var left = copy outlook.actuals
  for service, _ in outlook.invoices { left[service] = 0 }

  left
}

fn gifts_after_draws(outlook: Outlook) -> Map<Name, Gift> {
  claim every name: Name {
    has_spent(outlook.gifts.get(name), result.get(name), outlook.drawn_from(name))
  }

  var drawn = copy outlook.gifts
  entries = outlook.invoices.entry_list()
  for done, entry in entries {
    invariant every name: Name {
      has_spent(
        outlook.gifts.get(name),
        drawn.get(name),
        entries[..done].sum(each => each.value.paid_by(name)),
      )
    }

    spend(edit drawn, entry.value)
  }

  drawn
}

fn spend(edit books: Map<Name, Gift>, invoice: Invoice) {
  claim every name: Name {
    has_spent((old books).get(name), books.get(name), invoice.paid_by(name))
  }

  for done, draw in invoice.draws {
    invariant every name: Name {
      has_spent(
        (old books).get(name),
        books.get(name),
        invoice.draws[..done].sum(each => if each.gift == name { each.amount } else { 0 }),
      )
    }

    books[draw.gift].spent += draw.amount
  }
}

fn invoiced_lines(outlook: Outlook) -> List<Line> {
  claim are_all_invoices(outlook, result)

  entries = outlook.invoices.entry_list()
  lines = entries.map(entry => invoiced_line(outlook, entry.key, entry.value))
  prove lines.all_distinct(line => line.service)
  prove lines.sum(line => line.paid()) == outlook.drawn()
  prove every name: Name {
    lines.sum(line => line.paid_by(name)) == outlook.drawn_from(name)
  }

  prove every line in lines {
    if line.usage == 0 { line.credits.is_empty() }
  }

  lines.filter(line => line.usage > 0)
}

// A gift may have been amended since the invoice came, so its days are the ones that it has now.
fn invoiced_line(outlook: Outlook, service: ServiceId, invoice: Invoice) -> Line {
  proved require outlook.invoices.get(service) is some(entered) and identical(entered, invoice)
  claim result.service == service and keeps_terms(outlook, outlook.open_month, result)
  claim result.paid() == invoice.draws.sum(draw => draw.amount)
  claim every name: Name { result.paid_by(name) == invoice.paid_by(name) }

  var credits = List<Credit>()
  for draw in invoice.draws {
    gift = outlook.gifts[draw.gift]
    run = gift.days_in(outlook.open_month)
    if run is none or not gift.covers(service) { panic("an invoice keeps to its gifts' terms") }
    credits.push(Credit { gift: draw.gift, amount: draw.amount, days: run })
  }

  Line { service, usage: invoice.usage, credits, is_invoiced: true }
}
