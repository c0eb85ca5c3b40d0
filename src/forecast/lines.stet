// Turns the solver's payments into each month's lines, and each gift's waste.
part of forecast

// A line that hasn't been put on its month's statement yet.
data DatedLine { month: YearMonth, line: Line }

fn itemize(usable: [NamedGift], charges: [MonthlyCharge], payments: [Payment]) -> List<DatedLine> {
  proved require usable.all_distinct(entry => entry.key)
  proved require proration.is_allowed(usable.map(entry => entry.value), charges, payments)
  claim is_itemized(usable, charges, payments, result)
  claim every name: Name {
    result.sum(dated => dated.line.paid_by(name)) == paid_in_name(usable, payments, name)
  }

  claim every last: YearMonth {
    credit_on_lines(result, last) == paid_through(charges, payments, last)
  }

  var lines = charges.map(charge => DatedLine {
    month: charge.month,
    line: Line { service: charge.service, usage: charge.amount },
  })

  for done, payment in payments {
    invariant is_itemized(usable, charges, payments[..done], lines)

    payer = usable[payment.gift]
    edit dated = lines[payment.charge]
    dated.line.add(Credit {
      gift: payer.key,
      amount: Cents(payment.amount),
      days: payer.value.days_in(dated.month),
    })
  }

  lines
}

fn by_month(span: [YearMonth], lines: [DatedLine]) -> Map<YearMonth, Statement> {
  proved require months.is_in_order(span)
  claim result.keys() == span
  claim is_grouped(lines, result)
  claim every name: Name {
    total_paid_by(result, name) == lines.sum(dated => dated.line.paid_by(name))
  }

  claim every last: YearMonth {
    total_credit_through(result, last) == credit_on_lines(lines, last)
  }

  var statements = Map.of(span, month => (month, Statement {}))
  for done, dated in lines {
    invariant statements.keys() == span
    invariant is_grouped(lines[..done], statements)
    invariant every name: Name {
      total_paid_by(statements, name) == lines[..done].sum(each => each.line.paid_by(name))
    }

    invariant every last: YearMonth {
      total_credit_through(statements, last) == credit_on_lines(lines[..done], last)
    }

    statements[dated.month].lines.push(dated.line)
  }

  statements
}

fn leftovers(outlook: Outlook, usable: [NamedGift], payments: [Payment]) -> Map<Name, Int> {
  claim every name: Name { result.has(name) == outlook.gifts.has(name) }
  claim every name, gift in outlook.gifts {
    result.get(name) is some(left)
      and left == gift.amount - gift.spent - paid_in_name(usable, payments, name)
  }

  var unspent = Map.of_pairs(outlook.gifts.map((name, gift) => (name, gift.balance())))
  for done, payment in payments {
    invariant every name: Name { unspent.has(name) == outlook.gifts.has(name) }
    invariant every name, gift in outlook.gifts {
      unspent.get(name) is some(left)
        and left == gift.amount - gift.spent - paid_in_name(usable, payments[..done], name)
    }

    unspent[usable[payment.gift].key] -= payment.amount
  }

  unspent
}
