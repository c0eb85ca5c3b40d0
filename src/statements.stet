// One month's usage and who pays for it. A planned month and a closed one have the same form.
import time { YearMonth }
import ./days { Days }
import ./money { Cents }
import ./names { Name, ServiceId }

pub data Credit {
  gift: Name,
  amount: Cents,
  // The days of the month that the gift's dates included. Once the month has closed, it has to keep
  // them. This is none in months that closed when a gift could only pay for whole ones.
  days: Days? = none,
}

pub fn Credit.days_in(self, month: YearMonth) -> Days { @days else Days.all_of(month) }

pub data Line { service: ServiceId, usage: Cents, credits: List<Credit> = [] }

pub data Statement { lines: List<Line> = [] }

// ## What the figures mean

pub spec fn Line.paid(self) -> Int { @credits.sum(credit => credit.amount) }

pub spec fn Line.paid_by(self, gift: Name) -> Int {
  @credits.sum(credit => if credit.gift == gift { credit.amount } else { 0 })
}

pub spec fn Statement.used(self) -> Int { @lines.sum(line => line.usage) }

pub spec fn Statement.paid(self) -> Int { @lines.sum(line => line.paid()) }

pub spec fn Statement.owed(self) -> Int { @used() - @paid() }

pub spec fn Statement.paid_by(self, gift: Name) -> Int { @lines.sum(line => line.paid_by(gift)) }

// ## Working them out

pub fn Line.credit(self) -> Int {
  claim result == @paid()

  @credits.sum(credit => credit.amount)
}

pub fn Line.cash(self) -> Int {
  claim result == @usage - @paid()

  @usage - @credit()
}

// A line names each gift once, with all that it paid.
pub fn Line.add(edit self, credit: Credit) {
  match @credits.find_last_where(each => each.gift == credit.gift) {
    some(at) => @credits[at].amount += credit.amount
    none => @credits.push(credit)
  }
}

pub fn Statement.usage(self) -> Int {
  claim result == @used()

  @lines.sum(line => line.usage)
}

pub fn Statement.credit(self) -> Int {
  claim result == @paid()

  @lines.sum(line => line.credit())
}

pub fn Statement.cash(self) -> Int {
  claim result == @owed()

  @usage() - @credit()
}

pub fn Statement.spending_by_gift(self) -> Map<Name, Int> {
  claim every gift: Name { (result.get(gift) else 0) == @paid_by(gift) }

  var spending = Map<Name, Int>()
  for line in @lines {
    for credit in line.credits { spending.get_or_insert(credit.gift, 0) += credit.amount }
  }

  spending
}
