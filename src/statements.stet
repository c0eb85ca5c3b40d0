// One month's usage and who pays for it. A planned month and a closed one have the same form.
import time { YearMonth }
import ./days { Days, used_during }
import ./money { Cents }
import ./names { Name, ServiceId }

pub data Credit {
  gift: Name,
  amount: Cents,
  // The days of the month that the gift's dates included. Once the month has closed, it has to keep
  // them. This is none in months that closed when a gift could only pay for whole ones.
  days: Days? = none,
}

pub fn Credit.days_in(self, month: YearMonth) -> Days { @days else Days.all_of(month) }

pub data Line {
  service: ServiceId,
  usage: Cents,
  credits: List<Credit> = [],
  is_invoiced: Bool = false,  // The provider picked the payers, and the even spread doesn't apply.
}

pub data Statement { lines: List<Line> = [] }

// ## What the figures mean

pub spec fn Line.paid(self) -> Int { @credits.sum(credit => credit.amount) }

pub spec fn Line.paid_by(self, gift: Name) -> Int {
  @credits.sum(credit => if credit.gift == gift { credit.amount } else { 0 })
}

// What's paid by gifts that had no day of the month outside this run.
pub spec fn Line.paid_within(self, month: YearMonth, run: Days) -> Int {
  @credits.sum(credit => if run.includes(credit.days_in(month)) { credit.amount } else { 0 })
}

// No run of days is paid more than it used. By Hall's theorem, that's just when each credit can be
// put on its own days with no day's usage paid twice.
pub spec fn Line.fits_days(self, month: YearMonth) -> Bool {
  every run: Days {
    if run.last <= days.length(month) {
      @paid_within(month, run) <= used_during(@usage, month, run.first, run.last)
    }
  }
}

pub spec fn Line.names_gifts_once(self) -> Bool { @credits.all_distinct(credit => credit.gift) }

pub spec fn Statement.used(self) -> Int { @lines.sum(line => line.usage) }

pub spec fn Statement.paid(self) -> Int { @lines.sum(line => line.paid()) }

pub spec fn Statement.owed(self) -> Int { @used() - @paid() }

pub spec fn Statement.paid_by(self, gift: Name) -> Int { @lines.sum(line => line.paid_by(gift)) }

// ## Working them out

pub fn Line.credit(self) -> Int {
  claim result == @paid()

  @credits.sum(credit => credit.amount)
}

pub fn Line.cash(self) -> Int {
  claim result == @usage - @paid()

  @usage - @credit()
}

// A line names each gift once, with all that it paid.
pub fn Line.add(edit self, credit: Credit) {
  proved require every each in @credits {
    if each.gift == credit.gift { each.days == credit.days }
  }

  claim @service == old @service and @usage == old @usage and @is_invoiced == old @is_invoiced
  claim if (old self).names_gifts_once() { @names_gifts_once() }
  claim @paid() == (old self).paid() + credit.amount
  claim every gift: Name {
    @paid_by(gift) == (old self).paid_by(gift) + if gift == credit.gift { credit.amount } else { 0 }
  }

  claim every month: YearMonth {
    every run: Days {
      @paid_within(month, run)
        == (old self).paid_within(month, run)
          + if run.includes(credit.days_in(month)) { credit.amount } else { 0 }
    }
  }

  claim every each in @credits {
    (old @credits).has(each)
      or each.gift == credit.gift and each.days == credit.days and each.amount >= credit.amount
  }

  match @credits.find_last_where(each => each.gift == credit.gift) {
    some(at) => @credits[at].amount += credit.amount
    none => @credits.push(credit)
  }
}

pub fn Statement.usage(self) -> Int {
  claim result == @used()

  @lines.sum(line => line.usage)
}

pub fn Statement.credit(self) -> Int {
  claim result == @paid()

  @lines.sum(line => line.credit())
}

pub fn Statement.cash(self) -> Int {
  claim result == @owed()

  @usage() - @credit()
}

pub fn Statement.spending_by_gift(self) -> Map<Name, Int> {
  claim every gift: Name { (result.get(gift) else 0) == @paid_by(gift) }

  var spending = Map<Name, Int>()
  for line in @lines {
    for credit in line.credits { spending.get_or_insert(credit.gift, 0) += credit.amount }
  }

  spending
}
