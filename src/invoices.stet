// What the provider says that a service used in the open month, and which gifts it drew on.
import ./money { Cents }
import ./names { Name }
import ./statements { Line }

pub data Draw { gift: Name, amount: Cents } where amount > 0

// Whatever isn't drawn is cash.
pub data Invoice { usage: Cents, draws: List<Draw> }
  where total(draws) <= usage and every j in 0..draws.size {
    every i in 0..j { draws[i].gift != draws[j].gift }
  }

pub fn total(draws: [Draw]) -> Int { draws.sum(draw => draw.amount) }

pub spec fn Invoice.paid_by(self, gift: Name) -> Int {
  @draws.sum(draw => if draw.gift == gift { draw.amount } else { 0 })
}

// The line has just this usage and these draws, in their order.
pub spec fn Invoice.is_shown_by(self, line: Line) -> Bool {
  line.is_invoiced
    and line.usage == @usage
    and line.credits.size == @draws.size
    and every at, credit in line.credits {
      credit.gift == @draws[at].gift and credit.amount == @draws[at].amount
    }
}

pub fn Invoice.drawn_from(self, gift: Name) -> Int {
  claim result == @paid_by(gift)

  @draws.sum(draw => if draw.gift == gift { draw.amount } else { 0 })
}
