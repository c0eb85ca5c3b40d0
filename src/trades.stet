// Has the open month take all that it can from the first gift, then from the next, and so on, while
// each gift pays the same in all and each bill owes the same cash. Gifts and charges are known only
// by position. A bill is one service's month, and has a charge for each run of its days.
//
// In a trade, a gift hands some of its later charges to another gift, which hands on as much to a
// third, until one hands some of the open month back to the first. A gift that has had its turn has
// to keep its share of the open month, so it hands on charges only from the side that it took them
// on. Once no trade is left, the gift has all that it can, as in any maximum flow.
import bitset { BitSet }
import ./ledger { Ledger, Payment }

// The two sides of a plan, each of which has its own ledger.
const open = 0
const later = 1

data Payer { side: Size, gift: Size }

// `payments` has to be what the solver gave for these costs, of which the first `open_count` are
// the open month's. `bill_of[charge]` is the position of the charge's bill.
pub fn bring_forward(
  gift_count: Size,
  costs: [Int],
  take eligible: List<List<Bool>>,
  bill_of: [Size],
  open_count: Size,
  payments: [Payment],
) -> List<Payment> {
  var unpaid = copy costs
  for payment in payments { unpaid[payment.charge] -= payment.amount }

  // A bill's cash may fall on any of its days, so it's traded like a last gift for just that bill.
  loose = bills_with_loose_cash(gift_count, eligible, bill_of, unpaid)
  var cash = List<Payment>()
  for charge, edit row in eligible {
    for at, bill in loose {
      row.push(bill == bill_of[charge])
      if bill == bill_of[charge] and unpaid[charge] > 0 {
        cash.push(Payment { gift: gift_count + at, charge, amount: unpaid[charge] })
      }
    }
  }

  count: Size = gift_count + loose.size
  var sides = [Ledger(count, eligible), Ledger(count, eligible)]
  for Payment { gift, charge, amount } in payments + cash {
    sides[if charge < open_count { open } else { later }].pay(gift, charge, amount)
  }

  for edit side in sides {
    for gift in 0..count { side.relink(gift) }
  }

  for gift in 0..gift_count {
    while find_trade(sides, gift) is some(trade) { make_trade(edit sides, trade) }
  }

  (sides[open].payments() + sides[later].payments()).filter(payment => payment.gift < gift_count)
}

// A gift can take the place of cash only in the first bill that has cash on days that it may pay.
// If it could in a later one, the solver would have had it pay that first bill.
fn bills_with_loose_cash(
  gift_count: Size,
  eligible: [List<Bool>],
  bill_of: [Size],
  unpaid: [Int],
) -> List<Size> {
  var loose = List<Size>(), has_met_cash = List.filled(gift_count, false)
  for charge, row in eligible {
    if unpaid[charge] == 0 { continue }
    for gift, is_eligible in row {
      if is_eligible and not replace(edit has_met_cash[gift], true) {
        loose.push_unique(bill_of[charge])
      }
    }
  }

  loose
}

// Returns a shortest way from the gift's later side to its open one. Each payer either hands
// charges to the next, or is the same gift on the other side.
fn find_trade(sides: [Ledger; 2], gift: Size) -> List<Payer>? {
  count = sides[open].links.size
  var unreached = [BitSet.new().complement(count), BitSet.new().complement(count)]
  unreached[later].remove(gift)

  // Each payer comes with the position in this list of the one that it was reached from.
  var reached: List<(Payer, Size)> = [(Payer { side: later, gift }, 0)], visited: Size = 0
  while visited < reached.size {
    from = reached[visited].0
    if from.side == open and sides[open].links[from.gift].has(gift) {
      return way_to(visited, reached) + [Payer { side: open, gift }]
    }

    other: Size = if from.side == open { later } else { open }
    if from.gift > gift and unreached[other].remove(from.gift) {
      reached.push((Payer { ..from, side: other }, visited))
    }

    if sides[from.side].links[from.gift].has_any(unreached[from.side]) {
      var next = copy sides[from.side].links[from.gift]
      next.retain_all(unreached[from.side])
      unreached[from.side].remove_all(next)

      // The last gifts are tried first, since the others would only hand the charges on again.
      for to in reverse next.list() { reached.push((Payer { ..from, gift: to }, visited)) }
    }

    visited += 1
  }

  none
}

fn way_to(last: Size, reached: [(Payer, Size)]) -> List<Payer> {
  var way: List<Payer> = [reached[last].0], at = last
  while at > 0 {
    at = reached[at].1
    way.push(reached[at].0)
  }

  way.reversed()
}

fn make_trade(edit sides: [Ledger; 2], trade: [Payer]) {
  steps = List
    .filled_by(trade.size - 1, at => (trade[at], trade[at + 1]))
    .filter(((from, to)) => from.side == to.side)
  amount = steps.map(((from, to)) => sides[from.side].movable[from.gift][to.gift]).min()
    else panic("a trade has a step on each side")

  for (from, to) in steps { sides[from.side].hand_over(from.gift, to.gift, amount) }
  for payer in trade { sides[payer.side].relink(payer.gift) }
}
