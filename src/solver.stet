// Shares gifts among charges, as a maximum flow. Gifts and charges are known only by position.
//
// Charges are taken in order. For each, the solver looks for a chain that begins with one of its
// own gifts, in which each gift hands some earlier charges to the next, and the last has credit to
// spare. Earlier charges change payers but never lose credit, so cash falls as late as it can. The
// chain ends at the first gift that it can, so no gift lapses while a later one is spent in its
// place. Which months a gift pays for is left to trades.stet.
//
// graph.Network's flows don't serve here: they have 32-bit amounts, and don't give the cut for each
// run of leading charges that `exhausted_at` does.
import bitset { BitSet }
import ./ledger { Ledger, Payment }

pub data Solution {
  payments: List<Payment>,
  // For each gift, the charge at which it turned out that no chain could free any more of it. If
  // that never happened, it's the number of charges.
  exhausted_at: List<Size>,
}

type Search { ledger: Ledger, spare: List<Int>, exhausted_at: List<Size> }

// `eligible[charge][gift]` is whether the gift may pay the charge.
pub fn solve(balances: [Int], costs: [Int], eligible: [List<Bool>]) -> Solution {
  var search = Search {
    ledger: Ledger(balances.size, eligible),
    spare: balances,
    exhausted_at: List.filled(balances.size, Size(costs.size)),
  }

  for charge, cost in costs { search.cover(charge, cost) }

  Solution { payments: search.ledger.payments(), exhausted_at: search.exhausted_at }
}

fn Search.cover(edit self, charge: Size, cost: Int) {
  var unpaid = cost
  while unpaid > 0 {
    chain = @find_chain(charge) else return
    var amount = min(unpaid, @spare[chain[chain.size - 1]])
    for i in 1..chain.size {
      amount = min(amount, @ledger.movable[chain[i - 1]][chain[i]])
    }

    for i in reverse 1..chain.size { @ledger.hand_over(chain[i - 1], chain[i], amount) }
    @ledger.pay(chain[0], charge, amount)
    for gift in chain { @ledger.relink(gift) }
    @spare[chain[chain.size - 1]] -= amount
    unpaid -= amount
  }
}

// Returns a shortest chain from a gift that may pay the charge to the first gift that it can reach
// with credit to spare. If there's none, every gift that was reached is exhausted for good, and
// later searches skip it.
fn Search.find_chain(edit self, charge: Size) -> List<Size>? {
  var reached = List<Size>(), unreached = BitSet.new(), payer: Size? = none
  for gift, is_eligible in @ledger.eligible[charge] {
    if @exhausted_at[gift] < charge { continue }
    if is_eligible and @spare[gift] > 0 {
      payer = gift
      break
    }

    if is_eligible { reached.push(gift) } else { unreached.add(gift) }
  }

  // No chain leads from a gift to an earlier one with credit to spare, or that one would have been
  // spent instead. So once there's a payer, only the gifts before it can lead to a better one.
  var previous = List.filled<Size?>(@spare.size, none), visited = 0
  while visited < reached.size {
    from = reached[visited]
    visited += 1
    if not @ledger.links[from].has_any(unreached) { continue }

    var next = copy @ledger.links[from]
    next.retain_all(unreached)
    unreached.remove_all(next)
    for to in next.iter() {
      if payer is some(best) and best < to { break }
      previous[to] = from
      if @spare[to] > 0 {
        payer = to
        break
      }

      reached.push(to)
    }
  }

  if payer is some(last) { return chain_to(last, previous) }
  for gift in reached { @exhausted_at[gift] = charge }
  none
}

fn chain_to(last: Size, previous: [Size?]) -> List<Size> {
  var chain: List<Size> = [last]
  while previous[chain[chain.size - 1]] is some(gift) { chain.push(gift) }
  chain.reversed()
}
