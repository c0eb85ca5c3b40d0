// Shares gifts among charges, as a maximum flow. Gifts and charges are known only by position.
//
// Charges are taken in order. For each, the solver looks for a chain that begins with one of its
// own gifts, in which each gift hands some earlier charges to the next, and the last has credit to
// spare. Earlier charges change payers but never lose credit, so cash falls as late as it can. The
// chain ends at the first gift that it can, so no gift is spent in place of an earlier one.
//
// graph.Network's flows don't serve here: they have 32-bit amounts, and don't give the cut for each
// run of leading charges that `exhausted_at` does.
import bitset { BitSet }

pub data Payment { gift: Size, charge: Size, amount: Int }

pub data Solution {
  payments: List<Payment>,
  // For each gift, the charge at which it turned out that no chain could free any more of it. If
  // that never happened, it's the number of charges.
  exhausted_at: List<Size>,
}

type Search {
  eligible: [List<Bool>],  // By charge, and then by gift.
  spare: List<Int>,
  paid: List<Map<Size, Int>>,  // By gift, and then by charge.
  movable: List<List<Int>>,    // `movable[a][b]` is how much of what a pays, b may pay instead.
  links: List<BitSet>,         // `links[a]` has each b for which that isn't 0.
  // Once a has handed anything to b, `shared[a][b]` has the positions in `paid[a]` that b may pay.
  shared: List<Map<Size, BitSet>>,
  exhausted_at: List<Size>,
}

// `eligible[charge][gift]` is whether the gift may pay the charge.
pub fn solve(balances: [Int], costs: [Int], eligible: [List<Bool>]) -> Solution {
  var search = Search {
    eligible,
    spare: balances,
    paid: List.filled(balances.size, Map<Size, Int>()),
    movable: List.filled(balances.size, List.filled(balances.size, 0)),
    links: List.filled(balances.size, BitSet.new()),
    shared: List.filled(balances.size, Map<Size, BitSet>()),
    exhausted_at: List.filled(balances.size, Size(costs.size)),
  }

  for charge, cost in costs { search.cover(charge, cost) }

  var payments = List<Payment>()
  for gift, paid in search.paid {
    for charge, amount in paid { payments.push(Payment { gift, charge, amount }) }
  }

  Solution { payments, exhausted_at: search.exhausted_at }
}

fn Search.cover(edit self, charge: Size, cost: Int) {
  var unpaid = cost
  while unpaid > 0 {
    chain = @find_chain(charge) else return
    var amount = min(unpaid, @spare[chain[chain.size - 1]])
    for i in 1..chain.size { amount = min(amount, @movable[chain[i - 1]][chain[i]]) }

    for i in reverse 1..chain.size { @hand_over(chain[i - 1], chain[i], amount) }
    @pay(chain[0], charge, amount)
    for gift in chain { @relink(gift) }
    unpaid -= amount
  }
}

// Returns a shortest chain from a gift that may pay the charge to the first gift that it can reach
// with credit to spare. If there's none, every gift that was reached is exhausted for good, and
// later searches skip it.
fn Search.find_chain(edit self, charge: Size) -> List<Size>? {
  var reached = List<Size>(), unreached = BitSet.new(), payer: Size? = none
  for gift, is_eligible in @eligible[charge] {
    if @exhausted_at[gift] < charge { continue }
    if is_eligible and @spare[gift] > 0 {
      payer = gift
      break
    }

    if is_eligible { reached.push(gift) } else { unreached.add(gift) }
  }

  // No chain leads from a gift to an earlier one with credit to spare, or that one would have been
  // spent instead. So once there's a payer, only the gifts before it can lead to a better one.
  var previous = List.filled<Size?>(@spare.size, none), visited = 0
  while visited < reached.size {
    from = reached[visited]
    visited += 1
    if not @links[from].has_any(unreached) { continue }

    var next = copy @links[from]
    next.retain_all(unreached)
    unreached.remove_all(next)
    for to in next.iter() {
      if payer is some(best) and best < to { break }
      previous[to] = from
      if @spare[to] > 0 {
        payer = to
        break
      }

      reached.push(to)
    }
  }

  if payer is some(last) { return chain_to(last, previous) }
  for gift in reached { @exhausted_at[gift] = charge }
  none
}

fn chain_to(last: Size, previous: [Size?]) -> List<Size> {
  var chain: List<Size> = [last]
  while previous[chain[chain.size - 1]] is some(gift) { chain.push(gift) }
  chain.reversed()
}

fn Search.hand_over(edit self, from: Size, to: Size, amount: Int) {
  if not @shared[from].has(to) {
    edit positions = @shared[from].get_or_insert(to, BitSet.new())
    for position, charge in @paid[from].keys() {
      if @eligible[charge][to] { positions.add(position) }
    }
  }

  // This goes backward because removing an entry moves the last one into its place.
  var left = amount, position = @paid[from].size
  while left > 0 {
    position -= 1
    if not @shared[from][to].has(position) {
      position = @shared[from][to].last() else panic("`movable` counts only what's shared")
    }

    charge = @paid[from].key_at(position)
    share = min(left, @paid[from].value_at(position))
    @pay(from, charge, -share)
    @pay(to, charge, share)
    left -= share
  }
}

// A negative amount takes a payment back.
fn Search.pay(edit self, gift: Size, charge: Size, amount: Int) {
  @spare[gift] -= amount
  @record(gift, charge, (@paid[gift].get(charge) else 0) + amount)

  is_eligible = @eligible[charge]
  for other, edit movable in @movable[gift] {
    movable += if is_eligible[other] { amount } else { 0 }
  }
}

fn Search.relink(edit self, gift: Size) {
  @links[gift].clear()
  for other, movable in @movable[gift] {
    if movable > 0 { @links[gift].add(other) }
  }
}

// Sets what the gift pays for the charge, and keeps `shared` in step.
fn Search.record(edit self, gift: Size, charge: Size, total: Int) {
  edit paid = @paid[gift]
  position = paid.position(charge) else paid.size
  if total > 0 {
    paid[charge] = total
    for other, edit positions in @shared[gift] {
      if @eligible[charge][other] { positions.add(position) }
    }
  } else {
    paid.swap_remove(charge)  // The last entry takes its place.
    for _, edit positions in @shared[gift] {
      positions.remove(position)
      if positions.remove(paid.size) { positions.add(position) }
    }
  }
}
