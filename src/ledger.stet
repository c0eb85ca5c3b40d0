// Which gift pays how much of which charge, kept so that it's quick to hand charges to other gifts.
// Gifts and charges are known only by position.
import bitset { BitSet }

pub data Payment { gift: Size, charge: Size, amount: Int }

// The most items that a list can hold in Stet. A proof's lists have no limit, so a proof that makes
// payments has to require this one, to show that each position fits in a Size.
pub const max_list_size = 1 << 48

pub type Ledger {
  pub readonly eligible: [List<Bool>],  // By charge, and then by gift.
  paid: List<Map<Size, Int>>,           // By gift, and then by charge.
  // `movable[a][b]` is how much of what a pays, b may pay instead.
  pub readonly movable: List<List<Int>>,
  // As of a's last `relink`, `links[a]` has each b for which that isn't 0.
  pub readonly links: List<BitSet>,
  // Once a has handed anything to b, `shared[a][b]` has the positions in `paid[a]` that b may pay.
  shared: List<Map<Size, BitSet>>,
}

pub fn Ledger.new(gift_count: Size, eligible: [List<Bool>]) -> Ledger {
  Ledger {
    eligible,
    paid: List.filled(gift_count, Map<Size, Int>()),
    movable: List.filled(gift_count, List.filled(gift_count, 0)),
    links: List.filled(gift_count, BitSet.new()),
    shared: List.filled(gift_count, Map<Size, BitSet>()),
  }
}

// They're in order of gift.
pub fn Ledger.payments(self) -> List<Payment> {
  var payments = List<Payment>()
  for gift, paid in @paid {
    for charge, amount in paid { payments.push(Payment { gift, charge, amount }) }
  }

  payments
}

// The second gift takes on this much of what the first pays.
pub fn Ledger.hand_over(edit self, from: Size, to: Size, amount: Int) {
  if not @shared[from].has(to) {
    edit positions = @shared[from].get_or_insert(to, BitSet.new())
    for position, charge in @paid[from].keys() {
      if @eligible[charge][to] { positions.add(position) }
    }
  }

  // This goes backward because removing an entry moves the last one into its place.
  var left = amount, position = @paid[from].size
  while left > 0 {
    position -= 1
    if not @shared[from][to].has(position) {
      position = @shared[from][to].last() else panic("`movable` counts only what's shared")
    }

    charge = @paid[from].key_at(position)
    share = min(left, @paid[from].value_at(position))
    @pay(from, charge, -share)
    @pay(to, charge, share)
    left -= share
  }
}

// A negative amount takes a payment back.
pub fn Ledger.pay(edit self, gift: Size, charge: Size, amount: Int) {
  @record(gift, charge, (@paid[gift].get(charge) else 0) + amount)

  is_eligible = @eligible[charge]
  for other, edit movable in @movable[gift] {
    movable += if is_eligible[other] { amount } else { 0 }
  }
}

pub fn Ledger.relink(edit self, gift: Size) {
  @links[gift].clear()
  for other, movable in @movable[gift] {
    if movable > 0 { @links[gift].add(other) }
  }
}

// Sets what the gift pays for the charge, and keeps `shared` in step.
fn Ledger.record(edit self, gift: Size, charge: Size, total: Int) {
  edit paid = @paid[gift]
  position = paid.position(charge) else paid.size
  if total > 0 {
    paid[charge] = total
    for other, edit positions in @shared[gift] {
      if @eligible[charge][other] { positions.add(position) }
    }
  } else {
    paid.swap_remove(charge)  // The last entry takes its place.
    for _, edit positions in @shared[gift] {
      positions.remove(position)
      if positions.remove(paid.size) { positions.add(position) }
    }
  }
}
