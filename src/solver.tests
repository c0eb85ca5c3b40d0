import graph
import random

// Each payment as (gift, charge, amount).
fn payments_for(balances: [Int], costs: [Int], eligible: [List<Bool>]) -> List<(Int, Int, Int)> {
  payments = solve(balances, costs, eligible).payments
  payments.map(payment => (Int(payment.gift), Int(payment.charge), payment.amount)).sorted()
}

test "earlier gifts are used first, and earlier charges are paid first" {
  expect payments_for([5, 5], [7], [[true, true]]) == [(0, 0, 5), (1, 0, 2)]
  expect payments_for([7], [5, 5], [[true], [true]]) == [(0, 0, 5), (0, 1, 2)]
}

test "charges move along a chain of gifts, to free the only one that can pay the last" {
  eligible: List<List<Bool>> = [[true, true, false], [false, true, true], [true, false, false]]
  expect payments_for([5, 5, 5], [5, 5, 5], eligible) == [(0, 2, 5), (1, 0, 5), (2, 1, 5)]
}

test "nothing is paid without gifts or charges" {
  expect payments_for([], [5], [[]]).is_empty()
  expect payments_for([5], [], []).is_empty()
  expect payments_for([0, 5], [5, 0], [[true, false], [true, true]]).is_empty()
}

fn library_max_flow(balances: [Int], costs: [Int], eligible: [List<Bool>]) -> Int {
  (source, sink, first_gift, first_charge) = (0, 1, 2, 2 + balances.size)
  var edges = List<(Int, Int, Int)>()
  for gift, balance in balances { edges.push((source, first_gift + gift, balance)) }
  for charge, cost in costs {
    edges.push((first_charge + charge, sink, cost))
    for gift, is_eligible in eligible[charge] {
      if is_eligible { edges.push((first_gift + gift, first_charge + charge, cost)) }
    }
  }

  network = graph.Network.from_edges(first_charge + costs.size, edges.map(edge => (edge.0, edge.1)))
    else panic("the edges are in range")
  network.max_flow(source, sink, edges.map(edge => u32(edge.2))).total
}

// The balances, the costs and which gift may pay which charge.
fn some_problem(seed: Int) -> (List<Int>, List<Int>, List<List<Bool>>) {
  var rng = random.new(seed)
  balances = List.filled_by(rng.below(10), _ => Int(rng.below(60)))
  costs = List.filled_by(rng.below(25), _ => Int(rng.below(20)))
  eligible = costs.map(_ => balances.map(_ => rng.below(3) == 0))
  (balances, costs, eligible)
}

test "each run of leading charges gets as much credit as the graph library can find for it" {
  for seed in 0..1_000 {
    (balances, costs, eligible) = some_problem(seed)
    payments = solve(balances, costs, eligible).payments
    for count in 0..=costs.size {
      credit = payments.filter(payment => payment.charge < count).sum(payment => payment.amount)
      expect credit == library_max_flow(balances, costs[..count], eligible)
    }
  }
}

test "each run of leading gifts pays as much as the graph library can find for it" {
  for seed in 0..1_000 {
    (balances, costs, eligible) = some_problem(seed)
    payments = solve(balances, costs, eligible).payments
    for count in 0..=balances.size {
      credit = payments.filter(payment => payment.gift < count).sum(payment => payment.amount)
      leading = List.filled_by(balances.size, gift => if gift < count { balances[gift] } else { 0 })
      expect credit == library_max_flow(leading, costs, eligible)
    }
  }
}
