import graph
import random
import ./solver

data Problem {
  balances: List<Int>,
  costs: List<Int>,
  eligible: List<List<Bool>>,
  bill_of: List<Size>,
  open_count: Size,
}

// Any gift may pay any charge, which makes for longer trades than dates and patterns do.
fn some_problem(seed: Int) -> Problem {
  var rng = random.new(seed)
  balances = List.filled_by(rng.below(12), _ => Int(rng.below(40)))
  var bill_of = List<Size>()
  for bill in 0..rng.below(15) { bill_of.grow_by(1 + rng.below(3), Size(bill)) }

  open_bill_count = rng.below(7)
  Problem {
    balances,
    costs: bill_of.map(_ => Int(rng.below(20))),
    eligible: bill_of.map(_ => balances.map(_ => rng.below(3) == 0)),
    bill_of,
    open_count: bill_of.count(bill => bill < open_bill_count),
  }
}

fn total(payments: [Payment], is_counted: fn(Payment) -> Bool) -> Int {
  payments.sum(payment => if is_counted(payment) { payment.amount } else { 0 })
}

// What the open month takes from each gift, in the cheapest flow with these payments' totals. A
// cent from one gift is worth more to it than a cent from each of the later ones together.
fn Problem.library_takings(self, payments: [Payment]) -> List<Int> {
  count = @balances.size
  (source, sink, first_gift, first_open, first_charge) = (0, 1, 2, 2 + count, 2 + 2 * count)
  first_bill = first_charge + @costs.size

  // Each edge has a capacity and a cost.
  var edges = List.filled_by(count, gift => {
    (first_gift + gift, first_open + gift, @balances[gift], (1 << count) - (1 << (count - gift)))
  })

  for gift in 0..count {
    edges.push((source, first_gift + gift, total(payments, payment => payment.gift == gift), 0))
  }

  for charge, cost in @costs {
    edges.push((first_charge + charge, first_bill + @bill_of[charge], cost, 0))
    first = if charge < @open_count { first_open } else { first_gift }
    for gift, is_eligible in @eligible[charge] {
      if is_eligible { edges.push((first + gift, first_charge + charge, cost, 0)) }
    }
  }

  for payment in payments {
    edges.push((first_bill + @bill_of[payment.charge], sink, payment.amount, 0))
  }

  network = graph.Network.from_edges(first_bill + @costs.size, edges.map(edge => (edge.0, edge.1)))
    else panic("the edges are in range")
  flow = network.min_cost_flow(
    source,
    sink,
    edges.map(edge => u32(edge.2)),
    edges.map(edge => u32(edge.3)),
    @balances.sum(),
  )
  flow.edge_flows[..count].map(amount => Int(amount))
}

test "the open month takes from each gift just what the graph library finds, and no total changes" {
  for seed in 0..3_000 {
    problem = some_problem(seed)
    Problem { balances, costs, eligible, bill_of, open_count } = problem
    before = solver.solve(balances, costs, eligible).payments
    after = bring_forward(balances.size, costs, eligible, bill_of, open_count, before)

    expect after.all(payment => payment.amount > 0 and eligible[payment.charge][payment.gift])
    for charge, cost in costs {
      expect total(after, payment => payment.charge == charge) <= cost
      expect total(after, payment => bill_of[payment.charge] == bill_of[charge])
        == total(before, payment => bill_of[payment.charge] == bill_of[charge])
    }

    for gift, taken in problem.library_takings(before) {
      expect total(after, payment => payment.gift == gift and payment.charge < open_count) == taken
      expect total(after, payment => payment.gift == gift)
        == total(before, payment => payment.gift == gift)
    }
  }
}
