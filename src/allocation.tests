import ./samples { sample_charge, sample_gift }

// Spending the gift that expires first on January would leave February to cash.
const two_gifts: List<Gift> = [
  sample_gift(100, "2027-01-01", "2027-02-28", "*/*"),
  sample_gift(100, "2027-01-01", "2027-12-31", "clinic/*"),
]

const three_charges: List<Charge> = [
  sample_charge("clinic/db", "2027-01", 100),
  sample_charge("web/site", "2027-02", 100),
  sample_charge("web/site", "2027-03", 100),
]

fn pay(gift: Size, charge: Size, amount: Int) -> Payment { Payment { gift, charge, amount } }

test "an unrestricted gift is kept for what only it can pay" {
  expect allocate(two_gifts, three_charges) == [pay(0, 1, 100), pay(1, 0, 100)]
}

test "the check refuses each way of breaking the terms" {
  expect check_allowed(two_gifts, three_charges, [pay(0, 0, 50), pay(0, 1, 50), pay(1, 0, 50)])
  expect not check_allowed(two_gifts, three_charges, [pay(0, 2, 1)])  // Expired.
  expect not check_allowed(two_gifts, three_charges, [pay(1, 1, 1)])  // Another project.
  expect not check_allowed(two_gifts, three_charges, [pay(0, 0, 50), pay(0, 1, 51)])  // Overspent.
  expect not check_allowed(two_gifts, three_charges, [pay(0, 0, 50), pay(1, 0, 51)])  // Overpaid.
  expect not check_allowed(two_gifts, three_charges, [
    each(pay(0, 0, -1), pay(2, 0, 1), pay(0, 3, 1)),
  ])
}

// Whether any story of when the gifts ran out would get these payments past the check.
fn can_pass_as_least_cash(payments: [Payment]) -> Bool {
  for first in 0..=3 {
    for second in 0..=3 {
      solution = Solution { payments, exhausted_at: [first, second] }
      if check_tight(two_gifts, three_charges, solution, [max(first, second), first, 0]) {
        return true
      }
    }
  }

  false
}

test "the check refuses payments that owe more cash than they have to" {
  expect can_pass_as_least_cash([pay(0, 1, 100), pay(1, 0, 100)])
  expect not can_pass_as_least_cash([])
  expect not can_pass_as_least_cash([pay(0, 0, 100)])
  expect not can_pass_as_least_cash([pay(0, 0, 1), pay(0, 1, 99), pay(1, 0, 99)])
}
