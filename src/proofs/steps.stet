// Why `Schedule.apply` changes just the months of its estimate. None of this runs.
part of usage

spec fn amount_at(steps: [Step], month: YearMonth) -> Int {
  last = steps.last() else return 0
  if last.from <= month { last.amount } else { amount_at(steps[..steps.size - 1], month) }
}

spec fn is_in_order(steps: [Step]) -> Bool {
  every j in 0..steps.size {
    every i in 0..j { steps[i].from < steps[j].from }
  }
}

proof fn last_step_wins(steps: [Step], month: YearMonth) {
  claim amount_at(steps, month) == (steps.last_where(step => step.from <= month)?.amount else 0)
}

// ## The three stages of `apply`

proof fn step_begins(steps: [Step], first: Step) {
  require is_in_order(steps)

  spec begun = steps.filter(step => step.from < first.from) + [first]
  claim is_in_order(begun)
  claim every month: YearMonth {
    amount_at(begun, month)
      == if month < first.from { amount_at(steps, month) } else { first.amount }
  }
}

proof fn steps_resume(begun: [Step], resumed: Step, steps: [Step]) {
  require is_in_order(begun) and is_in_order(steps)
  require every step in begun { step.from < resumed.from }
  require resumed.amount == amount_at(steps, resumed.from)

  spec later = steps.filter(step => step.from > resumed.from)
  claim is_in_order(begun + [resumed] + later)
  claim every month: YearMonth {
    amount_at(begun + [resumed] + later, month)
      == if month < resumed.from { amount_at(begun, month) } else { amount_at(steps, month) }
  } by {
    joined(begun + [resumed], later, month)
    if resumed.from <= month { steps_after(steps, resumed.from, month) }
  }
}

proof fn repeats_can_go(steps: [Step]) {
  require is_in_order(steps)
  claim every month: YearMonth {
    amount_at(steps.deduped_by(step => step.amount), month) == amount_at(steps, month)
  } by {
    without_repeats(steps, month)
  }
}

// ## One month at a time

proof fn joined(early: [Step], late: [Step], month: YearMonth) {
  claim amount_at(early + late, month)
    == if late.any(step => step.from <= month) {
      amount_at(late, month)
    } else {
      amount_at(early, month)
    }

  if late.size > 0 { joined(early, late[..late.size - 1], month) }
}

proof fn steps_after(steps: [Step], cut: YearMonth, month: YearMonth) {
  require is_in_order(steps) and cut <= month

  spec later = steps.filter(step => step.from > cut)
  claim amount_at(steps, month)
    == if later.any(step => step.from <= month) {
      amount_at(later, month)
    } else {
      amount_at(steps, cut)
    }

  if steps.size > 0 { steps_after(steps[..steps.size - 1], cut, month) }
}

proof fn without_repeats(steps: [Step], month: YearMonth) {
  require is_in_order(steps)
  claim amount_at(steps.deduped_by(step => step.amount), month) == amount_at(steps, month)

  if steps.size > 0 { without_repeats(steps[..steps.size - 1], month) }
}
