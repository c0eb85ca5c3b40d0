// What a service is expected to cost, month by month.
part proofs/steps

import time { YearMonth }
import server/store
import ./money { Cents }
import ./months

// A monthly cost for a run of months. With no `through`, the run doesn't end.
pub data Estimate { amount: Cents, from: YearMonth, through: YearMonth? }
  where from <= (through else from)

pub spec fn Estimate.covers(self, month: YearMonth) -> Bool {
  @from <= month and (if @through is some(last) { month <= last })
}

// Each step's amount lasts until the next step.
pub data Step { from: YearMonth, amount: Cents }

pub type Schedule { pub readonly steps: List<Step> = [] }
  where every i in 1..steps.size { steps[i - 1].from < steps[i].from }

pub Schedule is store.Row

pub fn Schedule.new() -> Schedule {
  claim every month: YearMonth { result.amount_in(month) == 0 }

  Schedule {}
}

// A service costs nothing before its first step.
pub fn Schedule.amount_in(self, month: YearMonth) -> Cents {
  claim result == amount_at(@steps, month)

  proof last_step_wins(@steps, month)
  @steps.last_where(step => step.from <= month)?.amount else 0
}

// Replaces the estimate's months, and leaves the others as they were.
// allow(slow-guard): checking the steps' order costs no more than rebuilding them.
pub fn Schedule.apply(edit self, estimate: Estimate) {
  claim every month: YearMonth {
    @amount_in(month)
      == if estimate.covers(month) { estimate.amount } else { (old self).amount_in(month) }
  }

  var steps = @steps.filter(step => step.from < estimate.from)
  steps.push(Step { from: estimate.from, amount: estimate.amount })
  proof step_begins(@steps, Step { from: estimate.from, amount: estimate.amount })
  if estimate.through is some(last) {
    resumes = months.after(last)
    proof steps_resume(steps, Step { from: resumes, amount: @amount_in(resumes) }, @steps)
    steps.push(Step { from: resumes, amount: @amount_in(resumes) })
    steps.append(@steps.filter(step => step.from > resumes))
  }

  proof repeats_can_go(steps)
  steps.dedup_by(step => step.amount)
  @steps = steps
}
