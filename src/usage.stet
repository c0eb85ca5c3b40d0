// What a service is expected to cost, month by month.
import time { YearMonth }
import server/store
import ./money { Cents }
import ./months

// A monthly cost for a run of months. With no `through`, the run doesn't end.
pub data Estimate { amount: Cents, from: YearMonth, through: YearMonth? }
  where from <= (through else from)

// Each step's amount lasts until the next step.
pub data Step { from: YearMonth, amount: Cents }

pub type Schedule { pub readonly steps: List<Step> = [] }
  where every i in 1..steps.size { steps[i - 1].from < steps[i].from }

pub Schedule is store.Row

pub fn Schedule.new() -> Schedule { Schedule {} }

// A service costs nothing before its first step.
pub fn Schedule.amount_in(self, month: YearMonth) -> Cents {
  @steps.last_where(step => step.from <= month)?.amount else 0
}

// Replaces the estimate's months, and leaves the others as they were.
// allow(slow-guard): checking the steps' order costs no more than rebuilding them.
pub fn Schedule.apply(edit self, estimate: Estimate) {
  var steps = @steps.filter(step => step.from < estimate.from)
  steps.push(Step { from: estimate.from, amount: estimate.amount })
  if estimate.through is some(last) {
    resumes = months.after(last)
    steps.push(Step { from: resumes, amount: @amount_in(resumes) })
    steps.append(@steps.filter(step => step.from > resumes))
  }

  steps.dedup_by(step => step.amount)
  @steps = steps
}
