// Changes to services that are being weighed, and aren't in the books yet.
import time { YearMonth }
import ./months
import ./names { ServiceId }
import ./outlooks { Outlook }
import ./usage { Estimate, Schedule }

pub data Change { service: ServiceId, estimate: Estimate }

// It counts from this month to its last, or in none.
pub fn Change.counts_from(self, outlook: Outlook) -> YearMonth? {
  claim if result is some(first) { @estimate.covers(first) }
  claim every month: YearMonth {
    if @estimate.covers(month) {
      outlook.goes_by_estimate(@service, month) == (result is some(first) and first <= month)
    }
  }

  has_figure = outlook.actuals.has(@service) or outlook.invoices.has(@service)
  first = max(@estimate.from, months.after(outlook.open_month, if has_figure { 1 } else { 0 }))
  if first <= (@estimate.through else first) { first } else { none }
}

// Where two changes overlap, the later one wins.
pub data Proposal { changes: List<Change> = [] }

pub fn Proposal.mentions(self, service: ServiceId) -> Bool {
  @changes.any(change => change.service == service)
}

pub fn Proposal.with_renamed(self, from: ServiceId, to: ServiceId) -> Proposal {
  claim result.is_renaming_of(self, from, to)

  Proposal {
    changes: @changes.map(change => {
      if change.service == from { Change { ..change, service: to } } else { change }
    }),
  }
}

// It has the same changes in the same order, except that those to `from` are now to `to`.
pub spec fn Proposal.is_renaming_of(self, was: Proposal, from: ServiceId, to: ServiceId) -> Bool {
  @changes.size == was.changes.size and every at, change in was.changes {
    @changes[at].estimate == change.estimate
      and @changes[at].service == if change.service == from { to } else { change.service }
  }
}

// What a service uses in a month once these changes are made, if it used `before` until then.
pub spec fn usage_after(
  changes: [Change],
  service: ServiceId,
  month: YearMonth,
  before: Int,
) -> Int {
  last = changes.last() else return before
  if last.service == service and last.estimate.covers(month) { return last.estimate.amount }
  usage_after(changes[..changes.size - 1], service, month, before)
}

pub fn Proposal.applied_to(self, outlook: Outlook) -> Outlook {
  claim result.open_month == outlook.open_month and identical(result.gifts, outlook.gifts)
  claim identical(result.actuals, outlook.actuals) and identical(result.invoices, outlook.invoices)
  claim every service: ServiceId {
    every month: YearMonth {
      result.estimate_of(service, month)
        == usage_after(@changes, service, month, outlook.estimate_of(service, month))
    }
  }

  var changed = copy outlook
  for done, change in @changes {
    invariant every service: ServiceId {
      every month: YearMonth {
        changed.estimate_of(service, month)
          == usage_after(@changes[..done], service, month, outlook.estimate_of(service, month))
      }
    }

    changed.services.get_or_insert(change.service, Schedule.new()).apply(change.estimate)
  }

  changed
}
