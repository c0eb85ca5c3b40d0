// The charity's books as they're stored. The parts in state/ have the changes that can be made to
// them. A change runs on a draft, which is discarded if it's refused.
part state/rules
part state/closing, state/figures, state/gifts, state/proposals, state/renames, state/services
part proofs/books

import time { YearMonth }
import server/saved_state
import server/store
import ./forecast
import ./gifts { Gift, are_same_terms, has_spent }
import ./invoices { Draw, Invoice }
import ./money { Cents }
import ./months
import ./names { Name, ServiceId }
import ./outlooks { Outlook }
import ./plan_rules { Spending, permits, spent_through }
import ./proposals { Change, Proposal, usage_after }
import ./refusal { Refusal }
import ./statements { Statement }
import ./usage { Estimate, Schedule }

const max_gifts = 5_000
const max_unexpired_gifts = 200
const max_services = 200
const max_proposals = 100
const max_changes_per_proposal = 50
const max_closed_months = 1_200

pub type State {
  first_month: YearMonth? = none,
  pub readonly gifts: store.Table<Name, Gift> = store.Table(max_rows: max_gifts),
  pub readonly services: store.Table<ServiceId, Schedule> = store.Table(max_rows: max_services),
  pub readonly proposals: store.Table<Name, Proposal> = store.Table(max_rows: max_proposals),
  // A figure is what a service really used in the open month. It's an actual, whose payers we pick,
  // or an invoice, which names them. A service never has both.
  pub readonly actuals: store.Table<ServiceId, Cents> = store.Table(max_rows: max_services),
  pub readonly invoices: store.Table<ServiceId, Invoice> = store.Table(max_rows: max_services),
  pub readonly closed: store.Table<YearMonth, Statement> = store.Table(max_rows: max_closed_months),
}

pub State is store.Tables

pub const database = saved_state.Database<State>.new()

pub fn State.new() -> State { State {} }

pub fn State.outlook(self) -> Outlook {
  claim if succeeds {
    every service: ServiceId {
      result.actuals.get(service) == @actuals.row(service)
        and identical(result.invoices.get(service), @invoices.row(service))
    }
  }

  claim if succeeds {
    every service: ServiceId {
      result.services.has(service) == (@services.row(service) is not none)
    }
  }

  claim if succeeds { @is_open(result.open_month) }
  claim if succeeds {
    every name: Name { result.gifts.get(name) == @gifts.row(name) }
  }

  claim if succeeds {
    every service: ServiceId {
      every month: YearMonth {
        result.estimate_of(service, month) == @expected(service, month)
      }
    }
  }

  Outlook {
    open_month: @open_month(),
    gifts: @gifts.all().to_map(),
    services: @services.all().to_map(),
    actuals: @actuals.all().to_map(),
    invoices: @invoices.all().to_map(),
  }
}

// ## The open month

// A mistake here can be put right until something else is entered.
pub fn State.begin(edit self, month: YearMonth) {
  if not months.can_begin_in(month) { fail Refusal(:limit, "the year must be from 2000 to 2999") }
  if @gifts.size() + @services.size() + @proposals.size() + @closed.size() > 0 {
    fail Refusal(:conflict, "the books have already begun")
  }

  @first_month = month
}

// The earliest month that isn't closed.
pub fn State.open_month(self) -> YearMonth {
  first = @first_month else fail Refusal(:conflict, "choose the first month with begin MONTH")
  months.after(first, @closed.size())
}

fn State.check_in_reach(self, month: YearMonth) {
  furthest = months.after(@open_month(), months.max_ahead)
  if month > furthest {
    fail Refusal(:limit, "nothing can be planned later than {furthest}")
  }
}

fn State.check_open(self, month: YearMonth) {
  open = @open_month()
  if month < open {
    fail Refusal(:closed, "{month} is before the open month, {open}")
  }
}

fn State.check_next_to_close(self, month: YearMonth) {
  @check_open(month)
  open = @open_month()
  if month > open { fail Refusal(:conflict, "close {open} first") }
}
