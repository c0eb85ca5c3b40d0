// The charity's books as they're stored, and the changes that can be made to them. A change runs on
// a draft, which is discarded if it's refused.
import time { YearMonth }
import server/saved_state
import server/store
import ./forecast { Outlook }
import ./gifts { Gift }
import ./months
import ./names { Name, ServiceId }
import ./proposals { Change, Proposal }
import ./refusal { Refusal }
import ./usage { Estimate, Schedule }

const max_gifts = 5_000
const max_unexpired_gifts = 200
const max_services = 200
const max_proposals = 100
const max_changes_per_proposal = 50

pub type State {
  first_month: YearMonth? = none,
  pub readonly gifts: store.Table<Name, Gift> = store.Table(max_rows: max_gifts),
  pub readonly services: store.Table<ServiceId, Schedule> = store.Table(max_rows: max_services),
  pub readonly proposals: store.Table<Name, Proposal> = store.Table(max_rows: max_proposals),
}

pub State is store.Tables

pub const database = saved_state.Database<State>.new()

pub fn State.new() -> State { State {} }

pub State is saved_state.Stored {
  fn rules(_before: State, _after: State, edit _tx: saved_state.Tx) {}
}

pub fn State.outlook(self) -> Outlook {
  Outlook {
    open_month: @open_month(),
    gifts: @gifts.all().to_map(),
    services: @services.all().to_map(),
  }
}

// ## Months

// A mistake here can be put right until something else is entered.
pub fn State.begin(edit self, month: YearMonth) {
  if not months.can_begin_in(month) { fail Refusal(:limit, "the year must be from 2000 to 2999") }
  if @gifts.size() + @services.size() + @proposals.size() > 0 {
    fail Refusal(:conflict, "the books have already begun")
  }

  @first_month = month
}

// The earliest month that isn't closed.
pub fn State.open_month(self) -> YearMonth {
  @first_month else fail Refusal(:conflict, "choose the first month with begin MONTH")
}

fn State.check_in_reach(self, month: YearMonth) {
  furthest = months.after(@open_month(), months.max_ahead)
  if month > furthest {
    fail Refusal(:limit, "nothing can be planned later than {furthest}")
  }
}

fn State.check_open(self, month: YearMonth) {
  open = @open_month()
  if month < open {
    fail Refusal(:closed, "{month} is before the open month, {open}")
  }
}

// ## Gifts

pub fn State.add_gift(edit self, name: Name, gift: Gift) {
  @check_in_reach(gift.expires.year_month())
  if @gifts.has(name) {
    fail Refusal(:conflict, "there is already a gift named {name}")
  }

  if @gifts.size() >= max_gifts {
    fail Refusal(:limit, "the books hold {max_gifts} gifts at most")
  }

  @gifts.insert(name, gift)
  @check_unexpired_quota()
}

// Expired gifts take no part in planning, so only the others affect how long it takes.
fn State.check_unexpired_quota(self) {
  open = @open_month()
  var unexpired = 0
  for row in @gifts.all() {
    if row.value().lasts_through(open) { unexpired += 1 }
  }

  if unexpired > max_unexpired_gifts {
    fail Refusal(:limit, "the books hold {max_unexpired_gifts} unexpired gifts at most")
  }
}

// ## Services

pub fn State.set_usage(edit self, service: ServiceId, estimate: Estimate) {
  @check_estimate(estimate)
  @apply_estimate(service, estimate)
}

fn State.apply_estimate(edit self, service: ServiceId, estimate: Estimate) {
  if not @services.has(service) and @services.size() >= max_services {
    fail Refusal(:limit, "the books hold {max_services} services at most")
  }

  var schedule = @services.get(service) else Schedule.new()
  schedule.apply(estimate)
  @services.put(service, schedule)
}

fn State.check_estimate(self, estimate: Estimate) {
  @check_open(estimate.from)
  @check_in_reach(estimate.through else estimate.from)
}

pub fn State.remove_service(edit self, service: ServiceId) {
  @check_service(service)
  @services.remove(service)
}

fn State.check_service(self, service: ServiceId) {
  if not @services.has(service) {
    fail Refusal(:missing, "there is no service {service.text()}")
  }
}

// ## Proposals

pub fn State.proposal(self, name: Name) -> Proposal {
  @proposals.get(name) else fail Refusal(:missing, "there is no proposal named {name}")
}

// Opens the proposal if it's new.
pub fn State.propose(edit self, name: Name, change: Change) {
  claim identical(self, State { ..old self, proposals: @proposals })

  @check_estimate(change.estimate)
  if not @proposals.has(name) and @proposals.size() >= max_proposals {
    fail Refusal(:limit, "the books hold {max_proposals} proposals at most")
  }

  var proposal = @proposals.get(name) else Proposal {}
  if proposal.changes.size >= max_changes_per_proposal {
    fail Refusal(:limit, "a proposal has {max_changes_per_proposal} changes at most")
  }

  proposal.changes.push(change)
  @proposals.put(name, proposal)
}

pub fn State.accept(edit self, name: Name) {
  for change in @proposal(name).changes { @apply_estimate(change.service, change.estimate) }
  @proposals.remove(name)
}

pub fn State.discard(edit self, name: Name) {
  claim identical(self, State { ..old self, proposals: @proposals })

  _ = @proposal(name)
  @proposals.remove(name)
}
