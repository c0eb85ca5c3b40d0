// The charity's books as they're stored, and the changes that can be made to them. A change runs on
// a draft, which is discarded if it's refused.
part state/rules
part proofs/books

import time { YearMonth }
import server/saved_state
import server/store
import ./forecast
import ./gifts { Gift, are_same_terms, has_spent }
import ./invoices { Draw, Invoice }
import ./money { Cents }
import ./months
import ./names { Name, ServiceId }
import ./outlooks { Outlook }
import ./plan_rules { Spending, permits, spent_through }
import ./proposals { Change, Proposal, usage_after }
import ./refusal { Refusal }
import ./statements { Statement }
import ./usage { Estimate, Schedule }

const max_gifts = 5_000
const max_unexpired_gifts = 200
const max_services = 200
const max_proposals = 100
const max_changes_per_proposal = 50
const max_closed_months = 1_200

pub type State {
  first_month: YearMonth? = none,
  pub readonly gifts: store.Table<Name, Gift> = store.Table(max_rows: max_gifts),
  pub readonly services: store.Table<ServiceId, Schedule> = store.Table(max_rows: max_services),
  pub readonly proposals: store.Table<Name, Proposal> = store.Table(max_rows: max_proposals),
  // A figure is what a service really used in the open month. It's an actual, whose payers we pick,
  // or an invoice, which names them. A service never has both.
  pub readonly actuals: store.Table<ServiceId, Cents> = store.Table(max_rows: max_services),
  pub readonly invoices: store.Table<ServiceId, Invoice> = store.Table(max_rows: max_services),
  pub readonly closed: store.Table<YearMonth, Statement> = store.Table(max_rows: max_closed_months),
}

pub State is store.Tables

pub const database = saved_state.Database<State>.new()

pub fn State.new() -> State { State {} }

pub fn State.outlook(self) -> Outlook {
  claim if succeeds {
    every service: ServiceId {
      result.actuals.get(service) == @actuals.row(service)
        and identical(result.invoices.get(service), @invoices.row(service))
    }
  }

  claim if succeeds {
    every service: ServiceId {
      result.services.has(service) == (@services.row(service) is not none)
    }
  }

  claim if succeeds { @is_open(result.open_month) }
  claim if succeeds {
    every name: Name { result.gifts.get(name) == @gifts.row(name) }
  }

  claim if succeeds {
    every service: ServiceId {
      every month: YearMonth {
        result.estimate_of(service, month) == @expected(service, month)
      }
    }
  }

  Outlook {
    open_month: @open_month(),
    gifts: @gifts.all().to_map(),
    services: @services.all().to_map(),
    actuals: @actuals.all().to_map(),
    invoices: @invoices.all().to_map(),
  }
}

// ## Months

// A mistake here can be put right until something else is entered.
pub fn State.begin(edit self, month: YearMonth) {
  if not months.can_begin_in(month) { fail Refusal(:limit, "the year must be from 2000 to 2999") }
  if @gifts.size() + @services.size() + @proposals.size() + @closed.size() > 0 {
    fail Refusal(:conflict, "the books have already begun")
  }

  @first_month = month
}

// The earliest month that isn't closed.
pub fn State.open_month(self) -> YearMonth {
  first = @first_month else fail Refusal(:conflict, "choose the first month with begin MONTH")
  months.after(first, @closed.size())
}

fn State.check_in_reach(self, month: YearMonth) {
  furthest = months.after(@open_month(), months.max_ahead)
  if month > furthest {
    fail Refusal(:limit, "nothing can be planned later than {furthest}")
  }
}

fn State.check_open(self, month: YearMonth) {
  open = @open_month()
  if month < open {
    fail Refusal(:closed, "{month} is before the open month, {open}")
  }
}

// ## Gifts

pub fn State.add_gift(edit self, name: Name, gift: Gift) {
  @check_in_reach(gift.expires.year_month())
  if @gifts.has(name) {
    fail Refusal(:conflict, "there is already a gift named {name}")
  }

  if @gifts.size() >= max_gifts {
    fail Refusal(:limit, "the books hold {max_gifts} gifts at most")
  }

  @gifts.insert(name, Gift { ..gift, spent: 0 })
  @check_unexpired_quota(gift, @open_month())
}

fn State.gift(self, name: Name) -> Gift {
  @gifts.get(name) else fail Refusal(:missing, "there is no gift named {name}")
}

// The new terms have to allow all that the gift has paid in closed months, on any of the days
// that it had there. They also have to allow what the invoices draw.
pub fn State.amend_gift(edit self, name: Name, terms: Gift) {
  claim if succeeds and (old self).is_sound() { @is_sound() }

  Gift { spent, expires, .. } = @gift(name)
  @check_in_reach(terms.expires.year_month())
  if terms.amount < spent { fail already_spent(name, spent) }
  @check_past_payments(name, terms)
  proof gifts.only_terms_matter(terms, Gift { ..terms, spent })
  @gifts.put(name, Gift { ..terms, spent })
  @check_draws_on(name)
  @check_unexpired_quota(terms, max(@open_month(), months.after(expires.year_month())))
}

fn State.check_past_payments(self, name: Name, terms: Gift) {
  claim if succeeds {
    every month: YearMonth {
      if @closed.row(month) is some(statement) { fits_terms(month, statement, name, terms) }
    }
  }

  for row in @closed.all() {
    for line in row.value().lines {
      is_ruled_out = line.credits.any(credit => {
        credit.gift == name
          and not terms.may_pay(line.service, row.key(), credit.days_in(row.key()))
      })

      if is_ruled_out {
        fail Refusal(:closed, "{name} has paid for {line.service.text()} in {row.key()}")
      }
    }
  }
}

pub fn State.remove_gift(edit self, name: Name) {
  claim if succeeds and (old self).is_sound() { @is_sound() }

  spent = @gift(name).spent
  if spent > 0 { fail already_spent(name, spent) }
  if @drawn_from(name) > 0 { fail Refusal(:conflict, "an invoice draws on {name}") }
  @gifts.remove(name)
}

fn already_spent(name: Name, spent: Cents) -> Refusal {
  Refusal(:closed, "{name} has paid {money.dollars(spent)} in closed months")
}

// Expired gifts take no part in planning, so only the others affect how long it takes.
//
// Books from before part months counted may be over the quota already. So this looks at just the
// first month in which the gift didn't count before the change.
fn State.check_unexpired_quota(self, gift: Gift, month: YearMonth) {
  if not gift.lasts_into(month) { return }

  var unexpired = 0
  for row in @gifts.all() {
    if row.value().lasts_into(month) { unexpired += 1 }
  }

  if unexpired > max_unexpired_gifts {
    fail Refusal(:limit, "the books hold {max_unexpired_gifts} unexpired gifts at most")
  }
}

// ## Services

pub fn State.set_usage(edit self, service: ServiceId, estimate: Estimate) {
  claim if succeeds { @has_taken([Change { service, estimate }], old self) }

  @check_estimate(estimate)
  @apply_estimate(service, estimate)
}

fn State.apply_estimate(edit self, service: ServiceId, estimate: Estimate) {
  claim if succeeds {
    every each: ServiceId {
      every month: YearMonth {
        @expected(each, month)
          == if each == service and estimate.covers(month) {
            estimate.amount
          } else {
            (old self).expected(each, month)
          }
      }
    }
  }

  if not @services.has(service) and @services.size() >= max_services {
    fail Refusal(:limit, "the books hold {max_services} services at most")
  }

  var schedule = @services.get(service) else Schedule.new()
  schedule.apply(estimate)
  @services.put(service, schedule)
}

fn State.check_estimate(self, estimate: Estimate) {
  @check_open(estimate.from)
  @check_in_reach(estimate.through else estimate.from)
}

pub fn State.remove_service(edit self, service: ServiceId) {
  @check_service(service)
  if @figure_of(service) is some(amount) and amount > 0 {
    fail Refusal(:conflict, "it has actual usage in {@open_month()}; close that month first")
  }

  @actuals.remove(service)
  @invoices.remove(service)
  @services.remove(service)
}

// Gifts' patterns are the donors' words and closed months are frozen, so both keep the old name.
pub fn State.rename_service(edit self, from: ServiceId, to: ServiceId) {
  claim if succeeds and (old self).is_sound() { @is_sound() }
  claim if fails { identical(self, old self) }
  claim identical(@gifts, old @gifts) and identical(@closed, old @closed)

  // Two services are never merged.
  claim if succeeds {
    (old @services).row(from) is not none and (old self).is_unused(to)
  }

  claim if succeeds { @is_unused(from) }
  claim if succeeds {
    is_moved(old @services, @services, from, to)
      and is_moved(old @actuals, @actuals, from, to)
      and is_moved(old @invoices, @invoices, from, to)
      and are_renamed(old @proposals, @proposals, from, to)
  }

  // No usage is lost, and no other service's changes.
  claim if succeeds and (old self).is_sound() {
    every service: ServiceId {
      if service != from {
        @uses_as(service, old self, if service == to { from } else { service })
      }
    }
  }

  @check_service(from)
  @check_unused(to)
  @check_invoice_may_move(from, to)

  move_row(edit @services, from, to)
  move_row(edit @actuals, from, to)
  move_row(edit @invoices, from, to)
  prove if (old self).is_sound() {
    every name: Name { @total_drawn(name) == (old self).total_drawn(name) }
  }

  rename_in_proposals(edit @proposals, from, to)
}

fn State.check_unused(self, service: ServiceId) {
  claim succeeds == @is_unused(service)

  if @services.has(service) {
    fail Refusal(:conflict, "there is already a service {service.text()}")
  }

  for row in @proposals.all() {
    if row.value().mentions(service) {
      fail Refusal(:conflict, "the proposal {row.key()} names {service.text()}")
    }
  }
}

// An invoice is closed as entered, so a draw can't be dropped when its gift stops covering it.
fn State.check_invoice_may_move(self, from: ServiceId, to: ServiceId) {
  claim if succeeds and @invoices.row(from) is some(entered) {
    every draw in entered.draws {
      @gifts.row(draw.gift) is some(gift) and gift.is_meant_for(to)
    }
  }

  invoice = @invoices.get(from) else return
  for draw in invoice.draws {
    if not @gift(draw.gift).covers(to) {
      fail Refusal(
        :conflict,
        "{draw.gift} has to cover {to.text()}, since the invoice for {from.text()} draws on it",
      )
    }
  }
}

// The old row goes first, so that a full table has room.
fn move_row<V: Copy + Owned>(
  edit table: store.Table<ServiceId, V>,
  from: ServiceId,
  to: ServiceId,
) {
  row = table.get(from) else return
  table.remove(from)
  table.insert(to, row)
}

fn rename_in_proposals(edit open: store.Table<Name, Proposal>, from: ServiceId, to: ServiceId) {
  claim are_renamed(old open, open, from, to)

  rows = open.all().to_list()
  for done, (name, proposal) in rows {
    invariant every at, (each, was) in rows {
      open.row(each) is some(now)
        and if at < done { now.is_renaming_of(was, from, to) } else { identical(now, was) }
    }

    if proposal.mentions(from) { open.put(name, proposal.with_renamed(from, to)) }
  }
}

fn State.check_service(self, service: ServiceId) {
  if not @services.has(service) {
    fail Refusal(:missing, "there is no service {service.text()}")
  }
}

// ## Proposals

pub fn State.proposal(self, name: Name) -> Proposal {
  @proposals.get(name) else fail Refusal(:missing, "there is no proposal named {name}")
}

pub spec fn State.differs_only_in_proposals(self, before: State) -> Bool {
  identical(self, State { ..before, proposals: @proposals })
}

// Opens the proposal if it's new.
pub fn State.propose(edit self, name: Name, change: Change) {
  claim @differs_only_in_proposals(old self)

  @check_estimate(change.estimate)
  if not @proposals.has(name) and @proposals.size() >= max_proposals {
    fail Refusal(:limit, "the books hold {max_proposals} proposals at most")
  }

  var proposal = @proposals.get(name) else Proposal {}
  if proposal.changes.size >= max_changes_per_proposal {
    fail Refusal(:limit, "a proposal has {max_changes_per_proposal} changes at most")
  }

  proposal.changes.push(change)
  @proposals.put(name, proposal)
}

pub fn State.accept(edit self, name: Name) {
  claim if succeeds and (old self).is_sound() { @is_sound() }
  claim identical(self, State { ..old self, services: @services, proposals: @proposals })

  // It makes just the changes that `Proposal.applied_to` showed.
  claim if succeeds {
    (old @proposals).row(name) is some(proposal) and @has_taken(proposal.changes, old self)
  }

  for change in @proposal(name).changes { @apply_estimate(change.service, change.estimate) }
  @proposals.remove(name)
}

pub fn State.discard(edit self, name: Name) {
  claim @differs_only_in_proposals(old self)

  _ = @proposal(name)
  @proposals.remove(name)
}

// ## Figures

pub fn State.figure_of(self, service: ServiceId) -> Cents? {
  @invoices.read(service, invoice => invoice.usage) else @actuals.get(service)
}

pub fn State.record_actual(edit self, month: YearMonth, service: ServiceId, amount: Cents) {
  @check_next_to_close(month)
  @check_service(service)
  @invoices.remove(service)
  @actuals.put(service, amount)
}

pub fn State.record_invoice(
  edit self,
  month: YearMonth,
  service: ServiceId,
  usage: Cents,
  draws: [Draw],
) {
  claim if succeeds and (old self).is_sound() { @is_sound() }

  @check_next_to_close(month)
  @check_service(service)
  for draw in draws { _ = @gift(draw.gift) }
  if invoices.total(draws) > usage {
    fail Refusal(:conflict, "the draws add up to more than the usage")
  }

  @actuals.remove(service)
  @invoices.put(service, Invoice { usage, draws })
  for draw in draws { @check_draws_on(draw.gift) }
  prove every name: Name {
    if (old self).allows_draws_on(name) { @allows_draws_on(name) }
  } by {
    if not draws.any(draw => draw.gift == name) {
      prove @invoices.row(service) is some(invoice) and invoice.paid_by(name) == 0
      prove @total_drawn(name) <= (old self).total_drawn(name)
    }
  }
}

// The gift has to allow all that the invoices draw from it. The provider knows better than our even
// spread, so one day in the month is enough for any amount.
fn State.check_draws_on(self, name: Name) {
  claim if succeeds { @allows_draws_on(name) }

  (gift, month) = (@gift(name), @open_month())
  for row in @invoices.all() {
    if row.value().drawn_from(name) == 0 { continue }
    if not gift.covers(row.key()) {
      fail Refusal(:conflict, "{name} has to cover {row.key().text()}, whose invoice draws on it")
    }

    if gift.days_in(month) is none {
      fail Refusal(:conflict, "{name} needs a day in {month}, since an invoice draws on it")
    }
  }

  drawn = @drawn_from(name)
  if drawn > gift.balance() {
    left = money.dollars(gift.balance())
    fail Refusal(
      :conflict,
      "{name} would have {left} for invoices that draw {money.dollars(drawn)}",
    )
  }
}

fn State.drawn_from(self, name: Name) -> Int {
  claim result == @total_drawn(name)
  claim result >= 0 and every service: ServiceId {
    if @invoices.row(service) is some(invoice) { invoice.paid_by(name) <= result }
  }

  @invoices.all().to_list().sum(((_, invoice)) => invoice.drawn_from(name))
}

// ## Closing a month

pub fn State.close(edit self, month: YearMonth) -> Statement {
  claim if succeeds and (old self).is_sound() { @is_sound() }
  claim if succeeds {
    (old self).is_open(month) and identical(@closed.row(month), some(result))
  }

  claim if succeeds and (old self).is_sound() { (old self).has_figures_in(result) }
  claim if succeeds {
    every service: ServiceId {
      @actuals.row(service) is none and @invoices.row(service) is none
    }
  }

  // A line is its service's invoice as entered, or else pays no day twice. Each credit records all
  // the days that its gift had in the month.
  claim if succeeds {
    every line in result.lines {
      (match (old @invoices).row(line.service) {
        some(invoice) => invoice.is_shown_by(line)
        none => not line.is_invoiced and line.fits_days(month)
      })
        and every credit in line.credits {
          (old @gifts).row(credit.gift) is some(gift) and credit.days == gift.days_in(month)
        }
    }
  }

  // It freezes just what `month` showed.
  claim if succeeds and (old self).outlook() returns outlook {
    if forecast.statement_for(outlook, month) returns planned { identical(result, planned) }
  }

  // No reassignment would have paid more of the month's usage, and left less to cash.
  claim if succeeds and (old self).outlook() returns outlook {
    every other: List<Spending> {
      if permits(outlook, other) {
        outlook.drawn() + spent_through(other, month) <= result.paid()
      }
    }
  }

  @check_next_to_close(month)
  if @closed.size() >= max_closed_months {
    fail Refusal(:limit, "the books hold {max_closed_months} closed months at most")
  }

  @check_figures_are_in(month)
  outlook = @outlook()
  statement = forecast.statement_for(outlook, month)
  prove every line in statement.lines { plan_rules.keeps_terms(outlook, month, line) }
  spec before = self
  spend(edit @gifts, statement.spending_by_gift())
  @closed.insert(month, statement)
  @actuals.clear()
  @invoices.clear()
  prove if before.is_sound() { @has_kept_terms() } by {
    closing_keeps_terms(before, self, month, statement)
  }

  statement
}

fn spend(edit books: store.Table<Name, Gift>, spending: Map<Name, Int>) {
  claim every name: Name {
    has_spent((old books).row(name), books.row(name), spending.get(name) else 0)
  }

  for name, amount in spending {
    is_found = books.update(name, gift => { gift.spent += amount })
    if not is_found { panic("a plan spends only gifts that are in the books") }
  }
}

fn State.check_next_to_close(self, month: YearMonth) {
  @check_open(month)
  open = @open_month()
  if month > open { fail Refusal(:conflict, "close {open} first") }
}

// A month can't be reopened, so a forgotten figure is refused rather than guessed.
fn State.check_figures_are_in(self, month: YearMonth) {
  claim if succeeds {
    every service: ServiceId {
      if @expected(service, month) > 0 {
        @actuals.row(service) is not none or @invoices.row(service) is not none
      }
    }
  }

  var missing = List<Text>()
  for row in @services.all() {
    if row.value().amount_in(month) > 0 and @figure_of(row.key()) is none {
      missing.push(row.key().text())
    }
  }

  if not missing.is_empty() {
    fail Refusal(:conflict, "enter the actual usage of {missing.join(", ")}")
  }
}
