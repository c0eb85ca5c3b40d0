// Random histories of every command, typed at the console. What it prints is checked against
// model.tests.
import random
import ./console { books_with, enter, send, shows, squeezed }
import ./model {
  Day, BestPlan, Model, ModelChange, ModelGift, ModelInvoice, day_name, days_in, dollars,
  month_count, month_name, purposes, service_names, usage_by_day,
}
import ./state { State }

// The real books and the model, which are given the same commands.
type History {
  state: State,
  model: Model,
  rng: random.Rng,
  reply: Text = "",             // To the latest attempt.
  outcomes: Set<Text> = Set(),  // How each kind of command has ended so far.
}

// The books begin at any time of 2027, so their plans run over a new year and a leap day.
fn History.new(seed: Int) -> History {
  var rng = random.new(seed)
  open = 12 + rng.below(12)
  History { state: books_with(["begin {month_name(open)}"]), model: Model { open }, rng }
}

fn History.send(edit self, line: Str) -> Text { send(edit @state, line) }

// Expects the command to be refused with this code, or else accepted. Returns whether it's
// accepted.
fn History.attempt(edit self, verb: Str, rest: Str, refusal: Str?) -> Bool {
  @reply = @send("{verb} {rest}")
  outcome: Text = if @reply.starts_with("error ") { @reply.cut(':').0 } else { "ok" }
  expect outcome == (refusal.map(code => "error {code}") else "ok")
  @outcomes.add("{verb}: {refusal else "ok"}")
  refusal is none
}

// ## Reading what's printed

fn cents(word: Str) -> Int {
  word.trim_suffix(",").replace(".", "").to_int() else panic("not an amount")
}

// The last month of a plan or a review.
fn last_month(report: Str) -> Int {
  for month in 0..month_count {
    if report.contains("cash through {month_name(month)}") { return month }
  }

  panic("the report has no total")
}

// Spends the gifts as a printed statement says, checking each payment, and returns each service's
// cash.
fn settle(edit books: Model, month: Int, statement: Str) -> List<Int> {
  var cash = List.filled(service_names.size, 0), billed = List.filled(service_names.size, 0)
  for line in statement.lines() {
    words = line.words().list()
    service = service_names.find_where(name => name == words[0]) else continue
    billed[service] += cents(words[1])
    credits = words[4..].chunks(2).map(pair => (copy pair[0], cents(pair[1])))
    expect Map.of_pairs(credits).size == credits.size
    if books.invoice_for(service, month) is some(invoice) {
      expect credits == invoice.draws
      spend_as_drawn(edit books, service, month, credits)
    } else {
      spend_by_day(edit books, service, month, credits)
    }

    paid = credits.sum(((_, amount)) => amount)
    owed = cents(words[1]) - paid
    expect owed >= 0 and paid == cents(words[2]) and owed == cents(words[3])
    cash[service] += owed
  }

  expect billed == books.usage_in(month)
  var ending: List<Text> = ["total {totals(books, month, cash.sum())}"]
  invoiced = books.invoices.keys().sorted().filter(service => billed[service] > 0)
  if month == books.open and not invoiced.is_empty() {
    ending.push("invoiced: {invoiced.map(service => service_names[service]).join(", ")}")
  }

  expect squeezed(statement).last_items(ending.size) == ending
  expect statement.count("invoiced") == ending.size - 1
  cash
}

// `after` has the gifts as the open month's statement leaves them.
fn check_first_gifts(before: Model, after: Model, last: Int) {
  taken = before.gifts.map((name, gift) => {
    (name, after.gifts[name].spent - gift.spent - before.drawn_from(name))
  })

  expect before.gift_passed_over(Map.of_pairs(taken), last) is none
}

// A draw binds its gift to every day that it has in the month.
fn spend_as_drawn(edit books: Model, service: Int, month: Int, draws: [(Text, Int)]) {
  for (name, amount) in draws {
    expect books.may_draw(name, service)
    edit gift = books.gifts[name]
    for day in 1..=days_in(month) {
      if gift.is_good_on((month, day)) { gift.paid_for.push((service, (month, day))) }
    }

    gift.spent += amount
    expect gift.spent <= gift.amount
  }
}

// Finds days for all of a line's credits, with no day paid twice. If there's any way to, it works
// to give the first gift to expire the earliest usage that's left.
fn spend_by_day(edit books: Model, service: Int, month: Int, credits: [(Text, Int)]) {
  var unpaid = usage_by_day(books.usage_in(month)[service], month)
  for (name, amount) in credits.sorted_by(((name, _)) => books.gifts[name].expires) {
    edit gift = books.gifts[name]
    var left = amount
    for before, edit usage in unpaid {
      if not gift.allows(service, (month, before + 1)) { continue }
      gift.paid_for.push((service, (month, before + 1)))
      share = min(left, usage)
      usage -= share
      left -= share
    }

    gift.spent += amount
    expect amount > 0 and left == 0 and gift.spent <= gift.amount
  }
}

fn totals(books: Model, month: Int, cash: Int) -> Text {
  used = books.usage_in(month).sum()
  "{dollars(used)} {dollars(used - cash)} {dollars(cash)}"
}

fn history_row(month: Int, statement: Str) -> Text {
  total = statement.lines().last_where(line => line.starts_with("total"))
    else panic("a statement has a total")
  "{month_name(month)} {total.words().list()[1..].join(" ")}"
}

// Whether the table has just these rows under its heading.
fn lists(reply: Str, rows: [Text]) -> Bool {
  reply.lines().size == 1 + rows.size and shows(reply, rows.map(row => row[..]))
}

// ## Checking the books

fn History.check(edit self) {
  for month, statement in copy @model.closed {
    expect @send("month {month_name(month)}") == statement
  }

  expect lists(
    @send("history"),
    @model.closed.map((month, statement) => history_row(month, statement)),
  )

  gifts = @model.gifts.map((name, gift) => "{name} {terms_words(gift)}")
  expect lists(@send("gifts"), gifts)
  services = @send("services").lines().map(line => line.words().map(word => copy word))
  expect services.size == 1 + @model.usage.size
  for service in @model.usage.keys() {
    figure = @model.figure_of(service).map(dollars) else "-"
    expect services.any(words => words[0] == service_names[service] and words[2] == figure)
  }

  proposals = @send("proposals")
  expect squeezed(proposals) == @model.proposals.keys().sorted().flat_map(name => {
    @model.proposals[name].map(change => "{name} {description(@model, change)}")
  })

  if proposals.contains("(counts from") { @outcomes.add("proposals: partly") }
  if proposals.contains("(counts in no") { @outcomes.add("proposals: never") }

  var reviewed = 0
  for name in @model.proposals.keys() {
    review = @send("review {name}")
    check_review(@model, name, review)
    @check_plan(@model.with_proposal(name), name, last_month(review))
    reviewed = max(reviewed, last_month(review))
  }

  @check_plan(@model, "", reviewed)
  @check_reconciliation()
}

fn History.check_reconciliation(edit self) {
  if not @attempt("reconcile", "", if @model.invoices.is_empty() { "missing" } else { none }) {
    return
  }

  last = last_month(@send("plan"))
  (ours, invoiced) = (@model.without_invoices().best_plan(last), @model.best_plan(last))
  expect squeezed(@reply) == comparison("ours invoiced", ours, invoiced, last)
}

// Every month can be looked at through `reviewed`, the last that a review of these books covers.
fn History.check_plan(edit self, books: Model, proposal: Str, reviewed: Int) {
  plan = @send("plan {proposal}")
  last = last_month(plan)
  expect books.is_settled_by(last)

  best = books.best_plan(last)
  var future = copy books
  var wanted: List<Text> = [
    "first cash bill {best.first_bill()}",
    "cash through {month_name(last)} {dollars(best.total_cash())}",
    "credit wasted {dollars(best.wasted)}",
  ]
  for month, cash in books.best_plan(max(last, reviewed)).cash_by_service {
    statement = @send("month {month_name(month)} {proposal}")
    expect statement.starts_with("{month_name(month)} is planned")
    expect settle(edit future, month, statement) == cash
    if month == books.open { check_first_gifts(books, future, last) }
    if month <= last {
      wanted.push("{month_name(month)} {totals(books, month, cash.sum())}")
    }
  }

  waste = books.waste_by_gift(last)
  for name, gift in books.gifts {
    spent = future.gifts[name].spent
    expect gift.amount - spent == waste[name]
    amounts = [gift.amount, gift.spent, spent - gift.spent, gift.amount - spent]
    wanted.push("{name} {day_name(gift.expires)} {amounts.map(dollars).join(" ")}")
  }

  expect shows(plan, wanted)
}

fn check_review(books: Model, name: Str, review: Str) {
  (changed, last) = (books.with_proposal(name), last_month(review))
  expect books.is_settled_by(last) and changed.is_settled_by(last)

  (current, proposed) = (books.best_plan(last), changed.best_plan(last))
  raised = current.cash.keys().first_where(month => proposed.cash[month] > current.cash[month])
  verdict: Text = match raised {
    some(month) => "it begins to cost real money in {month_name(month)}"
    none => "it never raises a cash bill"
  }

  wanted = books.proposals[name].map(change => description(books, change)) + [verdict, ""]
  expect squeezed(review) == wanted + comparison("current proposed", current, proposed, last)
}

fn comparison(headings: Str, before: BestPlan, after: BestPlan, last: Int) -> List<Text> {
  [
    "{headings} change",
    "first cash bill {before.first_bill()} {after.first_bill()}",
    "cash through {month_name(last)} {compared(before.total_cash(), after.total_cash())}",
    "credit wasted {compared(before.wasted, after.wasted)}",
  ]
}

fn description(books: Model, change: ModelChange) -> Text {
  service = service_names[change.service]
  action = if books.usage.has(change.service) { "resize {service} to" } else { "add {service} at" }
  ending = change.through.map(last => " through {month_name(last)}") else ""
  counted = books.months_counted(change)
  note: Text = match counted.first() {
    none => " (counts in no month)"
    some(_) if counted.size == (change.through else month_count - 1) - change.from + 1 => ""
    some(first) => " (counts from {month_name(first)})"
  }

  "{action} {dollars(change.amount)} a month from {month_name(change.from)}{ending}{note}"
}

fn compared(current: Int, proposed: Int) -> Text {
  sign = if proposed > current { "+" } else { "" }
  "{dollars(current)} {dollars(proposed)} {sign}{dollars(proposed - current)}"
}

// ## Making things up

// Now and then it's nothing, one cent or the most that's allowed. Round amounts make for ties.
fn History.some_cents(edit self, usual_limit: Int) -> Int {
  match @rng.below(30) {
    0 | 1 => 0
    2 => 1_000_000_000_000
    3 | 4 => 1
    5..=10 => @rng.below(usual_limit / 500) * 500
    else => @rng.below(usual_limit)
  }
}

// Most days are at an end of the month, or just miss it.
fn History.some_day(edit self, month: Int) -> Day {
  last = days_in(month)
  (month, [1, 1, 2, 15, 1 + @rng.below(last), last - 1, last, last][@rng.below(8)])
}

// It may have begun or expired before the open month, and may not last a whole month.
fn History.some_gift(edit self) -> ModelGift {
  first = @model.open - 4 + @rng.below(7)
  last = first + @rng.below(18)
  (one, other) = (@some_day(first), @some_day(last))
  ModelGift {
    amount: @some_cents(15_000),
    starts: min(one, other),
    expires: max(one, other),
    purpose: purposes[@rng.below(purposes.size)],
  }
}

fn History.some_gift_name(edit self) -> Text { "{@rng.below(6)}" }

// Few gifts are drawn on at any time, so those are picked more often.
fn History.some_gift_to_change(edit self) -> Text {
  drawn = @model.gifts.keys().filter(name => @model.drawn_from(name) > 0)
  if drawn.is_empty() or @rng.below(3) == 0 { return @some_gift_name() }
  drawn[@rng.below(drawn.size)]
}

fn History.some_proposal_name(edit self) -> Text {
  if @rng.below(2) == 0 { "p" } else { "q" }
}

// It sometimes begins too early, in the month before the open one.
fn History.some_change(edit self) -> ModelChange {
  from = @model.open + [-1, 0, 0, 0, 0, 1, 1, 2, 3, 14][@rng.below(10)]
  ModelChange {
    service: @rng.below(service_names.size),
    amount: @some_cents(2_500),
    from,
    through: if @rng.below(3) == 0 { none } else { from + @rng.below(12) },
  }
}

// Most draws are on gifts that may pay, and many are for all that's left, or a cent more.
fn History.some_invoice(edit self, service: Int) -> ModelInvoice {
  var others = copy @model, names = @model.gifts.keys(), draws = List<(Text, Int)>()
  others.invoices.swap_remove(service)
  @rng.shuffle(edit names)
  for name in names {
    if @rng.below(if others.may_draw(name, service) { 2 } else { 20 }) > 0 { continue }
    left = min(others.left_of(name), 100_000)
    amount = [left, left, left + 1, 1, 1 + @rng.below(900), 1 + @rng.below(900)][@rng.below(6)]
    if amount > 0 { draws.push((name, amount)) }
  }

  if @rng.below(30) == 0 { draws.push(("nobody", 1)) }
  cash = [0, 0, 0, -1, 1, @rng.below(1_500), @rng.below(1_500)][@rng.below(7)]
  ModelInvoice { usage: max(draws.sum(((_, amount)) => amount) + cash, 0), draws }
}

fn terms_words(gift: ModelGift) -> Text {
  "{dollars(gift.amount)} {day_name(gift.starts)} {day_name(gift.expires)} {gift.purpose.patterns}"
}

fn change_words(change: ModelChange) -> Text {
  months = "{month_name(change.from)} {change.through.map(last => month_name(last)) else ""}"
  "{service_names[change.service]} {dollars(change.amount)} {months}"
}

// ## The steps of a history

fn History.add_gift(edit self) {
  (name, gift) = (@some_gift_name(), @some_gift())
  refusal: Str? = if @model.gifts.has(name) { "conflict" } else { none }
  if @attempt("gift add", "{name} {terms_words(gift)}", refusal) { @model.gifts[name] = gift }
}

// Changes one of the terms, so that a refusal can only be for that one.
fn History.amend_gift(edit self) {
  (name, other) = (@some_gift_to_change(), @some_gift())
  var gift = @model.gifts.get(name) else other
  match @rng.below(8) {
    0 => gift.amount = other.amount
    1 => gift.amount = max(gift.spent - @rng.below(2), 0)
    2 => gift.starts = min(other.starts, gift.expires)
    3 => gift.expires =
      max(if @rng.below(2) == 0 { other.starts } else { other.expires }, gift.starts)
    4 => gift.starts = min(@some_day(gift.starts.0), gift.expires)
    5 => gift.expires = max(@some_day(gift.expires.0), gift.starts)
    6 => gift.amount = max(gift.spent + @model.drawn_from(name) - @rng.below(2), 0)
    else => gift.purpose = other.purpose
  }

  is_fair =
    gift.spent <= gift.amount and gift.paid_for.all(((service, day)) => gift.allows(service, day))
  var amended = copy @model
  amended.gifts[name] = gift
  refusal: Str? = if not @model.gifts.has(name) {
    "missing"
  } else if not is_fair {
    "closed"
  } else if not amended.allows_invoices() {
    "conflict"
  } else {
    none
  }

  if @attempt("gift amend", "{name} {terms_words(gift)}", refusal) { @model = amended }
}

fn History.remove_gift(edit self) {
  name = @some_gift_to_change()
  refusal: Str? = match @model.gifts.get(name) {
    none => "missing"
    some(gift) if not gift.paid_for.is_empty() => "closed"
    some(_) => if @model.drawn_from(name) > 0 { "conflict" } else { none }
  }

  if @attempt("gift remove", name, refusal) { @model.gifts.swap_remove(name) }
}

fn History.refusal_of(self, change: ModelChange) -> Text? {
  if change.from < @model.open { "closed" } else { none }
}

fn History.set_usage(edit self) {
  change = @some_change()
  if @attempt("service set", change_words(change), @refusal_of(change)) { @model.apply(change) }
}

fn History.remove_service(edit self) {
  service = @rng.below(service_names.size)
  refusal: Str? = if not @model.usage.has(service) {
    "missing"
  } else if (@model.figure_of(service) else 0) > 0 {
    "conflict"
  } else {
    none
  }

  if @attempt("service remove", service_names[service], refusal) {
    @model.usage.swap_remove(service)
    @model.actuals.swap_remove(service)
    @model.invoices.swap_remove(service)
  }
}

// Most renames are to a name that no service has.
fn History.rename_service(edit self) {
  var from = @rng.below(service_names.size), to = @rng.below(service_names.size)
  for _ in 0..3 {
    if not @model.usage.has(from) { from = @rng.below(service_names.size) }
    if @model.usage.has(to) { to = @rng.below(service_names.size) }
  }

  var renamed = copy @model
  renamed.rename(from, to)
  (refusal, reason): (Str?, Str) = if not @model.usage.has(from) {
    ("missing", "missing")
  } else if @model.usage.has(to) {
    ("conflict", "taken")
  } else if @model.is_proposed(to) {
    ("conflict", "reserved")
  } else if not renamed.allows_invoices() {
    ("conflict", "uncovered")
  } else {
    (none, "ok")
  }

  @outcomes.add("service rename: {reason}")
  if not @attempt("service rename", "{service_names[from]} {service_names[to]}", refusal) { return }

  if @model.actuals.has(from) { @outcomes.add("service rename: actual") }
  if @model.invoices.get(from) is some(invoice) and not invoice.draws.is_empty() {
    @outcomes.add("service rename: drawn")
  }

  if @model.is_proposed(from) { @outcomes.add("service rename: proposed") }
  @model = renamed
}

fn History.enter_actual(edit self, service: Int) {
  amount = @some_cents(1_500)
  words = "{month_name(@model.open)} {service_names[service]} {dollars(amount)}"
  refusal: Str? = if @model.usage.has(service) { none } else { "missing" }
  if not @attempt("actual", words, refusal) { return }

  @model.actuals[service] = amount
  if @model.invoices.swap_remove(service) is not none { @outcomes.add("actual: replacing") }
}

fn History.enter_invoice(edit self, service: Int) {
  invoice = @some_invoice(service)
  var entered = copy @model
  entered.invoices[service] = invoice
  entered.actuals.swap_remove(service)
  is_known = @model.usage.has(service) and invoice.draws.all(((name, _)) => @model.gifts.has(name))
  refusal: Str? = if not is_known {
    "missing"
  } else if not entered.allows_invoices() {
    "conflict"
  } else {
    none
  }

  draws = invoice.draws.map(((name, amount)) => "{name} {dollars(amount)}").join(" ")
  words = "{month_name(@model.open)} {service_names[service]} {dollars(invoice.usage)} {draws}"
  if not @attempt("invoice", words, refusal) { return }

  if invoice.draws.size > 1 { @outcomes.add("invoice: several") }
  if @model.invoices.has(service) { @outcomes.add("invoice: replacing") }
  @model = entered
}

fn History.propose(edit self) {
  (name, change) = (@some_proposal_name(), @some_change())
  if @attempt("propose", "{name} {change_words(change)}", @refusal_of(change)) {
    @model.proposals.get_or_insert(name, []).push(change)
    check_review(@model, name, @reply)
  }
}

fn History.decide(edit self, verb: Str) {
  name = @some_proposal_name()
  refusal: Str? = if @model.proposals.has(name) { none } else { "missing" }
  review = @send("review {name}")
  if not @attempt(verb, name, refusal) { return }

  expect @reply == if verb == "accept" { review } else { "" }
  changes = @model.proposals[name]
  if changes.size > 1 { @outcomes.add("{verb}: several") }
  if changes.any(change => change.from < @model.open) { @outcomes.add("{verb}: overtaken") }
  if verb == "accept" { @model = @model.with_proposal(name) }
  @model.proposals.swap_remove(name)
}

fn History.close(edit self) {
  month = @model.open
  for service in @model.usage.keys() {
    if @model.figure_of(service) is none and @rng.below(8) > 0 { @enter_actual(service) }
  }

  is_ready = @model.usage.all(
    (service, amounts) => amounts[month] == 0 or @model.figure_of(service) is not none
  )
  refusal: Str? = if is_ready { none } else { "conflict" }
  planned = @send("month {month_name(month)}")
  if not @attempt("close", month_name(month), refusal) { return }

  expect @reply.lines()[1..] == planned.lines()[1..]
  var best = @model.best_plan(month_count - 1)
  waste = @model.waste_by_gift(month_count - 1)
  before = copy @model
  expect settle(edit @model, month, @reply) == best.cash_by_service[month]
  check_first_gifts(before, @model, month_count - 1)
  @model.closed[month] = @reply
  @model.actuals.clear()
  @model.invoices.clear()
  @model.open += 1

  // Freezing the month hasn't cost any of the later ones anything, or left a gift to waste more.
  best.cash.swap_remove(month)
  best.cash_by_service.swap_remove(month)
  expect @model.best_plan(month_count - 1) == best
  expect @model.waste_by_gift(month_count - 1) == waste
}

fn History.step(edit self) {
  match @rng.below(33) {
    0..=3 => @add_gift()
    4..=6 => @amend_gift()
    7 => @remove_gift()
    8..=10 => @set_usage()
    11 => @remove_service()
    12 => @enter_actual(@rng.below(service_names.size))
    13..=16 if @model.closed.size < 12 => @close()
    17 | 18 => @decide("accept")
    19 => @decide("discard")
    24..=29 => @enter_invoice(@rng.below(service_names.size))
    30..=32 => @rename_service()
    else => @propose()
  }
}

fn run_history(seed: Int) -> Set<Text> {
  var history = History(seed)
  for _ in 0..55 {
    history.step()
    history.check()
  }

  history.outcomes
}

test "whatever the history, credit keeps to its terms, cash is least, and closed months stay" {
  set_time_limit(480s)
  var outcomes = Set<Text>()
  for seed in 0..100 { outcomes.add_all(run_history(seed)) }

  // Each command has been accepted, and refused for each of its reasons.
  for (verb, endings) in [
    ("gift add", "ok conflict"),
    ("gift amend", "ok missing closed conflict"),
    ("gift remove", "ok missing closed conflict"),
    ("service set", "ok closed"),
    ("service remove", "ok missing conflict"),
    ("service rename", "ok missing taken reserved actual proposed"),
    ("actual", "ok missing replacing"),
    ("invoice", "ok missing conflict several replacing"),
    ("reconcile", "ok missing"),
    ("close", "ok conflict"),
    ("propose", "ok closed"),
    ("proposals", "partly never"),  // Some changes had lost some of their months, and some all.
    // Some had several changes, and some were still open when their first month closed.
    ("accept", "ok missing several overtaken"),
    ("discard", "ok missing several overtaken"),
  ] {
    for ending in endings.words() { expect outcomes.has("{verb}: {ending}") }
  }
}

// `stet test --for` keeps trying new ones.
test "the same holds for a history from any seed" (seed: u32) { _ = run_history(seed) }

// Those histories seldom have enough gifts and usage at once for the choice of payers to matter.
fn crowded_books(seed: Int, service_count: Int) -> History {
  var history = History(seed)
  while history.model.gifts.size < 6 { history.add_gift() }
  while history.model.usage.size < service_count { history.set_usage() }
  history
}

test "in crowded books, no gift lapses while one that expires later is spent in its place" {
  set_time_limit(120s)
  for seed in 0..300 {
    var history = crowded_books(seed, service_names.size)
    history.check()
    for _ in 0..3 { history.close() }
  }
}

// Nearly every gift is used up within three months, so the months compete for each of them.
test "in tight books, the open month passes over no gift that it could have had for nothing" {
  set_time_limit(120s)
  for seed in 0..600 {
    var history = History(seed)
    open = history.model.open
    for n in 0..6 {
      starts = history.some_day(open + [-1, -1, 0, 1][history.rng.below(4)])
      gift = ModelGift {
        ..history.some_gift(),
        amount: 1 + history.rng.below(3_000),
        starts,
        expires: max(starts, history.some_day(open + 1 + history.rng.below(2))),
      }

      enter(edit history.state, ["gift add {n} {terms_words(gift)}"])
      history.model.gifts["{n}"] = gift
    }

    for service in 0..service_names.size {
      change = ModelChange { service, amount: history.rng.below(2_000), from: open, through: none }
      enter(edit history.state, ["service set {change_words(change)}"])
      history.model.apply(change)
    }

    history.check()
    history.close()
  }
}

test "in crowded books, the same holds of what the invoices leave" {
  set_time_limit(120s)
  for seed in 0..150 {
    var history = crowded_books(seed, service_names.size)
    for _ in 0..3 {
      for _ in 0..4 {
        history.enter_invoice(history.rng.below(service_names.size))
        history.amend_gift()
      }

      history.check()
      history.close()
    }
  }
}

test "in crowded books, the same holds when invoiced and proposed services are renamed" {
  set_time_limit(120s)
  var outcomes = Set<Text>()
  for seed in 0..50 {
    var history = crowded_books(seed, 2)
    history.propose()
    for _ in 0..3 {
      for service in history.model.usage.keys() { history.enter_invoice(service) }
      for _ in 0..2 {
        history.rename_service()
        history.amend_gift()
      }

      history.check()
      history.close()
    }

    outcomes.add_all(history.outcomes)
  }

  for ending in ["drawn", "uncovered", "proposed"] {
    expect outcomes.has("service rename: {ending}")
  }
}
