// A slow model of the books, written from the spec's words. It calls none of the program's code.
// Amounts are in cents, and months count from January 2026, which is 0.

// No history gets this far. A service's last amount stands for all later months.
pub const month_count = 60

pub const service_names: List<Text> = ["clinic/db", "clinic/site", "web/db", "web/site"]

pub data Purpose { patterns: Text, services: List<Int> }

pub const purposes: List<Purpose> = [
  Purpose { patterns: "*/*", services: [0, 1, 2, 3] },
  Purpose { patterns: "clinic/*", services: [0, 1] },
  Purpose { patterns: "web/*", services: [2, 3] },
  Purpose { patterns: "*/db", services: [0, 2] },
  Purpose { patterns: "clinic/site web/db", services: [1, 2] },
  Purpose { patterns: "clinic/* */site", services: [0, 1, 3] },
  Purpose { patterns: "web/site", services: [3] },
  Purpose { patterns: "db/* */web", services: [] },
]

pub fn month_name(month: Int) -> Text { "{2026 + month / 12}-{(month % 12 + 1).zero_pad(2)}" }

pub fn days_in(month: Int) -> Int {
  if month == 25 { return 29 }  // February 2028.
  [31, 28, 31, 30, 31, 30, 31, 31, 30, 31, 30, 31][month % 12]
}

pub fn dollars(cents: Int) -> Text {
  "{if cents < 0 { "-" } else { "" }}{cents.abs() / 100}.{(cents.abs() % 100).zero_pad(2)}"
}

// A month, and a day of it.
pub type Day = (Int, Int)

pub fn day_name(day: Day) -> Text { "{month_name(day.0)}-{day.1.zero_pad(2)}" }

pub data ModelGift {
  amount: Int,
  starts: Day,
  expires: Day,
  purpose: Purpose,
  spent: Int = 0,
  // Each service that it has paid for, with each day that it had in that month.
  paid_for: List<(Int, Day)> = [],
}

pub fn ModelGift.is_good_on(self, day: Day) -> Bool { @starts <= day <= @expires }

pub fn ModelGift.allows(self, service: Int, day: Day) -> Bool {
  @is_good_on(day) and @purpose.services.has(service)
}

// Days 1 through K use K / D of the month's usage, rounded down.
pub fn usage_by_day(usage: Int, month: Int) -> List<Int> {
  count = days_in(month)
  List.filled_by(count, before => usage * (before + 1) / count - usage * before / count)
}

pub data ModelChange { service: Int, amount: Int, from: Int, through: Int? }

pub data ModelInvoice { usage: Int, draws: List<(Text, Int)> }

pub fn ModelInvoice.cash(self) -> Int { @usage - @draws.sum(((_, amount)) => amount) }

pub data Model {
  open: Int,
  gifts: Map<Text, ModelGift> = Map(),
  usage: Map<Int, List<Int>> = Map(),  // By service, and then by month.
  proposals: Map<Text, List<ModelChange>> = Map(),
  actuals: Map<Int, Int> = Map(),            // By service, for the open month.
  invoices: Map<Int, ModelInvoice> = Map(),  // Likewise.
  closed: Map<Int, Text> = Map(),            // Each closed month, as it was first printed.
}

pub fn Model.apply(edit self, change: ModelChange) {
  edit amounts = @usage.get_or_insert(change.service, List.filled(month_count, 0))
  for month in change.from..=(change.through else month_count - 1) {
    amounts[month] = change.amount
  }
}

// The books as they'd be if this proposal were accepted.
pub fn Model.with_proposal(self, name: Str) -> Model {
  var changed = copy self
  for change in @proposals[name] { changed.apply(change) }
  changed
}

// The months in which the change would make a difference to a plan, if it were for another amount.
pub fn Model.months_counted(self, change: ModelChange) -> List<Int> {
  var low = copy self, high = copy self
  low.apply(ModelChange { ..change, amount: 1 })
  high.apply(ModelChange { ..change, amount: 2 })
  List
    .filled_by(month_count, month => Int(month))
    .filter(month => month >= @open and low.usage_in(month) != high.usage_in(month))
}

pub fn Model.is_proposed(self, service: Int) -> Bool {
  @proposals.any((_, changes) => changes.any(change => change.service == service))
}

// Gifts, and what they've paid for, stay as they are.
pub fn Model.rename(edit self, from: Int, to: Int) {
  if @usage.swap_remove(from) is some(amounts) { @usage[to] = amounts }
  if @actuals.swap_remove(from) is some(amount) { @actuals[to] = amount }
  if @invoices.swap_remove(from) is some(invoice) { @invoices[to] = invoice }
  for _, edit changes in @proposals {
    for edit change in changes {
      if change.service == from { change.service = to }
    }
  }
}

pub fn Model.usage_in(self, month: Int) -> List<Int> {
  List.filled_by(service_names.size, service => {
    entered = if month == @open { @figure_of(service) } else { none }
    entered else @usage.get(service).map(each => each[month]) else 0
  })
}

pub fn Model.invoice_for(self, service: Int, month: Int) -> ModelInvoice? {
  if month == @open { @invoices.get(service) } else { none }
}

pub fn Model.figure_of(self, service: Int) -> Int? {
  @invoices.get(service)?.usage else @actuals.get(service)
}

pub fn Model.drawn_from(self, name: Str) -> Int {
  draws = @invoices.values().flat_map(invoice => invoice.draws)
  draws.sum(((gift, amount)) => if gift == name { amount } else { 0 })
}

// What a gift has left after the closed months and the invoices.
pub fn Model.left_of(self, name: Str) -> Int {
  @gifts[name].amount - @gifts[name].spent - @drawn_from(name)
}

pub fn Model.may_draw(self, name: Str, service: Int) -> Bool {
  gift = @gifts.get(name) else return false
  gift.purpose.services.has(service) and gift.starts.0 <= @open <= gift.expires.0
}

// Whether each invoice would be accepted, if it were entered again now.
pub fn Model.allows_invoices(self) -> Bool {
  @invoices.all((service, invoice) => {
    invoice.cash() >= 0
      and invoice.draws.all(((name, _)) => @may_draw(name, service) and @left_of(name) >= 0)
  })
}

// The same usage, with no payer fixed.
pub fn Model.without_invoices(self) -> Model {
  var ours = Model { ..self, invoices: Map() }
  for service, invoice in @invoices { ours.usage[service][@open] = invoice.usage }
  ours
}

// What the best plan comes to, up to some last month.
pub data BestPlan { cash: Map<Int, Int>, cash_by_service: Map<Int, List<Int>>, wasted: Int }

// A set of gifts is a number, with a bit for each.
fn set_of(gifts: [ModelGift], is_in: fn(ModelGift) -> Bool) -> Int {
  var set = 0
  for at, gift in gifts {
    if is_in(gift) { set += 1 << at }
  }

  set
}

// Whatever only some set of gifts may pay, beyond what that set has left, has to be cash. By Hall's
// theorem, the largest such shortfall up to a month is the least that can be owed by then. Within a
// month, the same goes for the services in order of name. An invoice owes just what it says.
pub fn Model.best_plan(self, last: Int) -> BestPlan {
  (gifts, left) = (@gifts.values(), @gifts.keys().map(name => @left_of(name)))
  var shortfalls = List.filled(1 << gifts.size, 0)
  for set, edit shortfall in shortfalls {
    for at, amount in left {
      if (set >> at) & 1 == 1 { shortfall -= amount }
    }
  }

  var cash = Map<Int, Int>(), cash_by_service = Map<Int, List<Int>>(), used = 0, owed = 0
  for month in @open..=last {
    good = List.filled_by(
      days_in(month),
      before => set_of(gifts, gift => gift.is_good_on((month, before + 1))),
    )
    var bills = List<Int>()
    for service, usage in @usage_in(month) {
      if @invoice_for(service, month) is some(invoice) {
        bills.push(invoice.cash())
        continue
      }

      used += usage
      meant = set_of(gifts, gift => gift.purpose.services.has(service))
      var by_payers = Map<Int, Int>()
      if usage > 0 {
        for day, amount in usage_by_day(usage, month) {
          by_payers.get_or_insert(good[day] & meant, 0) += amount
        }
      }

      for payers, amount in by_payers {
        for set, edit shortfall in shortfalls {
          if set & payers == payers { shortfall += amount }
        }
      }

      worst = shortfalls.max() else panic("there's always the empty set")
      bills.push(worst - owed)
      owed = worst
    }

    cash[month] = bills.sum()
    cash_by_service[month] = bills
  }

  BestPlan { cash, cash_by_service, wasted: left.sum() - (used - owed) }
}

fn Model.gifts_in_order(self) -> List<Text> {
  @gifts.keys().sorted_by(name => (@gifts[name].expires, name[..]))
}

// What each gift has to waste, if none is ever spent in place of one that expires sooner. The gifts
// that expire first then waste no more than they would if there were no others.
pub fn Model.waste_by_gift(self, last: Int) -> Map<Text, Int> {
  var sooner = Model { ..self, gifts: Map() }, waste = Map<Text, Int>()
  for name in @gifts_in_order() {
    sooner.gifts[name] = @gifts[name]
    waste[name] = sooner.best_plan(last).wasted - waste.values().sum()
  }

  waste
}

// `taken` is what the open month takes from each gift, invoices aside. Returns a gift from which it
// could take a cent more, with no less from the gifts before it, and the same cash and waste.
pub fn Model.gift_passed_over(self, taken: Map<Text, Int>, last: Int) -> Text? {
  (best, waste) = (@best_plan(last), @waste_by_gift(last))
  var least = Map<Text, Int>()
  for name in @gifts_in_order() {
    if least.values().sum() == taken.values().sum() { break }
    least[name] = taken[name] + 1
    if @can_take(least, best, waste) { return name }
    least[name] = taken[name]
  }

  none
}

// Whether some plan with this cash and waste has the open month take at least so much from each of
// these gifts.
fn Model.can_take(self, least: Map<Text, Int>, best: BestPlan, waste: Map<Text, Int>) -> Bool {
  var pipes = Pipes {}, total = 0
  for name in @gifts.keys() {
    (spent, reserved) = (@left_of(name) - waste[name], least.get(name) else 0)
    if reserved > spent { return false }
    pipes.add("source", "{name} now", reserved)
    pipes.add("source", "{name} later", spent - reserved)
    pipes.add("{name} later", "{name} now", spent)
    total += spent
  }

  for month, cash in best.cash_by_service {
    for service, usage in @usage_in(month) {
      if @invoice_for(service, month) is not none or usage == cash[service] { continue }

      bill = "{service} in {month}"
      pipes.add(bill, "sink", usage - cash[service])
      for payers, amount in @usage_by_payers(service, month) {
        pipes.add("{bill} from {payers}", bill, amount)
        for at, name in @gifts.keys() {
          if (payers >> at) & 1 == 0 { continue }
          pool = if month == @open { "now" } else { "later" }
          pipes.add("{name} {pool}", "{bill} from {payers}", amount)
        }
      }
    }
  }

  pipes.max_flow() == total
}

// A service's usage in a month, by the set of gifts that may pay for each day.
fn Model.usage_by_payers(self, service: Int, month: Int) -> Map<Int, Int> {
  gifts = @gifts.values()
  var usage = Map<Int, Int>()
  for before, amount in usage_by_day(@usage_in(month)[service], month) {
    usage.get_or_insert(
      set_of(gifts, gift => gift.allows(service, (month, before + 1))),
      0,
    ) += amount
  }

  usage
}

// How much more can flow from each named node to each other. graph.Network's amounts are too small.
type Pipes { room: Map<Text, Map<Text, Int>> = Map() }

fn Pipes.add(edit self, from: Str, to: Str, amount: Int) {
  @room.get_or_insert(from, Map()).get_or_insert(to, 0) += amount
  @room.get_or_insert(to, Map()).get_or_insert(from, 0) += 0
}

fn Pipes.max_flow(edit self) -> Int {
  var total = 0
  while @find_path() is some(path) {
    amount = path.map(((from, to)) => @room[from][to]).min() else panic("a path has a step")
    for (from, to) in path {
      @add(from, to, -amount)
      @add(to, from, amount)
    }

    total += amount
  }

  total
}

fn Pipes.find_path(self) -> List<(Text, Text)>? {
  var previous = Map<Text, Text>(), visited = 0
  previous["source"] = "source"
  while not previous.has("sink") {
    if visited == previous.size { return none }
    from = copy previous.key_at(visited)
    for to, room in @room[from] {
      if room > 0 and not previous.has(to) { previous[to] = from }
    }

    visited += 1
  }

  var path = List<(Text, Text)>(), to = "sink"
  while to != "source" {
    path.push((previous[to], to))
    to = previous[to]
  }

  path
}

pub fn BestPlan.total_cash(self) -> Int { @cash.values().sum() }

pub fn BestPlan.first_bill(self) -> Text {
  month = @cash.keys().first_where(each => @cash[each] > 0) else return "none"
  "{dollars(@cash[month])} in {month_name(month)}"
}

// Whether a plan that stops here covers a year, every gift and every change in usage.
pub fn Model.is_settled_by(self, last: Int) -> Bool {
  last >= @open + 11
    and @gifts.all((_, gift) => gift.expires.0 < last)
    and @usage.all((_, amounts) => amounts[last..].all(amount => amount == amounts[last]))
}
