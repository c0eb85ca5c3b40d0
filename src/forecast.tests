// Random histories, typed at the console. What it prints is checked against a model that's written
// from the spec's words and calls none of the program's code. Amounts are whole dollars, and months
// are 1 to 12 of 2027.
import random
import ./console { books_with, enter, send, shows }
import ./state { State }

const service_names: List<Text> = ["clinic/db", "clinic/site", "web/db", "web/site"]
const last_days = [0, 31, 28, 31, 30, 31, 30, 31, 31, 30]

// Each purpose, and the services that it covers.
const purposes: List<(Text, List<Int>)> = [
  ("*/*", [0, 1, 2, 3]),
  ("clinic/*", [0, 1]),
  ("web/*", [2, 3]),
  ("*/db", [0, 2]),
  ("clinic/site web/db", [1, 2]),
  ("web/site", [3]),
]

data ModelGift { amount: Int, first: Int, last: Int, covers: List<Int>, spent: Int = 0 }

type Model {
  gifts: List<ModelGift> = [],  // A gift's name is its position.
  usage: List<List<Int>> = List.filled(13, List.filled(4, 0)),  // By month, and then by service.
  closed: List<Text> = [],  // Each closed month, as it was first printed.
}

fn ModelGift.allows(self, service: Int, month: Int) -> Bool {
  @first <= month <= @last and @covers.has(service)
}

fn Model.open(self) -> Int { @closed.size + 1 }

// Whatever only some set of gifts may pay, beyond what that set has left, has to be cash. By Hall's
// theorem, the largest such shortfall is the least that can be owed.
fn Model.least_cash_through(self, last: Int) -> Int {
  var worst = 0
  for set in 0..(1 << @gifts.size) {
    var shortfall = 0, outside = List<ModelGift>()
    for at, gift in @gifts {
      if (set >> at) & 1 == 1 { shortfall -= gift.amount - gift.spent } else { outside.push(gift) }
    }

    for month in @open()..=last {
      for service, amount in @usage[month] {
        if not outside.any(gift => gift.allows(service, month)) { shortfall += amount }
      }
    }

    worst = max(worst, shortfall)
  }

  worst
}

fn month_name(month: Int) -> Text { "2027-{month.zero_pad(2)}" }

fn number(word: Str) -> Int {
  word.trim_suffix(",").trim_suffix(".00").to_int() else panic("not a number")
}

// Spends the gifts as a printed statement says, checking each payment, and returns its cash.
fn Model.settle(edit self, month: Int, statement: Str) -> Int {
  var cash = 0, billed = List.filled(4, 0)
  for line in statement.lines() {
    words = line.words().list()
    service = service_names.find_where(name => name == words[0]) else continue
    billed[service] += number(words[1])
    var owed = number(words[1])
    for pair in words[4..].chunks(2) {
      edit gift = @gifts[number(pair[0])]
      gift.spent += number(pair[1])
      owed -= number(pair[1])
      expect gift.allows(service, month) and gift.spent <= gift.amount
    }

    expect owed >= 0 and owed == number(words[3])
    cash += owed
  }

  expect billed == @usage[month]
  cash
}

fn Model.check(self, edit state: State) {
  for at, statement in @closed {
    expect send(edit state, "month {month_name(at + 1)}") == statement
  }

  var future = copy self, cash = 0, first_bill: Text = "none"
  for month in @open()..=12 {
    bill = future.settle(month, send(edit state, "month {month_name(month)}"))
    if cash == 0 and bill > 0 { first_bill = "{bill}.00 in {month_name(month)}" }
    cash += bill
    expect cash == @least_cash_through(month)
  }

  wasted = future.gifts.sum(gift => gift.amount - gift.spent)
  expect shows(send(edit state, "plan"), [
    "first cash bill {first_bill}",
    "credit wasted {wasted}.00",
  ])
}

fn Model.add_gift(edit self, edit state: State, edit rng: random.Rng) {
  (amount, first) = (rng.below(120), 1 + rng.below(4))
  last = first + rng.below(6)
  (purpose, covers) = purposes[rng.below(purposes.size)]
  dates = "{month_name(first)}-01 {month_name(last)}-{last_days[last]}"
  enter(edit state, ["gift add {@gifts.size} {amount} {dates} {purpose}"])
  @gifts.push(ModelGift { amount, first, last, covers })
}

fn Model.monthly_cash(self, month: Int) -> Int {
  @least_cash_through(month) - @least_cash_through(month - 1)
}

fn Model.propose(edit self, edit state: State, edit rng: random.Rng) {
  (service, amount, first) = (rng.below(4), rng.below(25), @open() + rng.below(3))
  last = first + rng.below(13 - first)
  var proposed = copy self
  for month in first..=last { proposed.usage[month][service] = amount }

  var verdict: Text = "it never raises a cash bill"
  for month in reverse @open()..13 {
    if proposed.monthly_cash(month) > @monthly_cash(month) {
      verdict = "it begins to cost real money in {month_name(month)}"
    }
  }

  line = "propose p {service_names[service]} {amount} {month_name(first)} {month_name(last)}"
  expect shows(send(edit state, line), [verdict])
  is_accepted = rng.below(4) > 0
  enter(edit state, [if is_accepted { "accept p" } else { "discard p" }])
  if is_accepted { @usage = proposed.usage }
}

fn Model.close(edit self, edit state: State, edit rng: random.Rng) {
  month = @open()
  for service, name in service_names {
    @usage[month][service] = rng.below(15)
    enter(edit state, ["actual {month_name(month)} {name} {@usage[month][service]}"])
  }

  least = @least_cash_through(12)
  statement = send(edit state, "close {month_name(month)}")
  cash = @settle(month, statement)
  @closed.push(statement)

  // Freezing the month hasn't cost the later ones anything.
  expect cash + @least_cash_through(12) == least
}

test "whatever the history, credit keeps to its terms, cash is least, and closed months stay" {
  for seed in 0..100 {
    var rng = random.new(seed), model = Model {}, state = books_with([])
    for name in service_names { enter(edit state, ["service set {name} 0 2027-01"]) }

    for _ in 0..20 {
      match rng.below(6) {
        0 | 1 if model.gifts.size < 6 => model.add_gift(edit state, edit rng)
        2 if model.open() < 6 => model.close(edit state, edit rng)
        else => model.propose(edit state, edit rng)
      }

      model.check(edit state)
    }
  }
}
