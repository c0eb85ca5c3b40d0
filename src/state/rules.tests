// These tests break the stored rules on purpose. state.tests has the books that they start from.
import ../console { broken_rule, send }
import ../days { Days }
import ../samples { sample_gift }

fn rules_allow(make_edit: fn(edit State)) -> Bool {
  before = after_january(100)
  var after = copy before
  make_edit(edit after)
  broken_rule(before, after) is none
}

// Closes February with one payment for the web site, and adds `recorded` to what the gift has
// spent.
fn close_by_hand(edit state: State, gift: Name, paid: Cents, recorded: Cents, run: Days? = none) {
  line = statements.Line {
    service: ServiceId { project: "web", name: "site" },
    usage: paid,
    credits: [statements.Credit { gift, amount: paid, days: run }],
  }

  state.closed.insert(months.after(first_of_2027), Statement { lines: [line] })
  _ = state.gifts.update(gift, row => { row.spent += recorded })
}

test "a closed month can't be edited, removed or reopened" {
  expect not rules_allow(state => state.closed.put(first_of_2027, Statement {}))
  expect not rules_allow(state => state.closed.remove(first_of_2027))
  expect not rules_allow(state => { state.first_month = months.after(first_of_2027, -1) })
}

test "what a gift has spent can't differ from the closed months" {
  expect rules_allow(state => close_by_hand(edit state, "cloud", 5, 5))
  expect not rules_allow(state => close_by_hand(edit state, "cloud", 5, 4))
  expect not rules_allow(state => close_by_hand(edit state, "cloud", 5, 0))
  expect not rules_allow(state => close_by_hand(edit state, "nobody", 5, 5))
  expect not rules_allow(state => state.gifts.remove("cloud"))
}

// Gives cloud these terms, and leaves what it has spent as it is.
fn amend_by_hand(edit state: State, starts: Str, expires: Str, purpose: Str) {
  terms = sample_gift(30_000, starts, expires, purpose)
  state.gifts.put("cloud", Gift { ..terms, spent: Cents(state.spent_by("cloud")) })
}

test "a gift's terms can't be edited to rule out what it has paid" {
  expect rules_allow(state => amend_by_hand(edit state, "2027-01-01", "2027-01-31", "web/site"))
  for (starts, expires, purpose) in [
    ("2027-01-02", "2027-06-30", "*/*"),
    ("2027-01-01", "2027-01-30", "*/*"),
    ("2027-01-01", "2027-06-30", "clinic/site web/db"),
  ] {
    expect not rules_allow(state => amend_by_hand(edit state, starts, expires, purpose))
  }
}

test "a month can't be closed with a payment outside its gift's terms" {
  expect not rules_allow(state => close_by_hand(edit state, "health", 5, 5))
  for (expires, is_allowed) in [("2027-02-28", true), ("2027-02-27", false)] {
    expect is_allowed == rules_allow(state => {
      amend_by_hand(edit state, "2027-01-01", expires, "*/*")
      close_by_hand(edit state, "cloud", 5, 5)
    })
  }
}

test "a payment for part of a month is held to its days, and one from old books to all of them" {
  cases: List<(Days?, Text, Bool)> = [
    (Days { first: 1, last: 14 }, "2027-02-14", true),
    (Days { first: 1, last: 14 }, "2027-02-13", false),
    (none, "2027-02-28", true),
    (none, "2027-02-27", false),
  ]
  for (run, expires, is_allowed) in cases {
    expect is_allowed == rules_allow(state => {
      amend_by_hand(edit state, "2027-01-01", expires, "*/*")
      close_by_hand(edit state, "cloud", 5, 5, run)
    })

    var before = after_january(100)
    close_by_hand(edit before, "cloud", 5, 5, run)
    var after = copy before
    amend_by_hand(edit after, "2027-01-01", expires, "*/*")
    expect is_allowed == (broken_rule(before, after) is none)
    expect send(edit before, "gift amend cloud 300 2027-01-01 {expires} */*")
      == if is_allowed { "" } else { "error closed: cloud has paid for web/site in 2027-02" }
  }
}
