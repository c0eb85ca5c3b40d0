import ./console { books_with, enter, send, shows }
import ./state { State }

// ## Entering one

fn shared_gifts() -> State {
  books_with([
    "gift add g 150 2027-01-01 2027-12-31 */*",
    "gift add h 100 2027-01-01 2027-12-31 clinic/*",
    "gift add later 100 2027-02-01 2027-12-31 */*",
    "service set clinic/db 100 2027-01",
    "service set web/site 100 2027-01",
    "invoice 2027-01 clinic/db 100 h 20 g 80",
  ])
}

test "a bad invoice is refused, with the reason" {
  var state = shared_gifts()
  for (ending, reason) in [
    ("100 g 70.01", "conflict: g would have 150.00 for invoices that draw 150.01"),
    ("100 h 1", "conflict: h has to cover web/site, whose invoice draws on it"),
    ("100 later 1", "conflict: later needs a day in 2027-01, since an invoice draws on it"),
    ("50 g 50.01", "conflict: the draws add up to more than the usage"),
    ("100 g 10 g 10", "syntax: g is named twice"),
    ("100 g 0", "syntax: leave out g, since it paid nothing"),
    ("100 g", "syntax: say how much g paid"),
    ("", "syntax: write invoice MONTH SERVICE USAGE [GIFT AMOUNT]..."),
    ("100 nobody 1", "missing: there is no gift named nobody"),
    ("1 h 5 nobody 1", "missing: there is no gift named nobody"),
  ] {
    expect send(edit state, "invoice 2027-01 web/site {ending}") == "error {reason}"
  }

  // It replaces itself, so its own draws aren't counted twice.
  for _ in 0..2 { enter(edit state, ["invoice 2027-01 web/site 100 g 70"]) }
}

test "an invoice's month, service and usage are refused just as an actual's are" {
  var state = shared_gifts()
  rest = each(
    "2026-12 web/site 1",
    "2027-02 web/site 1",
    "2027-13 web/site 1",
    "2027-01 web/shop 1",
    "2027-01 web/* 1",
    "2027-01 web/site -1",
  )
  refusal = send(edit state, "actual {rest}")
  expect refusal.starts_with("error ")
  expect send(edit state, "invoice {rest} {each("", "g 1", "nobody 2")}") == refusal
}

test "an invoice draws on 32 gifts at most" {
  var state = books_with(["service set web/site 100 2027-01"])
  for n in 0..33 {
    enter(edit state, ["gift add {n} 1 2027-01-01 2027-12-31 */*"])
  }

  line = "invoice 2027-01 web/site 100 {List.filled_by(32, n => "{n} 1").join(" ")}"
  expect send(edit state, "{line} 32 1") == "error limit: an invoice has 32 gifts at most"
  enter(edit state, [line])
}

test "an invoice and an actual replace each other, and that frees what was drawn" {
  var state = shared_gifts()
  enter(edit state, ["actual 2027-01 web/site 7", "invoice 2027-01 web/site 8"])
  expect shows(send(edit state, "services"), ["clinic/db 100.00 100.00", "web/site 100.00 8.00"])

  enter(edit state, ["actual 2027-01 clinic/db 9", "invoice 2027-01 web/site 150 g 150"])
  expect shows(send(edit state, "services"), ["clinic/db 100.00 9.00", "web/site 100.00 150.00"])
  enter(edit state, ["gift remove h"])
}

test "an invoice for no usage doesn't keep its service, and goes with it" {
  var state = books_with([
    "service set web/site 100 2027-01",
    "actual 2027-01 web/site 5",
    "invoice 2027-01 web/site 0",
    "service remove web/site",
    "service set web/site 100 2027-01",
  ])
  expect shows(send(edit state, "services"), ["web/site 100.00 -"])
}

test "a drawn gift can't be removed, or amended so that its invoice would be refused" {
  var state = books_with([
    "gift add g 500 2027-01-01 2027-12-31 */*",
    "service set web/site 100 2027-01",
    "invoice 2027-01 web/site 100 g 80",
  ])
  for line in [
    "gift remove g",
    "service remove web/site",
    "gift amend g 79.99 2027-01-01 2027-12-31 */*",
    "gift amend g 500 2027-02-01 2027-12-31 */*",
    "gift amend g 500 2026-01-01 2026-12-31 */*",
    "gift amend g 500 2027-01-01 2027-12-31 clinic/*",
  ] {
    expect send(edit state, line).starts_with("error conflict")
  }

  enter(edit state, [
    "gift amend g 80 2027-01-31 2027-12-31 web/*",
    "gift add extra 1000 2027-01-01 2027-01-31 */*",
  ])
  expect shows(send(edit state, "month 2027-01"), ["web/site 100.00 80.00 20.00 g 80.00"])

  // It's bound to the days that it has at the close, and not to those that it had when it was
  // drawn.
  enter(edit state, ["close 2027-01", "gift amend g 80 2027-01-31 2027-01-31 web/site"])
}

test "where a closed month and an invoice both bind a gift, the closed month comes first" {
  var state = books_with([
    "gift add g 500 2027-01-01 2027-12-31 */*",
    "service set web/site 100 2027-01",
    "actual 2027-01 web/site 100",
    "close 2027-01",
    "invoice 2027-02 web/site 100 g 80",
  ])
  for (rest, code) in [
    ("remove g", "closed"),
    ("amend g 99.99 2027-01-01 2027-12-31 */*", "closed"),
    ("amend g 500 2027-01-01 2027-12-31 clinic/*", "closed"),
    ("amend g 500 2027-03-01 2027-12-31 */*", "closed"),
    ("amend g 179.99 2027-01-01 2027-12-31 */*", "conflict"),
    ("amend g 500 2027-01-01 2027-01-31 */*", "conflict"),
  ] {
    expect send(edit state, "gift {rest}").starts_with("error {code}")
  }

  enter(edit state, ["gift amend g 180 2027-01-01 2027-02-01 web/site"])
}

// ## Planning and closing

fn wrong_gift() -> State {
  books_with([
    "gift add cloud 900 2027-01-01 2027-12-31 */*",
    "gift add health 300 2027-01-01 2027-03-31 clinic/*",
    "service set clinic/db 100 2027-01",
    "invoice 2027-01 clinic/db 100 cloud 100",
  ])
}

test "a draw on the wrong gift counts at once, as planned until the close and then as spent" {
  var state = wrong_gift()
  expect shows(send(edit state, "plan"), [
    "first cash bill 100.00 in 2027-12",
    "cloud 2027-12-31 900.00 0.00 900.00 0.00",
    "health 2027-03-31 300.00 0.00 200.00 100.00",
  ])
  expect send(edit state, "close 2027-01") == """
    2027-01 is closed
    service     usage  credit  cash  gifts
    clinic/db  100.00  100.00  0.00  cloud 100.00
    total      100.00  100.00  0.00
    invoiced: clinic/db
    """
  expect shows(send(edit state, "plan"), ["cloud 2027-12-31 900.00 100.00 800.00 0.00"])
  expect not send(edit state, "month 2027-02").contains("invoiced")
}

fn no_credit_applied() -> State {
  books_with([
    "gift add cloud 500 2027-01-01 2027-01-31 */*",
    "service set web/site 100 2027-01 2027-01",
    "invoice 2027-01 web/site 120",
  ])
}

test "an invoice with no draws is all cash, until an actual replaces it" {
  var state = no_credit_applied()
  expect shows(send(edit state, "month 2027-01"), ["web/site 120.00 0.00 120.00"])

  enter(edit state, ["actual 2027-01 web/site 120"])
  january = send(edit state, "month 2027-01")
  expect shows(january, ["web/site 120.00 120.00 0.00 cloud 120.00"])
  expect not january.contains("invoiced")
  expect shows(send(edit state, "close 2027-01"), ["web/site 120.00 120.00 0.00 cloud 120.00"])
}

fn part_month() -> State {
  books_with([
    "begin 2027-03",
    "gift add y1 5000 2027-01-01 2027-03-14 */*",
    "service set web/site 400 2027-03 2027-03",
    "invoice 2027-03 web/site 310 y1 250",
  ])
}

test "a draw may pass the even spread, and then binds its gift like any payment" {
  var state = part_month()
  march = send(edit state, "close 2027-03")
  expect shows(march, ["web/site 310.00 250.00 60.00 y1 250.00"])
  expect send(edit state, "gift amend y1 5000 2027-01-01 2027-03-13 */*")
    == "error closed: y1 has paid for web/site in 2027-03"
  enter(edit state, ["gift add y2 5000 2027-03-15 2028-03-14 */*"])
  expect send(edit state, "month 2027-03") == march
}

test "a service with no invoice gets what the invoices leave, even if its name comes first" {
  var state = books_with([
    "gift add g 150 2027-01-01 2027-12-31 */*",
    "service set clinic/db 100 2027-01 2027-01",
    "service set web/site 100 2027-01 2027-01",
    "actual 2027-01 clinic/db 110",
    "invoice 2027-01 web/site 100 g 100",
  ])
  for line in ["month 2027-01", "close 2027-01"] {
    january = send(edit state, line)
    expect shows(january, [
      "clinic/db 110.00 50.00 60.00 g 50.00",
      "web/site 100.00 100.00 0.00 g 100.00",
    ])
    expect january.lines().last() == "invoiced: web/site"
  }
}

test "lines are in order of name, gifts in the order given, and no usage has no line" {
  var state = shared_gifts()
  enter(edit state, [
    "service set app/old 5 2027-01",
    "service set mail/box 5 2027-01",
    "invoice 2027-01 web/site 100 g 60",
    "invoice 2027-01 app/old 0",
  ])
  expect send(edit state, "month 2027-01") == """
    2027-01 is planned
    service     usage  credit   cash  gifts
    clinic/db  100.00  100.00   0.00  h 20.00, g 80.00
    mail/box     5.00    5.00   0.00  g 5.00
    web/site   100.00   60.00  40.00  g 60.00
    total      205.00  165.00  40.00
    invoiced: clinic/db, web/site
    """
  expect send(edit state, "close 2027-01") == "error conflict: enter the actual usage of mail/box"
}

test "a proposal or an estimate is accepted, but doesn't change the invoiced month" {
  var state = books_with([
    "gift add g 300 2027-01-01 2027-12-31 */*",
    "service set web/site 100 2027-01 2027-02",
    "invoice 2027-01 web/site 90 g 90",
  ])
  expect shows(send(edit state, "propose big web/site 250 2027-01 2027-02"), [
    "it begins to cost real money in 2027-02",
    "first cash bill none 40.00 in 2027-02",
    "credit wasted 110.00 0.00 -110.00",
  ])
  january = send(edit state, "month 2027-01 big")
  expect shows(january, ["web/site 90.00 90.00 0.00 g 90.00"])
  for line in ["accept big", "service set web/site 0 2027-01"] {
    enter(edit state, [line])
    expect send(edit state, "month 2027-01") == january
  }
}

// ## Reconciling

test "reconcile shows what the provider's choice of gift costs, and changes nothing" {
  var state = wrong_gift()
  plan = send(edit state, "plan")
  expect send(edit state, "reconcile").lines() == [
    "                                   ours           invoiced   change",
    "first cash bill       100.00 in 2028-01  100.00 in 2027-12",
    "cash through 2028-01             100.00             200.00  +100.00",
    "credit wasted                      0.00             100.00  +100.00",
  ]
  expect send(edit state, "plan") == plan
}

test "reconcile goes by the invoice's usage, and needs an invoice in the open month" {
  var state = no_credit_applied()
  expect shows(send(edit state, "reconcile"), [
    "first cash bill none 120.00 in 2027-01",
    "credit wasted 380.00 500.00 +120.00",
  ])
  enter(edit state, [each("actual 2027-01 web/site 120", "close 2027-01")])
  expect send(edit state, "reconcile").starts_with("error missing: there is no invoice in 2027-0")
}

test "an invoice can leave less cash than the even spread would" {
  var state = part_month()
  expect shows(send(edit state, "reconcile"), ["cash through 2028-02 170.00 60.00 -110.00"])
}

test "reconcile covers the months that a plan does, even for an invoice of no usage" {
  var state = books_with(["service set web/site 0 2030-01", "invoice 2027-01 web/site 0"])
  expect shows(send(edit state, "plan"), ["cash through 2030-01 0.00"])
  expect shows(send(edit state, "reconcile"), ["cash through 2030-01 0.00 0.00 0.00"])
}
