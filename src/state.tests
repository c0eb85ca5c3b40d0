import ./console { books_with, enter, send, shows }
import ./samples { sample_gift }

const first_of_2027 = YearMonth { year: 2027, month: 1 }

fn charity() -> State {
  books_with([
    "gift add cloud 300 2027-01-01 2027-06-30 */*",
    "gift add health 100 2027-01-01 2027-12-31 clinic/*",
    "service set clinic/db 50 2027-01 2027-01",
    "service set web/site 100 2027-01",
  ])
}

fn after_january(site_usage: Int) -> State {
  var state = charity()
  enter(edit state, [
    "actual 2027-01 clinic/db 60",
    "actual 2027-01 web/site {site_usage}",
    "close 2027-01",
  ])
  state
}

test "closing uses the actual usage, and keeps the flexible gift for later months" {
  var state = after_january(120)
  expect send(edit state, "month 2027-01") == """
    2027-01 is closed
    service     usage  credit  cash  gifts
    clinic/db   60.00   60.00  0.00  health 60.00
    web/site   120.00  120.00  0.00  cloud 120.00
    total      180.00  180.00  0.00
    """
  expect shows(send(edit state, "history"), ["2027-01 180.00 180.00 0.00"])
  expect shows(send(edit state, "plan"), [
    "first cash bill 20.00 in 2027-03",
    "cloud 2027-06-30 300.00 120.00 180.00 0.00",
    "health 2027-12-31 100.00 60.00 0.00 40.00",
  ])
}

test "closing doesn't spend a lasting gift where one that's about to expire would do" {
  var state = books_with([
    "gift add cloud 100 2027-01-01 2027-01-31 */*",
    "gift add health 100 2027-01-01 2027-01-31 clinic/*",
    "gift add hosting 100 2027-01-01 2027-12-31 web/*",
    "service set clinic/db 100 2027-01 2027-01",
    "service set web/site 100 2027-01 2027-01",
    "propose p web/shop 100 2027-02 2027-02",
    "actual 2027-01 clinic/db 100",
    "actual 2027-01 web/site 100",
  ])
  expect shows(send(edit state, "review p"), ["it never raises a cash bill"])

  january = send(edit state, "close 2027-01")
  expect shows(send(edit state, "review p"), ["it never raises a cash bill"])
  expect shows(january, [
    "clinic/db 100.00 100.00 0.00 health 100.00",
    "web/site 100.00 100.00 0.00 cloud 100.00",
  ])
}

test "a gift that arrives late doesn't refund a closed month's cash" {
  var state = after_january(500)
  january = send(edit state, "month 2027-01")
  expect shows(january, ["total 560.00 360.00 200.00"])

  enter(edit state, ["gift add late 1000 2027-01-01 2027-02-28 */*"])
  expect send(edit state, "month 2027-01") == january
  expect shows(send(edit state, "plan"), ["late 2027-02-28 1000.00 0.00 100.00 900.00"])
}

test "no command reaches into a closed month" {
  var state = after_january(100)
  line = each(
    "close 2027-01",
    "actual 2027-01 web/site 1",
    "invoice 2027-01 web/site 1",
    "service set web/site 1 2027-01",
    "propose p web/site 1 2027-01",
  )
  expect send(edit state, line) == "error closed: 2027-01 is before the open month, 2027-02"
}

test "months close in order, once every expected service has its actual usage" {
  var state = charity()
  expect send(edit state, "close 2027-02") == "error conflict: close 2027-01 first"
  expect send(edit state, "actual 2027-02 web/site 1") == "error conflict: close 2027-01 first"
  expect send(edit state, "actual 2027-01 web/sight 1").starts_with("error missing")
  expect send(edit state, "close 2027-01")
    == "error conflict: enter the actual usage of clinic/db, web/site"

  enter(edit state, [
    "actual 2027-01 clinic/db 0",
    "actual 2027-01 web/site 900",
    "actual 2027-01 web/site 90",
  ])
  expect shows(send(edit state, "services"), ["web/site 100.00 90.00"])
  expect shows(send(edit state, "close 2027-01"), ["total 90.00 90.00 0.00"])
  expect send(edit state, "close 2027-02") == "error conflict: enter the actual usage of web/site"
}

test "usage that nobody expected is billed, and can't be lost by removing its service" {
  var state = books_with(["service set web/shop 0 2027-01", "actual 2027-01 web/shop 7"])
  expect send(edit state, "service remove web/shop").starts_with("error conflict")
  enter(edit state, ["close 2027-01", "service remove web/shop"])
  expect shows(send(edit state, "month 2027-01"), ["web/shop 7.00 0.00 7.00"])
  expect send(edit state, "begin 2026-01").starts_with("error conflict")
}

test "a proposal whose first month has since closed applies to the open months" {
  var state = books_with(["propose p web/shop 10 2027-01 2027-02", "close 2027-01"])
  expect shows(send(edit state, "review p"), ["it begins to cost real money in 2027-02"])
  enter(edit state, ["accept p"])
  expect shows(send(edit state, "month 2027-01"), ["total 0.00 0.00 0.00"])
  expect shows(send(edit state, "plan"), ["cash through 2028-01 10.00"])
}

test "a gift's terms can't be changed to rule out what it has paid" {
  var state = after_january(100)
  for (rest, reason) in [
    ("amend cloud 99.99 2027-01-01 2027-06-30 */*", "100.00 in closed months"),
    ("amend cloud 300 2027-01-02 2027-06-30 */*", "for web/site in 2027-01"),
    ("amend cloud 300 2027-01-01 2027-01-30 */*", "for web/site in 2027-01"),
    ("amend cloud 300 2027-01-01 2027-06-30 clinic/*", "for web/site in 2027-01"),
    ("remove cloud", "100.00 in closed months"),
  ] {
    expect send(edit state, "gift {rest}") == "error closed: cloud has paid {reason}"
  }
}

test "an amended gift keeps what it has spent" {
  var state = after_january(100)
  enter(edit state, ["gift amend cloud 450 2027-01-01 2027-09-30 web/*"])
  expect shows(send(edit state, "plan"), [
    "first cash bill 50.00 in 2027-05",
    "cloud 2027-09-30 450.00 100.00 350.00 0.00",
  ])
  expect send(edit state, "gift amend cloud 450 2027-01-01 9999-12-31 */*")
    .starts_with("error limit")
}

test "a gift that has paid nothing can be removed" {
  var state = charity()
  enter(edit state, ["gift remove cloud"])
  expect shows(send(edit state, "plan"), ["first cash bill 100.00 in 2027-01"])
  line = each("gift remove cloud", "gift amend cloud 1 2027-01-01 2027-06-30 */*")
  expect send(edit state, line) == "error missing: there is no gift named cloud"
}

test "the books hold 5,000 gifts, counting expired ones" {
  var state = books_with([])
  for n in 1..5_000 {
    state.gifts.insert(Name("{n}"), sample_gift(1, "2026-01-01", "2026-12-31", "*/*"))
  }

  enter(edit state, ["gift add last 1 2026-01-01 2026-12-31 */*"])
  expect send(edit state, "gift add more 1 2026-01-01 2026-12-31 */*")
    == "error limit: the books hold 5000 gifts at most"
}

test "old books with over 200 unexpired gifts plan and close, and just can't add to them" {
  var state = books_with(["service set web/site 310 2027-01", "actual 2027-01 web/site 310"])
  for n in 0..199 {
    state.gifts.insert(Name("long{n}"), sample_gift(100, "2027-01-01", "2027-12-31", "*/*"))
    state.gifts.insert(Name("short{n}"), sample_gift(100, "2026-01-01", "2027-01-15", "*/*"))
  }

  enter(edit state, [
    "gift add old 1 2026-01-01 2026-12-31 */*",
    "gift amend long0 2 2027-01-01 2028-12-31 web/*",
    "gift amend short0 1 2026-01-01 2027-02-01 */*",  // This makes 200 in February.
  ])
  for line in [
    "gift add new 1 2027-01-01 2027-01-01 */*",
    "gift amend old 1 2026-01-01 2027-01-01 */*",
    "gift amend short1 1 2026-01-01 2027-02-01 */*",
  ] {
    expect send(edit state, line) == "error limit: the books hold 200 unexpired gifts at most"
  }

  // The short gifts pay 150 in January and 1 in February, and the long ones hold 200.
  expect shows(send(edit state, "plan"), ["first cash bill 269.00 in 2027-02"])
  expect shows(send(edit state, "close 2027-01"), ["total 310.00 310.00 0.00"])
}

test "after a hundred years no more months close, and the oldest payment still binds its gift" {
  var state = after_january(100)
  enter(edit state, ["service remove web/site"])
  for n in 1..1_200 {
    enter(edit state, ["close {months.after(first_of_2027, n)}"])
  }

  expect send(edit state, "close 2127-01")
    == "error limit: the books hold 1200 closed months at most"
  expect send(edit state, "gift amend cloud 300 2027-02-01 2127-06-30 */*")
    == "error closed: cloud has paid for web/site in 2027-01"
}
