import ./console { books_with, send, shows }

test "a gift and its renewal share the month in which one follows the other" {
  var state = books_with([
    "gift add y1 5000 2027-01-01 2027-03-14 */*",
    "gift add y2 5000 2027-03-15 2028-03-14 */*",
    "service set web/site 400 2027-01",
  ])
  expect shows(send(edit state, "month 2027-03"), [
    "web/site 400.00 400.00 0.00 y1 180.64, y2 219.36",
  ])
  expect shows(send(edit state, "plan"), [
    "first cash bill 219.36 in 2028-03",
    "credit wasted 4219.36",
    "y1 2027-03-14 5000.00 0.00 980.64 4019.36",
    "y2 2028-03-14 5000.00 0.00 4800.00 200.00",
  ])
}

test "two gifts for the same ten days pay only those ten days' usage" {
  var state = books_with([
    "begin 2027-04",
    "gift add a 1000 2027-04-01 2027-04-10 */*",
    "gift add b 1000 2027-04-01 2027-04-10 */*",
    "service set web/site 300 2027-04 2027-04",
  ])
  expect shows(send(edit state, "month 2027-04"), ["web/site 300.00 100.00 200.00 a 100.00"])
}

test "credit is reassigned within a month, and a line names each gift once" {
  var state = books_with([
    "begin 2027-04",
    "gift add a 200 2027-04-01 2027-04-20 */*",
    "gift add b 200 2027-04-11 2027-04-30 clinic/*",
    "service set clinic/db 300 2027-04 2027-04",
    "service set web/site 150 2027-04 2027-04",
  ])
  expect shows(send(edit state, "month 2027-04"), [
    "clinic/db 300.00 300.00 0.00 a 100.00, b 200.00",
    "web/site 150.00 100.00 50.00 a 100.00",
  ])
  expect shows(send(edit state, "plan"), ["credit wasted 0.00"])
}

test "a gift for one leap day pays for that day" {
  var state = books_with([
    "begin 2028-02",
    "gift add leap 50 2028-02-29 2028-02-29 */*",
    "service set web/site 100 2028-02 2028-02",
  ])
  expect shows(send(edit state, "month 2028-02"), ["web/site 100.00 3.45 96.55 leap 3.45"])
  expect shows(send(edit state, "plan"), ["credit wasted 46.55"])
}

test "a proposal is prorated too" {
  var state = books_with(["gift add trial 500 2027-01-15 2027-02-14 */*"])
  expect shows(send(edit state, "propose pilot web/site 280 2027-02 2027-02"), [
    "it begins to cost real money in 2027-02",
    "first cash bill none 140.00 in 2027-02",
    "credit wasted 500.00 360.00 -140.00",
  ])
}

test "within a month, credit goes by the service's name and not by the day" {
  var state = books_with([
    "begin 2027-04",
    "gift add a 300 2027-04-01 2027-04-30 */*",
    "gift add empty 0 2027-04-11 2027-04-20 */*",
    "service set clinic/db 300 2027-04",
    "service set web/site 300 2027-04",
  ])
  expect shows(send(edit state, "month 2027-04"), [
    "clinic/db 300.00 300.00 0.00 a 300.00",
    "web/site 300.00 0.00 300.00",
  ])
}

test "a gift that paid anything in a closed month keeps all the days that it had there" {
  var state = books_with([
    "begin 2027-04",
    "gift add a 0.01 2027-04-06 2027-04-20 */*",
    "gift add b 10 2027-04-11 2027-04-12 clinic/*",  // It pays nothing.
    "service set web/site 300 2027-04",
    "actual 2027-04 web/site 300",
    "close 2027-04",
    "gift amend b 10 2027-05-01 2027-05-01 clinic/*",
    "gift amend a 0.01 2027-03-01 2027-05-31 */*",
    "gift amend a 0.01 2027-04-06 2027-04-20 */*",
  ])
  dates = each("2027-04-07 2027-04-30", "2027-04-01 2027-04-19")
  expect send(edit state, "gift amend a 0.01 {dates} */*")
    == "error closed: a has paid for web/site in 2027-04"
}
