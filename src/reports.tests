import ./console { books_with, enter, send, shows }

test "a plan gives the first cash bill, the waste, and each month's totals" {
  var state = books_with([
    "gift add cloud 450 2027-01-01 2027-06-30 */*",
    "gift add health 400 2027-01-01 2027-03-15 clinic/*",
    "service set clinic/db 50 2027-01",
    "service set web/site 100 2027-01 2027-10",
  ])
  expect send(edit state, "plan") == """
    first cash bill       25.81 in 2027-04
    cash through 2027-12  1025.81
    credit wasted         275.81

    gift    expires     amount  spent  planned  wasted
    cloud   2027-06-30  450.00   0.00   450.00    0.00
    health  2027-03-15  400.00   0.00   124.19  275.81

    month     usage  credit    cash
    2027-01  150.00  150.00    0.00
    2027-02  150.00  150.00    0.00
    2027-03  150.00  150.00    0.00
    2027-04  150.00  124.19   25.81
    2027-05  150.00    0.00  150.00
    2027-06  150.00    0.00  150.00
    2027-07  150.00    0.00  150.00
    2027-08  150.00    0.00  150.00
    2027-09  150.00    0.00  150.00
    2027-10  150.00    0.00  150.00
    2027-11   50.00    0.00   50.00
    2027-12   50.00    0.00   50.00
    """
  expect send(edit state, "month 2027-02") == """
    2027-02 is planned
    service     usage  credit  cash  gifts
    clinic/db   50.00   50.00  0.00  health 50.00
    web/site   100.00  100.00  0.00  cloud 100.00
    total      150.00  150.00  0.00
    """
}

test "with no usage there's no cash bill, and all credit is wasted" {
  var state = books_with([])
  expect shows(send(edit state, "plan"), ["first cash bill none", "credit wasted 0.00"])
  enter(edit state, [
    "gift add new 5 2027-01-01 2027-12-31 */*",
    "gift add old 7 0000-01-01 0000-01-01 */*",
  ])
  expect shows(send(edit state, "plan"), ["first cash bill none", "credit wasted 12.00"])
}

test "a plan reaches past the last gift, and to the last change in usage" {
  var state = books_with(["service set web/site 10 2030-05"])
  expect shows(send(edit state, "plan"), ["first cash bill 10.00 in 2030-05"])
  enter(edit state, ["gift add big 1000 2027-01-01 2037-01-31 */*"])
  expect shows(send(edit state, "plan"), [
    "first cash bill 10.00 in 2037-02",
    "credit wasted 190.00",
  ])
  expect shows(send(edit state, "month 2037-02"), ["total 10.00 0.00 10.00"])
  expect send(edit state, "month {each("2026-12", "2037-03")}").starts_with("error missing")
}

test "of gifts that would do equally well, the first to expire is spent first" {
  var state = books_with([
    "gift add a 100 2027-01-01 2027-12-31 */*",
    "gift add c 100 2027-01-01 2027-06-30 */*",
    "gift add b 4 2027-01-01 2027-06-30 */*",
    "service set web/site 10 2027-01 2027-01",
  ])
  expect shows(send(edit state, "month 2027-01"), ["web/site 10.00 10.00 0.00 b 4.00, c 6.00"])
}
