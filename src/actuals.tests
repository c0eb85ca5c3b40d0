import ./console { books_with, enter, send, shows }
import ./state { State }

fn over_the_estimate() -> State {
  books_with([
    "gift add g 300 2027-01-01 2027-12-31 */*",
    "service set web/site 100 2027-01 2027-03",
    "actual 2027-01 web/site 500",
  ])
}

test "an actual counts at once, and no estimate or proposal changes its month" {
  var state = over_the_estimate()
  line = each(
    "services",
    "service set web/site 50 2027-01 2027-01",
    "propose p web/site 50 2027-01 2027-01",
  )
  enter(edit state, [line])
  proposal = if line.starts_with("propose") { "p" } else { "" }
  expect shows(send(edit state, "plan {proposal}"), [
    "first cash bill 200.00 in 2027-01",
    "cash through 2028-01 400.00",
  ])
  expect send(edit state, "month 2027-01 {proposal}") == """
    2027-01 is planned
    service    usage  credit    cash  gifts
    web/site  500.00  300.00  200.00  g 300.00
    total     500.00  300.00  200.00
    """
}

test "an actual of 0 counts too, and the estimate is still listed beside it" {
  var state = over_the_estimate()
  enter(edit state, ["service set web/site 50 2027-01 2027-01", "actual 2027-01 web/site 0"])
  expect not send(edit state, "month 2027-01").contains("web/site")
  expect shows(send(edit state, "plan"), ["first cash bill none", "credit wasted 100.00"])
  expect shows(send(edit state, "services"), [
    "web/site 50.00 0.00 100.00 from 2027-02, 0.00 from 2027-04",
  ])
}

test "beside an invoice, an actual counts in both columns of reconcile, and we pick its payers" {
  var state = books_with([
    "gift add g 150 2027-01-01 2027-12-31 */*",
    "service set clinic/db 100 2027-01 2027-01",
    "service set web/site 100 2027-01 2027-01",
    "actual 2027-01 clinic/db 110",
    "invoice 2027-01 web/site 100 g 20",
  ])
  expect shows(send(edit state, "reconcile"), [
    "first cash bill 60.00 in 2027-01 80.00 in 2027-01",
    "credit wasted 0.00 20.00 +20.00",
  ])
  for line in ["month 2027-01", "close 2027-01"] {
    expect shows(send(edit state, line), [
      "clinic/db 110.00 110.00 0.00 g 110.00",
      "web/site 100.00 20.00 80.00 g 20.00",
      "invoiced: web/site",
    ])
  }
}

test "an actual doesn't change how far a plan goes" {
  var state = books_with(["service set web/site 0 2030-01", "actual 2027-01 web/site 0"])
  expect shows(send(edit state, "plan"), ["cash through 2030-01 0.00"])
}

test "an estimate, an actual and an invoice share a month, and a proposal changes only the first" {
  var state = books_with([
    "gift add g 250 2027-01-01 2027-01-31 */*",
    "service set a/est 100 2027-01 2027-01",
    "service set b/act 100 2027-01 2027-01",
    "service set c/inv 100 2027-01 2027-01",
    "actual 2027-01 b/act 130",
    "invoice 2027-01 c/inv 90 g 50",
    "propose p a/est 120 2027-01 2027-01",
    "propose p b/act 10 2027-01 2027-01",
    "propose p c/inv 10 2027-01 2027-01",
  ])
  expect shows(send(edit state, "month 2027-01"), [
    "a/est 100.00 100.00 0.00 g 100.00",
    "b/act 130.00 100.00 30.00 g 100.00",
    "c/inv 90.00 50.00 40.00 g 50.00",
  ])

  review = send(edit state, "review p")
  expect review.lines()[..3] == [
    "resize a/est to 120.00 a month from 2027-01 through 2027-01",
    "resize b/act to 10.00 a month from 2027-01 through 2027-01 (counts in no month)",
    "resize c/inv to 10.00 a month from 2027-01 through 2027-01 (counts in no month)",
  ]
  expect shows(review, ["first cash bill 70.00 in 2027-01 90.00 in 2027-01"])
  expect shows(send(edit state, "month 2027-01 p"), [
    "a/est 120.00 120.00 0.00 g 120.00",
    "b/act 130.00 80.00 50.00 g 80.00",
    "c/inv 90.00 50.00 40.00 g 50.00",
  ])
}
