import ./console { books_with, enter, send, shows }
import ./state { State }

fn charity() -> State {
  books_with([
    "gift add cloud 1000 2027-01-01 2027-11-30 */*",
    "gift add health 400 2027-01-01 2027-03-31 clinic/*",
    "service set web/site 100 2027-01",
  ])
}

test "a new service brings the first cash bill forward, though that bill is another service's" {
  var state = charity()
  report = send(edit state, "propose pilot clinic/video 100 2027-02 2027-06")
  expect report == """
    add clinic/video at 100.00 a month from 2027-02 through 2027-06
    it begins to cost real money in 2027-08

                                    current           proposed   change
    first cash bill       100.00 in 2027-11  100.00 in 2027-08
    cash through 2027-12             200.00             500.00  +300.00
    credit wasted                    400.00             200.00  -200.00
    """
  expect send(edit state, "review pilot") == report
  expect shows(send(edit state, "month 2027-08 pilot"), ["web/site 100.00 0.00 100.00"])
}

test "a service that runs on credit that would be wasted costs nothing" {
  var state = charity()
  report = send(edit state, "propose pilot clinic/video 100 2027-01 2027-03")
  expect shows(report, ["it never raises a cash bill", "credit wasted 400.00 100.00 -300.00"])
}

test "a proposal isn't blamed for cash that was due anyway" {
  var state = charity()
  expect shows(send(edit state, "propose grow web/site 130 2029-05"), [
    "resize web/site to 130.00 a month from 2029-05",
    "it begins to cost real money in 2029-05",
    "first cash bill 100.00 in 2027-11 100.00 in 2027-11",
    "cash through 2029-05 1900.00 1930.00 +30.00",
  ])
}

test "a proposal changes nothing until it's accepted, and then does just what it showed" {
  var state = charity()
  current = send(edit state, "plan")
  enter(edit state, ["propose p clinic/video 90 2027-02", "propose p web/site 70 2027-04"])
  expect send(edit state, "plan") == current
  expect send(edit state, "proposals") == """
    p  add clinic/video at 90.00 a month from 2027-02
    p  resize web/site to 70.00 a month from 2027-04
    """

  // Credit runs out in August, so the order of the services shows there.
  (plan, august) = (send(edit state, "plan p"), send(edit state, "month 2027-08 p"))
  enter(edit state, ["accept p"])
  expect send(edit state, "plan") == plan and plan != current
  expect send(edit state, "month 2027-08") == august
  expect send(edit state, "accept p") == "error missing: there is no proposal named p"
}

test "a discarded proposal leaves no trace" {
  var state = charity()
  current = send(edit state, "plan")
  enter(edit state, ["propose p web/site 900 2027-01", "discard p"])
  expect send(edit state, "plan") == current
  for verb in ["review", "plan", "month 2027-01", "accept", "discard"] {
    expect send(edit state, "{verb} p").starts_with("error missing")
  }
}

test "a proposal is weighed against the books as they are now" {
  var state = charity()
  enter(edit state, [
    "propose p web/shop 10 2027-01 2027-06",
    "gift add shop 60 2027-01-01 2027-06-30 web/shop",
  ])
  expect shows(send(edit state, "review p"), ["it never raises a cash bill"])
}

test "proposals have quotas, and one that doesn't fit isn't partly accepted" {
  var state = charity()
  for n in 0..50 { enter(edit state, ["propose big new/{n} 1 2027-01"]) }
  for n in 1..100 { enter(edit state, ["propose {n} web/site 1 2027-01"]) }
  for n in 0..150 { enter(edit state, ["service set old/{n} 1 2027-01"]) }

  services = send(edit state, "services")
  for line in [
    "propose big a/b 1 2027-01",
    "propose more a/b 1 2027-01",
    "propose 1 a/b 1 2037-02",
    "accept big",
  ] {
    expect send(edit state, line).starts_with("error limit")
  }

  expect send(edit state, "services") == services
}

test "the month in which a proposal begins to cost money can be looked at" {
  var state = books_with(["service set web/site 100 2027-01 2029-05"])
  expect shows(send(edit state, "propose keep web/site 100 2027-01"), [
    "it begins to cost real money in 2029-06",
  ])
  expect shows(send(edit state, "month 2029-06 keep"), ["web/site 100.00 0.00 100.00"])
}

test "of two proposals that look free on the same credit, the second is accepted with its cost" {
  var state = books_with([
    "gift add g 100 2027-01-01 2027-12-31 */*",
    "propose a web/a 100 2027-01 2027-01",
    "propose b web/b 100 2027-01 2027-01",
  ])
  expect shows(send(edit state, "accept a"), ["it never raises a cash bill"])

  reply = send(edit state, "accept b")
  expect reply.starts_with("add web/b at 100.00 a month from 2027-01 through 2027-01\n")
  expect shows(reply, [
    "it begins to cost real money in 2027-01",
    "first cash bill none 100.00 in 2027-01",
  ])
  expect shows(send(edit state, "services"), [
    "web/a 100.00 - 0.00 from 2027-02",
    "web/b 100.00 - 0.00 from 2027-02",
  ])
}

test "before the books begin, there's no proposal to accept" {
  var state = State.new()
  expect send(edit state, "accept p") == "error missing: there is no proposal named p"
}

test "a change says so if some or all of its months no longer count" {
  var state = books_with([
    "service set web/site 100 2027-01",
    "propose late web/video 500 2027-01 2027-01",
    "propose big web/site 900 2027-01 2027-03",
    "actual 2027-01 web/site 100",
  ])
  big = "resize web/site to 900.00 a month from 2027-01 through 2027-03"
  late = "add web/video at 500.00 a month from 2027-01 through 2027-01"
  expect shows(send(edit state, "review big"), [
    "{big} (counts from 2027-02)",
    "it begins to cost real money in 2027-02",
    "cash through 2027-12 1200.00 2800.00 +1600.00",
  ])
  expect shows(send(edit state, "review late"), [late])

  enter(edit state, ["close 2027-01"])
  expect shows(send(edit state, "review late"), ["{late} (counts in no month)"])

  enter(edit state, ["invoice 2027-02 web/site 100"])
  expect shows(send(edit state, "review big"), [
    "{big} (counts from 2027-03)",
    "cash through 2028-01 1200.00 2000.00 +800.00",
  ])
  expect send(edit state, "proposals") == """
    big   {big} (counts from 2027-03)
    late  {late} (counts in no month)
    """
}

test "a month counts again once its figure goes" {
  var state = books_with([
    "service set web/site 100 2027-01",
    "propose p web/site 40 2027-01 2027-02",
    "actual 2027-01 web/site 0",
  ])
  terms = "40.00 a month from 2027-01 through 2027-02"
  expect send(edit state, "proposals") == "p  resize web/site to {terms} (counts from 2027-02)"

  enter(edit state, ["service remove web/site"])
  expect send(edit state, "proposals") == "p  add web/site at {terms}"
  expect shows(send(edit state, "accept p"), [
    "it begins to cost real money in 2027-01",
    "cash through 2027-12 0.00 80.00 +80.00",
  ])
}

test "an overridden change is marked only for the month that has closed" {
  var state = books_with([
    "gift add g 500 2027-01-01 2027-03-31 */*",
    "propose p web/site 900 2027-01 2027-03",
    "propose p web/site 100 2027-02 2027-03",
    "close 2027-01",
  ])
  review = send(edit state, "review p")
  expect review.lines()[..3] == [
    "add web/site at 900.00 a month from 2027-01 through 2027-03 (counts from 2027-02)",
    "add web/site at 100.00 a month from 2027-02 through 2027-03",
    "it never raises a cash bill",
  ]
  expect shows(review, ["credit wasted 500.00 300.00 -200.00"])
  expect shows(send(edit state, "month 2027-01 p"), ["2027-01 is closed", "total 0.00 0.00 0.00"])
  expect send(edit state, "month 2027-01 q").starts_with("error missing")
}
