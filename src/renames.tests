import ./console { books_with, enter, send, shows, squeezed }
import ./state { State }

test "a mistyped service keeps its estimates, and gets the gift that was meant for it" {
  var state = books_with([
    "gift add health 600 2027-01-01 2027-12-31 clinic/*",
    "service set clinc/db 100 2027-01",
    "service set clinc/db 150 2027-04",
  ])
  expect shows(send(edit state, "plan"), [
    "first cash bill 100.00 in 2027-01",
    "credit wasted 600.00",
  ])

  expect send(edit state, "service rename clinc/db clinic/db") == ""
  expect squeezed(send(edit state, "services"))[1..] == ["clinic/db 100.00 - 150.00 from 2027-04"]
  expect shows(send(edit state, "plan"), [
    "first cash bill 150.00 in 2027-06",
    "credit wasted 0.00",
  ])
}

test "a gift that spells out the old name stays as it is" {
  var state = books_with([
    "gift add g 300 2027-01-01 2027-12-31 web/site",
    "service set web/site 100 2027-01 2027-02",
    "service rename web/site web/home",
  ])
  expect squeezed(send(edit state, "gifts"))[1..] == ["g 300.00 2027-01-01 2027-12-31 web/site"]
  expect shows(send(edit state, "plan"), [
    "first cash bill 100.00 in 2027-01",
    "credit wasted 300.00",
  ])

  enter(edit state, ["service rename web/home web/site"])
  expect shows(send(edit state, "plan"), ["first cash bill none", "credit wasted 100.00"])
}

test "this month's figures go with the service" {
  var state = books_with([
    "gift add g 150 2027-01-01 2027-12-31 */*",
    "service set web/db 100 2027-01 2027-01",
    "service set web/site 100 2027-01 2027-01",
    "actual 2027-01 web/db 110",
    "invoice 2027-01 web/site 90 g 60",
    "service rename web/db web/store",
    "service rename web/site web/home",
  ])
  expect send(edit state, "actual 2027-01 web/db 5").starts_with("error missing")
  expect send(edit state, "close 2027-01") == """
    2027-01 is closed
    service     usage  credit   cash  gifts
    web/home    90.00   60.00  30.00  g 60.00
    web/store  110.00   90.00  20.00  g 90.00
    total      200.00  150.00  50.00
    invoiced: web/home
    """
}

test "an open proposal follows the service" {
  var state = books_with([
    "gift add g 500 2027-01-01 2027-12-31 */*",
    "service set web/site 100 2027-01 2027-03",
    "propose big web/site 250 2027-02 2027-03",
    "service rename web/site web/home",
  ])
  review = send(edit state, "review big")
  expect review.starts_with("resize web/home to 250.00 a month from 2027-02 through 2027-03\n")
  expect shows(review, ["first cash bill none 100.00 in 2027-03"])

  enter(edit state, ["accept big"])
  expect squeezed(send(edit state, "services"))[1..]
    == ["web/home 100.00 - 250.00 from 2027-02, 0.00 from 2027-04"]
}

test "a rename gives an actual another payer, and that frees a gift for a proposal" {
  var state = books_with([
    "gift add any 100 2027-01-01 2027-03-31 */*",
    "gift add health 100 2027-01-01 2027-02-28 clinic/*",
    "service set web/db 100 2027-01 2027-01",
    "actual 2027-01 web/db 80",
    "propose p web/db 50 2027-01 2027-02",
  ])
  expect shows(send(edit state, "month 2027-01"), ["web/db 80.00 80.00 0.00 any 80.00"])
  expect shows(send(edit state, "review p"), ["first cash bill none 30.00 in 2027-02"])

  enter(edit state, ["service rename web/db clinic/db"])
  expect shows(send(edit state, "month 2027-01"), ["clinic/db 80.00 80.00 0.00 health 80.00"])
  expect send(edit state, "review p").lines()[..2] == [
    "resize clinic/db to 50.00 a month from 2027-01 through 2027-02 (counts from 2027-02)",
    "it never raises a cash bill",
  ]
  expect shows(send(edit state, "month 2027-02 p"), [
    "clinic/db 50.00 50.00 0.00 health 20.00, any 30.00",
  ])
}

test "the new name decides the order, and the old one is free again" {
  var state = books_with([
    "gift add g 150 2027-01-01 2027-01-31 */*",
    "service set a/one 100 2027-01",
    "service set b/two 100 2027-01",
    "service rename a/one c/one",
  ])
  expect squeezed(send(edit state, "month 2027-01"))[2..] == [
    "b/two 100.00 100.00 0.00 g 100.00",
    "c/one 100.00 50.00 50.00 g 50.00",
    "total 200.00 150.00 50.00",
  ]

  enter(edit state, ["service set a/one 10 2027-01"])
  expect squeezed(send(edit state, "month 2027-01"))[2..] == [
    "a/one 10.00 10.00 0.00 g 10.00",
    "b/two 100.00 100.00 0.00 g 100.00",
    "c/one 100.00 40.00 60.00 g 40.00",
    "total 210.00 150.00 60.00",
  ]
}

test "a bad rename is refused, with the reason" {
  var state = books_with([
    "service set web/db 1 2027-01",
    "service set web/site 1 2027-01",
    "propose p web/video 1 2027-01",
  ])
  before = (send(edit state, "services"), send(edit state, "proposals"))
  for (ending, reason) in [
    ("web/site web/db", "conflict: there is already a service web/db"),
    ("web/site web/site", "conflict: there is already a service web/site"),
    ("web/site web/video", "conflict: the proposal p names web/video"),
    ("web/video web/film", "missing: there is no service web/video"),
    ("web/nope web/db", "missing: there is no service web/nope"),
    ("web/site web/*", "syntax: a service"),
    ("web/site home", "syntax: a service"),
    ("web/nope Web/db", "syntax: a service"),
    ("web/* web/home", "syntax: a service"),
    ("web/site", "syntax: write service"),
    ("web/site web/home web/page", "syntax: write service"),
  ] {
    expect send(edit state, "service rename {ending}").starts_with("error {reason}")
  }

  expect (send(edit state, "services"), send(edit state, "proposals")) == before
}

test "help lists the command, and before the books begin there's nothing to rename" {
  var state = State.new()
  expect send(edit state, "help").contains("service rename OLD NEW")
  expect send(edit state, "service rename web/site web/home").starts_with("error missing")
}

test "with the most services, one can be renamed, even if each has a figure" {
  figure = each("", "actual", "invoice")
  var state = books_with([])
  for n in 1..=200 {
    enter(edit state, ["service set p/s{n} 1 2027-01"])
    if figure != "" { enter(edit state, ["{figure} 2027-01 p/s{n} 2"]) }
  }

  enter(edit state, ["service rename p/s1 q/s1"])
  services = squeezed(send(edit state, "services"))[1..]
  expect services.size == 200
    and services[199] == "q/s1 1.00 {if figure == "" { "-" } else { "2.00" }}"
  expect send(edit state, "service set p/s1 1 2027-01").starts_with("error limit")
}

// ## Gifts that have paid under the old name

test "a rename can't take an invoice outside the purpose of a gift that it draws on" {
  var state = books_with([
    "gift add g 100 2027-01-01 2027-12-31 */*",
    "gift add health 100 2027-01-01 2027-12-31 clinic/*",
    "service set clinic/db 100 2027-01",
    "invoice 2027-01 clinic/db 100 g 30 health 50",
  ])
  rename = "service rename clinic/db web/db"
  expect send(edit state, rename)
    == "error conflict: health has to cover web/db, since the invoice for clinic/db draws on it"

  way_out = each(
    "close 2027-01",
    "invoice 2027-01 clinic/db 100 g 30",
    "actual 2027-01 clinic/db 100",
    "gift amend health 100 2027-01-01 2027-12-31 clinic/* web/db",
  )
  enter(edit state, [way_out, rename, "plan"])
}

test "a closed month keeps the old name, and its gift has to go on covering that" {
  var state = books_with([
    "gift add g 300 2027-01-01 2027-12-31 web/site",
    "service set web/site 100 2027-01",
    "{each("actual 2027-01 web/site 90", "invoice 2027-01 web/site 90 g 90")}",
  ])
  january = send(edit state, "close 2027-01")
  enter(edit state, ["service rename web/site web/home"])
  expect send(edit state, "month 2027-01") == january

  amend = "gift amend g 300 2027-01-01 2027-12-31 web/home"
  expect send(edit state, amend) == "error closed: g has paid for web/site in 2027-01"
  enter(edit state, ["{amend} web/site"])
  expect shows(send(edit state, "month 2027-02"), ["web/home 100.00 100.00 0.00 g 100.00"])

  enter(edit state, ["service rename web/home web/site"])
  expect send(edit state, "month 2027-01") == january
}
