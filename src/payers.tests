// Which gifts pay for the open month, where the cash and the waste leave a choice.
import ./console { books_with, enter, send, shows }
import ./state { State }

fn three_gifts(expiries: [Str; 3]) -> State {
  var state = books_with([
    "gift add april 400 2027-01-01 {expiries[0]} */*",
    "gift add may 500 2027-01-01 {expiries[1]} */*",
    "gift add september 300 2027-01-01 {expiries[2]} web/*",
    "propose p clinic/db 0 2027-02",
    "propose p school/db 0 2027-02",
  ])
  for service in ["clinic/db", "school/db", "web/site"] {
    enter(edit state, ["service set {service} 100 2027-01", "actual 2027-01 {service} 100"])
  }

  state
}

test "the first gift by expiry and then name pays for the open month, if that costs nothing" {
  var state = three_gifts(each(["2027-04-30", "2027-05-31", "2027-09-30"], ["2027-12-31"; 3]))
  for line in ["month 2027-01", "month 2027-01 p", "close 2027-01"] {
    expect shows(send(edit state, line), [
      "clinic/db 100.00 100.00 0.00 april 100.00",
      "school/db 100.00 100.00 0.00 april 100.00",
      "web/site 100.00 100.00 0.00 april 100.00",
    ])
  }
}

test "a month that came in as estimated closes at no cost to a proposal that frees a gift" {
  var state = three_gifts(["2027-04-30", "2027-05-31", "2027-09-30"])
  if each(false, true) { enter(edit state, ["close 2027-01"]) }
  expect shows(send(edit state, "review p"), [
    "first cash bill 300.00 in 2027-05 100.00 in 2027-09",
    "credit wasted 0.00 200.00 +200.00",
  ])
}

test "the first gift pays all that later months can spare, and no more" {
  var state = books_with([
    "gift add a 150 2027-01-01 2027-05-31 */*",
    "gift add b 350 2027-01-01 2027-07-31 clinic/*",
    "gift add c 300 2027-01-01 2027-05-31 */*",
    "service set clinic/db 100 2027-01 2027-04",
    "service set school/db 100 2027-02 2027-05",
    "actual 2027-01 clinic/db 100",
  ])
  expect shows(send(edit state, "plan"), ["first cash bill none", "credit wasted 0.00"])
  expect shows(send(edit state, "close 2027-01"), ["clinic/db 100.00 100.00 0.00 a 50.00, b 50.00"])
  expect shows(send(edit state, "plan"), ["first cash bill none", "credit wasted 0.00"])
}

// web/site owes for one half of February. If that's the first half, a is free to pay for January.
test "a later bill's cash may fall on any of its days, if that frees an earlier gift" {
  var state = books_with([
    "gift add a 100 2027-01-01 2027-02-14 clinic/* web/*",
    "gift add b 200 2027-01-01 2027-02-28 clinic/* school/*",
    "gift add c 100 2027-02-15 2027-02-28 school/* web/*",
    "service set clinic/db 100 2027-01 2027-01",
    "service set school/db 200 2027-02 2027-02",
    "service set web/site 200 2027-02 2027-02",
    "actual 2027-01 clinic/db 100",
  ])
  expect shows(send(edit state, "close 2027-01"), ["clinic/db 100.00 100.00 0.00 a 100.00"])
  expect shows(send(edit state, "month 2027-02"), [
    "school/db 200.00 200.00 0.00 b 200.00",
    "web/site 200.00 100.00 100.00 c 100.00",
  ])
}
