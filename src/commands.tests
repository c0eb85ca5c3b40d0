import ./console { books_with, enter, send }

test "gifts are listed by name, with their terms" {
  var state = books_with([
    "gift add health 600.5 2027-01-01 2027-06-30 clinic/* */backup",
    "gift add cloud 1200 2027-01-01 2027-12-31 */*",
  ])
  expect send(edit state, "gifts") == """
    gift     amount  starts      expires     covers
    cloud   1200.00  2027-01-01  2027-12-31  */*
    health   600.50  2027-01-01  2027-06-30  clinic/* */backup
    """
}

test "a bad gift is refused, with the reason" {
  var state = books_with(["gift add cloud 1 2027-01-01 2027-12-31 */*"])
  for (rest, reason) in [
    ("cloud 1 2027-01-01 2027-12-31 */*", "conflict: there is already"),
    ("New 1 2027-01-01 2027-12-31 */*", "syntax: a name"),
    ("new -1 2027-01-01 2027-12-31 */*", "syntax: an amount"),
    ("new 1 2027-01-01 2027-02-29 */*", "syntax: a date"),
    ("new 1 2027-01-02 2027-01-01 */*", "syntax: a gift can't expire"),
    ("new 1 2027-01-01 2027-12-31", "syntax: say what the gift covers"),
    ("new 1 2027-01-01 2027-12-31 clinic", "syntax: a pattern"),
    ("new 1", "syntax: write gift add NAME"),
  ] {
    expect send(edit state, "gift add {rest}").starts_with("error {reason}")
  }

  expect send(edit state, "gift add new 1 2027-01-01 2027-12-31{" a/b".repeat(33)}")
    == "error limit: a gift has 32 patterns at most"
}

test "the first month is chosen before anything else, and then stays" {
  var state = State.new()
  expect send(edit state, "service set web/site 1 2027-01")
    == "error conflict: choose the first month with begin MONTH"
  expect send(edit state, "begin 9999-12").starts_with("error limit")
  enter(edit state, ["begin 2072-01", "begin 2027-01", "service set web/site 1 2027-01"])
  expect send(edit state, "begin 2027-02") == "error conflict: the books have already begun"
}

test "services are listed with this month's estimate and the changes to come" {
  var state = books_with([
    "service set web/site 100 2027-01",
    "service set web/site 300 2027-11 2027-12",
    "service set clinic/db 50 2027-03",
    "service set old/mail 5 2027-01",
    "service remove old/mail",
  ])
  expect send(edit state, "services") == """
    service    2027-01  actual  later
    clinic/db     0.00       -  50.00 from 2027-03
    web/site    100.00       -  300.00 from 2027-11, 100.00 from 2028-01
    """
}

test "a bad estimate is refused, with the reason" {
  var state = books_with(["service set web/site 1 2037-01 2037-01"])
  for (rest, reason) in [
    ("set web/site 1 2026-12", "closed"),
    ("set web/site 1 2037-02", "limit"),
    ("set web/site 1 2027-01 9999-12", "limit"),
    ("set web/site 1 2027-02 2027-01", "syntax: usage can't end"),
    ("set web/site 1 2027-13", "syntax: a month"),
    ("set web/site 1 2027-01 2027-02 2027-03", "syntax: write service set"),
    ("set web/* 1 2027-01", "syntax: a service"),
    ("remove web/shop", "missing"),
  ] {
    expect send(edit state, "service {rest}").starts_with("error {reason}")
  }
}

test "an amount that might mean something else is refused" {
  var state = books_with(["service set web/site 100 2027-01"])
  line = each(
    "gift add cloud 25.000 2027-01-01 2027-12-31 */*",  // Twenty-five thousand, in much of Europe.
    "service set web/site +50 2027-03",                 // Fifty more than now.
    "actual 2027-01 web/site 12e4",                     // A slip for 1234.
  )
  expect send(edit state, line).starts_with("error syntax: an amount")
}

test "with the most services, one can be resized but not added" {
  var state = books_with([])
  for n in 0..200 { enter(edit state, ["service set web/{n} 1 2027-01"]) }
  enter(edit state, ["service set web/0 2 2027-01"])
  expect send(edit state, "service set web/200 1 2027-01").starts_with("error limit")
}

test "the quota on unexpired gifts doesn't count expired ones" {
  var state = books_with(["gift add old 1 2026-01-01 2026-12-31 */*"])
  for n in 0..200 {
    enter(edit state, ["gift add {n} 1 2027-01-01 2027-01-31 */*"])
  }

  expect send(edit state, "gift add more 1 2027-01-01 2027-01-31 */*").starts_with("error limit")
  expect send(edit state, "gift amend old 1 2026-01-01 2027-01-31 */*").starts_with("error limit")
}

test "a gift counts as unexpired until the month of its expiry has closed" {
  var state = books_with(["gift add old 1 2026-01-01 2026-12-31 */*"])
  for n in 0..200 {
    enter(edit state, ["gift add {n} 1 2026-01-01 2027-01-01 */*"])
  }

  line =
    each("gift add more 1 2027-02-01 2027-02-14 */*", "gift amend old 1 2026-01-01 2027-01-01 */*")
  expect send(edit state, line) == "error limit: the books hold 200 unexpired gifts at most"
  enter(edit state, ["gift amend 0 1 2026-01-01 2027-12-31 */*", "close 2027-01", line])
}

const odd_words: List<Text> = [
  "",
  "0",
  "-0",
  "-1",
  "10000000000",
  "9223372036854775807",
  "92233720368547758.08",
  "1e9",
  "0000-01",
  "9999-12",
  "0000-01-01",
  "9999-12-31",
  "2037-01",
  "*/*",
  "/",
  "é",
  "\u{1b}[2J",
]

test "an odd word anywhere in a command is refused, or leaves books that can be planned" {
  state = books_with([
    "gift add cloud 1 2027-01-01 2027-12-31 */*",
    "service set web/site 1 2027-01",
    "propose p web/site 2 2027-01",
    "actual 2027-01 web/site 1",
  ])
  for line in [
    "begin 2027-01",
    "gift add new 1 2027-01-01 2027-12-31 */*",
    "gift amend cloud 1 2027-01-01 2027-12-31 */*",
    "service set web/site 1 2027-01 2027-02",
    "service rename web/site web/home",
    "propose p web/site 1 2027-01 2027-02",
    "month 2027-01 p",
    "actual 2027-01 web/site 1",
    "invoice 2027-01 web/site 1 cloud 1",
    "close 2027-01",
  ] {
    for at in 0..line.words().count() {
      for odd in odd_words {
        var draft = copy state, words = line.words().list()
        words[at] = odd
        expect send(edit draft, words.join(" ")).bytes.all(c => c is ' '..='~' | '\n')
        enter(edit draft, ["plan", "review p"])
      }
    }
  }
}
