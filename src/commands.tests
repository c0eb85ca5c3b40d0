import ./console { books_with, send }

test "gifts are listed by name, with their terms" {
  var state = books_with([
    "gift add health 600.5 2027-01-01 2027-06-30 clinic/* */backup",
    "gift add cloud 1200 2027-01-01 2027-12-31 */*",
  ])
  expect send(edit state, "gifts") == """
    gift     amount  starts      expires     covers
    cloud   1200.00  2027-01-01  2027-12-31  */*
    health   600.50  2027-01-01  2027-06-30  clinic/* */backup
    """
}

test "a bad gift is refused, with the reason" {
  var state = books_with(["gift add cloud 1 2027-01-01 2027-12-31 */*"])
  for (rest, reason) in [
    ("cloud 1 2027-01-01 2027-12-31 */*", "conflict: there is already"),
    ("New 1 2027-01-01 2027-12-31 */*", "syntax: a name"),
    ("new -1 2027-01-01 2027-12-31 */*", "syntax: an amount"),
    ("new 1 2027-01-01 2027-02-29 */*", "syntax: a date"),
    ("new 1 2027-01-02 2027-01-01 */*", "syntax: a gift can't expire"),
    ("new 1 2027-01-01 2027-12-31", "syntax: say what the gift covers"),
    ("new 1 2027-01-01 2027-12-31 clinic", "syntax: a pattern"),
    ("new 1", "syntax: write gift add NAME"),
  ] {
    expect send(edit state, "gift add {rest}").starts_with("error {reason}")
  }

  expect send(edit state, "gift add new 1 2027-01-01 2027-12-31{" a/b".repeat(33)}")
    == "error limit: a gift has 32 patterns at most"
}
