fn share(usage: Cents, month: Str, first: Day, last: Day) -> Cents {
  Days { first, last }.share_of(usage, YearMonth.parse(month) else panic("not a month"))
}

test "the first days' share is rounded down, and later days get the difference" {
  expect share(40_000, "2027-03", 1, 14) == 18_064 and share(40_000, "2027-03", 15, 31) == 21_936
  expect share(10_000, "2028-02", 29, 29) == 345
  expect share(1, "2027-02", 1, 27) == 0 and share(1, "2027-02", 28, 28) == 1
}

test "however a month is cut in two, the parts add up to its usage" (usage: Cents) {
  for cut in 1..31 {
    expect share(usage, "2027-01", 1, cut) + share(usage, "2027-01", cut + 1, 31) == usage
  }
}
