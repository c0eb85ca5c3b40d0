type Small = Int where 0 <= it <= 5

fn month(offset: Int) -> YearMonth { months.after(YearMonth { year: 2027, month: 10 }, offset) }

test "each month has the latest estimate that covers it" (changes: List<(Small, Small, Small?)>) {
  var schedule = Schedule.new(), expected = List.filled(14, 0)
  for (amount, from, length) in changes {
    schedule.apply(Estimate {
      amount,
      from: month(from),
      through: length.map(n => month(from + n)),
    })

    last = length.map(n => from + n) else 13
    for offset in from..=last { expected[offset] = amount }

    expect List.filled_by(14, offset => Int(schedule.amount_in(month(offset)))) == expected
  }
}
