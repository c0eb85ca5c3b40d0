// Arithmetic on the months that the books can hold.
import time { YearMonth }

// How far past the open month a gift may expire, or an estimate may start or end.
pub const max_ahead = 120

// This catches a mistyped year, and keeps every month far from the ends of the calendar.
pub fn can_begin_in(month: YearMonth) -> Bool { 2000 <= month.year <= 2999 }

// Numbers the months in order, with no gaps.
pub spec fn number(month: YearMonth) -> Int { 12 * month.year + month.month }

pub fn after(month: YearMonth, count: Int = 1) -> YearMonth {
  claim number(result) == number(month) + count

  month.plus_months(count) else panic("the books stay far from the end of the calendar")
}

// Lists every month from `first` through `last`, in order.
pub fn span(first: YearMonth, last: YearMonth) -> List<YearMonth> {
  claim every month: YearMonth { result.has(month) == (first <= month <= last) }
  claim is_in_order(result)

  months = first.through(last)
  prove every month: YearMonth {
    if first <= month <= last { months[number(month) - number(first)] == month }
  }

  months
}

pub spec fn is_in_order(months: [YearMonth]) -> Bool {
  every j in 0..months.size {
    every i in 0..j { months[i] < months[j] }
  }
}
