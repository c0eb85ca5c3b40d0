// Amounts are whole cents inside the program, and dollars on the console.

type Dollars = Decimal(2)

// Ten billion dollars, which leaves room to add up every charge of the largest plan.
pub const max_cents = 1_000_000_000_000

pub type Cents = Int where 0 <= it <= max_cents

// `Dollars.read` alone would take +50, 12e4 and 25.000, which may not mean what it makes of them.
pub fn parse(word: Str) -> Cents? {
  is_plain = word.bytes.all(c => c is '0'..='9' | '.')
  places = word.cut('.').1 else ""
  if not is_plain or places.size > 2 { return none }
  Cents.of((try Dollars.read(word)).units)
}

pub fn dollars(cents: Int) -> Text { Dollars.units(cents).text() }

expect parse("12") == 1200 and parse("12.5") == 1250 and parse("0.07") == 7
expect parse("10000000000") == max_cents
expect parse(each("", "-1", "1.005", "1,000", "ten", "10000000000.01")) is none
expect dollars(120_050) == "1200.50" and dollars(-5) == "-0.05"
