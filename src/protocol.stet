// Parses a line into a request, and lays out a reply.
import time { Date }
import unicode
import ./gifts { Gift }
import ./money { Cents }
import ./names { Name, Pattern }
import ./refusal { Refusal }

const max_patterns = 32

pub type Request = query(Query) | command(Command) | quit

pub type Query = help | gifts

pub type Command = | add_gift(name: Name, gift: Gift)

const forms: List<(Text, Text)> = [
  ("gift add NAME AMOUNT STARTS EXPIRES PATTERN...", "enter a gift"),
  ("gifts", "list the gifts"),
  ("help", "list the commands"),
  ("quit", "disconnect"),
]

pub fn help() -> Text {
  unicode.format_table(forms.map(((form, meaning)) => [form, meaning]), [])
}

// ## Requests

pub fn parse(line: Str) -> Request {
  words = line.words().list()
  match words[..] {
    ["gift", "add", name, amount, starts, expires, ..] =>
      :command(:add_gift(parse_name(name), parse_gift(amount, starts, expires, words[6..])))
    ["gifts"] => :query(:gifts)
    ["help"] => :query(:help)
    ["quit"] => :quit
    else => fail Refusal(:syntax, hint(line))
  }
}

fn hint(line: Str) -> Text {
  similar =
    forms.map(((form, _)) => form).filter(form => form.words().first() == line.words().first())
  if similar.is_empty() { "no such command; try help" } else { "write {similar.join(", or ")}" }
}

fn parse_gift(amount: Str, first_day: Str, last_day: Str, patterns: [Str]) -> Gift {
  (starts, expires) = (parse_date(first_day), parse_date(last_day))
  if expires < starts {
    fail Refusal(:syntax, "a gift can't expire before it starts")
  }

  if patterns.is_empty() {
    fail Refusal(:syntax, "say what the gift covers, or */* for anything")
  }

  if patterns.size > max_patterns {
    fail Refusal(:limit, "a gift has {max_patterns} patterns at most")
  }

  Gift { amount: parse_amount(amount), starts, expires, purpose: patterns.map(parse_pattern) }
}

fn parse_name(word: Str) -> Name {
  Name.of(word) else fail Refusal(:syntax, "a name is 1 to 40 of a-z 0-9 - _ .")
}

fn parse_pattern(word: Str) -> Pattern {
  Pattern.parse(word)
    else fail Refusal(:syntax, "a pattern looks like clinic/db, clinic/*, */db or */*")
}

fn parse_amount(word: Str) -> Cents {
  money.parse(word)
    else fail Refusal(:syntax, "an amount is from 0.00 to {money.dollars(money.max_cents)}")
}

fn parse_date(word: Str) -> Date {
  Date.parse(word) else fail Refusal(:syntax, "a date is a real day, written like 2027-01-31")
}

// ## Replies

// The body's lines are indented, so the first line that isn't always ends the reply.
pub fn success(body: Str) -> Text { body.lines().map(line => "  {line}\n").join("") + "ok\n" }

pub fn failure(reason: Refusal) -> Text { "error {reason.code.name}: {reason.message}\n" }

expect success("") == "ok\n"
expect success("ok\n\nerror\n") == "  ok\n  \n  error\nok\n"
