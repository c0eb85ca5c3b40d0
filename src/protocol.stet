// Parses a line into a request, and lays out a reply.
import time { Date, YearMonth }
import unicode
import ./gifts { Gift }
import ./invoices { Draw }
import ./money { Cents }
import ./names { Name, Pattern, ServiceId }
import ./proposals { Change }
import ./refusal { Refusal }
import ./usage { Estimate }

const max_patterns = 32
const max_draws = 32

pub type Request = query(Query) | command(Command) | quit

pub type Query =
  | help
  | gifts
  | services
  | plan(proposal: Name?)
  | month(month: YearMonth, proposal: Name?)
  | proposals
  | review(name: Name)
  | reconcile
  | history

pub type Command =
  | begin(month: YearMonth)
  | add_gift(name: Name, gift: Gift)
  | amend_gift(name: Name, terms: Gift)
  | remove_gift(name: Name)
  | set_usage(service: ServiceId, estimate: Estimate)
  | remove_service(service: ServiceId)
  | rename_service(from: ServiceId, to: ServiceId)
  | propose(name: Name, change: Change)
  | accept(name: Name)
  | discard(name: Name)
  | record_actual(month: YearMonth, service: ServiceId, amount: Cents)
  | record_invoice(month: YearMonth, service: ServiceId, usage: Cents, draws: List<Draw>)
  | close(month: YearMonth)

const forms: List<(Text, Text)> = [
  ("begin MONTH", "choose the first month of the books"),
  ("gift add NAME AMOUNT STARTS EXPIRES PATTERN...", "enter a gift"),
  ("gift amend NAME AMOUNT STARTS EXPIRES PATTERN...", "replace its terms"),
  ("gift remove NAME", "remove one that has paid nothing"),
  ("gifts", "list the gifts"),
  ("service set SERVICE AMOUNT FROM [THROUGH]", "enter its expected monthly usage"),
  ("service remove SERVICE", "drop it from the open months"),
  ("service rename OLD NEW", "give it another project or name"),
  ("services", "list the services"),
  ("plan [PROPOSAL]", "show the first cash bill, the waste and each month"),
  ("month MONTH [PROPOSAL]", "show which gift pays for what"),
  ("propose PROPOSAL SERVICE AMOUNT FROM [THROUGH]", "open a proposal, or add to one"),
  ("review PROPOSAL", "compare it with the current plan"),
  ("accept PROPOSAL", "put its changes in the books"),
  ("discard PROPOSAL", "forget it"),
  ("proposals", "list the open proposals"),
  ("actual MONTH SERVICE AMOUNT", "enter what it really used"),
  ("invoice MONTH SERVICE USAGE [GIFT AMOUNT]...", "enter its usage and what the provider drew"),
  ("reconcile", "compare the invoices with our own choice of payers"),
  ("close MONTH", "settle the month by its actual usage, for good"),
  ("history", "list the closed months"),
  ("help", "list the commands"),
  ("quit", "disconnect"),
]

pub fn help() -> Text {
  unicode.format_table(forms.map(((form, meaning)) => [form, meaning]), [])
}

// ## Requests

pub fn parse(line: Str) -> Request {
  words = line.words().list()
  match words[..] {
    ["begin", month] => :command(:begin(parse_month(month)))
    ["gift", "add", name, amount, starts, expires, ..] =>
      :command(:add_gift(parse_name(name), parse_gift(amount, starts, expires, words[6..])))
    ["gift", "amend", name, amount, starts, expires, ..] =>
      :command(:amend_gift(parse_name(name), parse_gift(amount, starts, expires, words[6..])))
    ["gift", "remove", name] => :command(:remove_gift(parse_name(name)))
    ["gifts"] => :query(:gifts)
    ["service", "set", service, amount, from, ..] if words.size <= 6 =>
      :command(:set_usage(parse_service(service), parse_estimate(amount, from, words.get(5))))
    ["service", "remove", service] => :command(:remove_service(parse_service(service)))
    ["service", "rename", from, to] =>
      :command(:rename_service(parse_service(from), parse_service(to)))
    ["services"] => :query(:services)
    ["plan"] => :query(:plan(none))
    ["plan", name] => :query(:plan(parse_name(name)))
    ["month", month] => :query(:month(parse_month(month), none))
    ["month", month, name] => :query(:month(parse_month(month), parse_name(name)))
    ["propose", name, service, amount, from, ..] if words.size <= 6 => {
      change = Change {
        service: parse_service(service),
        estimate: parse_estimate(amount, from, words.get(5)),
      }

      :command(:propose(parse_name(name), change))
    }
    ["review", name] => :query(:review(parse_name(name)))
    ["accept", name] => :command(:accept(parse_name(name)))
    ["discard", name] => :command(:discard(parse_name(name)))
    ["proposals"] => :query(:proposals)
    ["actual", month, service, amount] =>
      :command(:record_actual(parse_month(month), parse_service(service), parse_amount(amount)))
    ["invoice", month, service, usage, ..] => :command(
      :record_invoice(
        parse_month(month),
        parse_service(service),
        parse_amount(usage),
        parse_draws(words[4..]),
      )
    )
    ["reconcile"] => :query(:reconcile)
    ["close", month] => :command(:close(parse_month(month)))
    ["history"] => :query(:history)
    ["help"] => :query(:help)
    ["quit"] => :quit
    else => fail Refusal(:syntax, hint(line))
  }
}

fn hint(line: Str) -> Text {
  similar =
    forms.map(((form, _)) => form).filter(form => form.words().first() == line.words().first())
  if similar.is_empty() { "no such command; try help" } else { "write {similar.join(", or ")}" }
}

fn parse_gift(amount: Str, first_day: Str, last_day: Str, patterns: [Str]) -> Gift {
  (starts, expires) = (parse_date(first_day), parse_date(last_day))
  if expires < starts {
    fail Refusal(:syntax, "a gift can't expire before it starts")
  }

  if patterns.is_empty() {
    fail Refusal(:syntax, "say what the gift covers, or */* for anything")
  }

  if patterns.size > max_patterns {
    fail Refusal(:limit, "a gift has {max_patterns} patterns at most")
  }

  Gift { amount: parse_amount(amount), starts, expires, purpose: patterns.map(parse_pattern) }
}

fn parse_estimate(amount: Str, first: Str, last: Str?) -> Estimate {
  (from, through) = (parse_month(first), last.map(word => parse_month(word)))
  if (through else from) < from { fail Refusal(:syntax, "usage can't end before it starts") }
  Estimate { amount: parse_amount(amount), from, through }
}

fn parse_draws(words: [Str]) -> List<Draw> {
  var draws = List<Draw>()
  for pair in words.chunks(2) {
    gift = parse_name(pair[0])
    amount = parse_amount(pair.get(1) else fail Refusal(:syntax, "say how much {gift} paid"))
    if amount == 0 {
      fail Refusal(:syntax, "leave out {gift}, since it paid nothing")
    }

    if draws.any(draw => draw.gift == gift) { fail Refusal(:syntax, "{gift} is named twice") }
    draws.push(Draw { gift, amount })
  }

  if draws.size > max_draws {
    fail Refusal(:limit, "an invoice has {max_draws} gifts at most")
  }

  draws
}

fn parse_service(word: Str) -> ServiceId {
  ServiceId.parse(word) else fail Refusal(:syntax, "a service is project/name, like clinic/db")
}

fn parse_name(word: Str) -> Name {
  Name.of(word) else fail Refusal(:syntax, "a name is 1 to 40 of a-z 0-9 - _ .")
}

fn parse_pattern(word: Str) -> Pattern {
  Pattern.parse(word)
    else fail Refusal(:syntax, "a pattern looks like clinic/db, clinic/*, */db or */*")
}

fn parse_amount(word: Str) -> Cents {
  money.parse(word) else fail Refusal(
    :syntax,
    "an amount is written like 1200.50, up to {money.dollars(money.max_cents)}",
  )
}

fn parse_date(word: Str) -> Date {
  Date.parse(word) else fail Refusal(:syntax, "a date is a real day, written like 2027-01-31")
}

fn parse_month(word: Str) -> YearMonth {
  YearMonth.parse(word) else fail Refusal(:syntax, "a month is written like 2027-01")
}

// ## Replies

// The body's lines are indented, so the first line that isn't always ends the reply.
pub fn success(body: Str) -> Text { body.lines().map(line => "  {line}\n").join("") + "ok\n" }

pub fn failure(reason: Refusal) -> Text { "error {reason.code.name}: {reason.message}\n" }

expect success("") == "ok\n"
expect success("ok\n\nerror\n") == "  ok\n  \n  error\nok\n"
