// These tests run the real main on a simulated network, disk and clock.
import random
import tasks
import time { YearMonth }
import server/scenarios {
  checkpoint, power_loss, send_sigterm, set_disk_fault, start, wait, write_bytes,
}
import ./console { books_with, shows }
import ./months
import ./protocol

with scenarios

const token = "0123456789abcdef0123456789abcdef"
const add_cloud = "gift add cloud 250 2027-01-01 2027-06-30 */*"

// `books` are the files that the data folder starts with.
fn run_server(secret: Str, books: [(Str, [u8])], scenario: fn()) {
  settings: List<Text> = ["RUNWAY_TOKEN={secret}", "--listen", "127.0.0.1:8090"]
  paths = books.map(((name, _)) => "data/{name}")
  files = List.filled_by(paths.size, at => (paths[at][..], books[at].1))
  scenarios.run(main, settings: settings, files: files, scenario)
}

fn with_token(secret: Str, scenario: fn()) { run_server(secret, [], scenario) }

// The scenario starts in January 2027, with the connections a, b and c logged in.
fn with_server(scenario: fn()) {
  with_token(token, () => {
    for connection in ["a", "b", "c"] { log_in(connection) }
    expect is_ok(send("a", "begin 2027-01"))
    scenario()
  })
}

fn log_in(connection: Str) { expect send(connection, "login {token}") == "ok\n" }

// Sends a line on the named connection, which stays open. The reply is empty if none came.
fn send(connection: Str, line: Str) -> Text {
  write_bytes(connection, "{line}\n", 10s).bytes().utf8_lossy()
}

fn is_ok(reply: Str) -> Bool { reply.lines().last() == "ok" }

// Sends commands that all have to succeed.
fn enter(connection: Str, lines: [Str]) {
  for line in lines { expect is_ok(send(connection, line)) }
}

// The power fails, and then this connection logs in.
fn restart(connection: Str = "after") {
  power_loss()
  start([])
  log_in(connection)
}

// A change whose reply was lost may still be on its way to disk, and could land between two reads.
fn log_in_after(reply: Str) {
  if reply.is_empty() { wait(30s) }
  log_in("after")
}

// After these, January is closed and February is ready to be.
const entries: List<Text> = [
  add_cloud,
  "gift add spare 9 2027-06-01 2027-06-30 clinic/*",
  "service set web/site 100 2027-01",
  "service set web/mail 5 2027-03",
  "actual 2027-01 web/site 90",
  "close 2027-01",
  "actual 2027-02 web/site 80",
  "service set web/db 5 2027-02",
  "invoice 2027-02 web/db 6 cloud 4",
  "propose p web/shop 10 2027-02",
  "propose q web/site 110 2027-03",
  "propose q web/db 8 2027-03",
]

fn fill_books() { enter("a", entries) }

// One of each kind of change that those books allow.
const changes: List<Text> = [
  "gift add new 7 2027-01-01 2027-12-31 */*",
  "gift amend cloud 300 2027-01-01 2027-07-31 web/*",
  "gift remove spare",
  "service set web/site 120 2027-04",
  "service remove web/mail",
  "service rename web/site web/home",  // This has an actual, and the next an invoice.
  "service rename web/db clinic/db",
  "propose p web/site 50 2027-05",
  "accept p",
  "discard p",
  "actual 2027-02 web/site 81",
  "actual 2027-02 web/db 7",  // This replaces an invoice, and the next an actual.
  "invoice 2027-02 web/site 82 cloud 50",
  "close 2027-02",
]

test "without the token, the connection ends and nothing is read or changed" {
  with_server(() => {
    for line in ["gifts", add_cloud, "", "login", "login wrong", "login {token}x"] {
      reply = write_bytes("stranger {line}", "{line}\n{add_cloud}\ngifts\n", 1s)
      expect reply.bytes().starts_with("error denied") and reply.is_closed()
      expect reply.bytes().utf8_lossy().lines().size == 1
    }

    expect not send("a", "gifts").contains("cloud")
  })
}

test "what a stranger is told depends on neither the books nor how close the guess was" {
  with_server(() => {
    if each(false, true) { fill_books() }
    for line in [
      "gifts",
      "plan",
      "history",
      "review p",
      "month 2027-01",
      "reconcile",
      "help",
      token,
    ] + changes {
      expect send("stranger {line}", line) == "error denied: begin with login TOKEN\n"
    }

    for guess in ["x", token[..31], token[1..], "{token}0", token.upper_ascii(), "administrator"] {
      expect send("guesser {guess}", "login {guess}") == "error denied: wrong token\n"
    }
  })
}

test "a passphrase works as the token" {
  passphrase = "correct horse battery staple"
  with_token(passphrase, () => { expect send("a", "login {passphrase}") == "ok\n" })
}

test "whichever printable character the token has, it logs in, and only as it's written" {
  character = Char(u8(each(32..127)))
  secret = "one{character}two{character}{character}three"
  with_token(secret, () => {
    expect send("a", "login {secret}") == "ok\n"
    expect send("b", "  login \t{secret} \r") == "ok\n"
    for guess in ["one", "one{character}two{character}three", "{secret} four"] {
      expect send("guesser {guess}", "login {guess}") == "error denied: wrong token\n"
    }
  })
}

test "a silent stranger is dropped long before the administrator is" {
  with_server(() => {
    expect not write_bytes("stranger", "", 1s).is_closed()
    wait(2m)
    expect write_bytes("stranger", "", 1s).is_closed()
    expect is_ok(send("a", "gifts"))

    wait(27m)
    expect is_ok(send("b", "gifts"))
    wait(2m)
    expect write_bytes("c", "", 1s).is_closed()
  })
}

test "a half-sent line gets one minute, even after logging in" {
  with_server(() => {
    expect not write_bytes("a", "gif", 1s).is_closed()
    wait(55s)
    expect not write_bytes("a", "", 1s).is_closed()
    wait(5s)
    expect write_bytes("a", "", 1s).is_closed()
    expect is_ok(send("b", "gifts"))
  })
}

test "a typing mistake keeps the connection, and quit ends it" {
  with_server(() => {
    expect send("a", "\ngfits\r") == "error syntax: no such command; try help\n"
    expect is_ok(send("a", "help"))
    reply = write_bytes("a", "quit\ngifts\n", 1s)
    expect reply.bytes() == "ok\n" and reply.is_closed()
  })
}

const warning = "error conflict: an earlier command was refused; send close again to go ahead\n"

test "a pasted close waits if an earlier line was refused, on that connection only" {
  with_server(() => {
    pasted = send(
      "a",
      """
        service set web/site 100 2027-01
        gift add g 1,200 2027-01-01 2027-12-31 */*
        actual 2027-01 web/site 100
        close 2027-01
        """,
    )
    expect pasted.lines().map(line => line.cut(':').0)
      == ["ok", "error syntax", "ok", "error conflict"]
    expect pasted.ends_with(warning) and send("a", "month 2027-01").contains("is planned")

    expect is_ok(send("a", "gift add g 1200 2027-01-01 2027-12-31 */*"))
    expect shows(send("a", "close 2027-01"), ["web/site 100.00 100.00 0.00 g 100.00"])

    missing = "error conflict: enter the actual usage of web/site\n"
    expect send("a", "close 2027-02") == missing
    enter("a", ["actual 2027-02 web/site 100", "close 2027-02"])

    expect send("a", "gfit").starts_with("error syntax")
    expect is_ok(send("a", "actual 2027-03 web/site 100"))
    expect is_ok(send("b", "close 2027-03"))
    expect send("a", "close 2027-04") == warning
    expect send("a", "close 2027-04") == missing
  })
}

test "of two months that are pasted after a slip, neither closes" {
  with_server(() => {
    expect is_ok(send("a", "service set web/site 100 2027-01"))
    pasted = send(
      "a",
      """
        gfit
        actual 2027-01 web/site 100
        close 2027-01
        actual 2027-02 web/site 100
        close 2027-02
        """,
    )
    too_soon = "error conflict: close 2027-01 first\n"
    expect pasted == "error syntax: no such command; try help\nok\n{warning}{too_soon}{warning}"
    expect send("a", "history") == "  month  usage  credit  cash\nok\n"

    expect send("a", "close 2027-02") == too_soon
    expect shows(send("a", "close 2027-01"), ["2027-01 is closed", "total 100.00 0.00 100.00"])
  })
}

test "before the books begin, most queries are refused, and that calls for the warning too" {
  with_token(token, () => {
    log_in("a")
    expect send("a", "gifts") == "  gift  amount  starts  expires  covers\nok\n"
    expect send("a", "history") == "  month  usage  credit  cash\nok\n"

    not_begun = "error conflict: choose the first month with begin MONTH\n"
    for line in ["services", "proposals", "plan", "month 2027-01", "review p"] {
      expect send("a", line) == not_begun
    }

    expect send("a", "close 2027-01") == warning
    expect send("a", "close 2027-01") == not_begun
  })
}

const other_lines: List<Text> = [
  "",
  "gifts",
  "plan",
  "gfit",
  "close",
  "close 2027-13",
  "close 2027-01 now",
  "login {token}",
  "review nobody",
  "reconcile",
  "gift remove nobody",
  "begin 2027-01",
  "service set web/site 1 2026-12",
  "service set web/site 1 2099-01",
  "service set web/site 1 2030-01",
]

test "whatever was refused, that connection's next close gets the warning, and no other does" {
  var rng = random.new(each(0..20))
  with_server(() => {
    var open = YearMonth { year: 2027, month: 1 }, due_a_warning = Set<Text>()
    for _ in 0..40 {
      connection = ["a", "b"][rng.below(2)]
      match rng.below(12) {
        0..=3 => {
          month = months.after(open, [0, 0, -1, 1][rng.below(4)])
          reply = send(connection, "close {month}")
          is_warned = due_a_warning.swap_remove(connection)
          expect (reply == warning) == is_warned
          expect is_ok(reply) == (month == open and not is_warned)
          if is_ok(reply) { open = months.after(open) }
          expect send("c", "month {open}").contains("is planned")
        }
        4 => {
          scenarios.close(connection)
          log_in(connection)
          due_a_warning.swap_remove(connection)
        }
        5 => {
          set_disk_fault(:full)
          expect send(connection, add_cloud).starts_with("error unavailable")
          set_disk_fault(:ok)
          due_a_warning.add(connection)
        }
        else => {
          reply = send(connection, other_lines[rng.below(other_lines.size)])
          expect reply != warning
          if reply.starts_with("error ") { due_a_warning.add(connection) }
        }
      }
    }
  })
}

test "a line that's too long ends the connection" {
  with_server(() => {
    expect send("a", "x".repeat(5_000)) == "error limit: a line has 4096 bytes at most\n"
  })
}

test "a confirmed gift survives a power failure" {
  with_server(() => {
    expect is_ok(send("a", add_cloud))
    restart()
    expect send("after", "gifts").contains("cloud  250.00")
  })
}

test "a gift keeps the days that it had when a month closed, and days added later can go again" {
  with_server(() => {
    enter("a", [
      "begin 2027-03",
      "gift add y1 5000 2027-01-01 2027-03-14 */*",
      "service set web/site 400 2027-03",
      "actual 2027-03 web/site 310",
    ])

    march = send("a", "close 2027-03")
    expect shows(march, ["web/site 310.00 140.00 170.00 y1 140.00"])

    (shorten, refused) = (
      "gift amend y1 5000 2027-01-01 2027-03-13 */*",
      "error closed: y1 has paid for web/site in 2027-03\n",
    )
    for (line, reply) in [
      ("gift add y2 5000 2027-03-15 2028-03-14 */*", "ok\n"),
      (shorten, refused),
      ("gift amend y1 5000 2027-01-01 2027-03-31 */*", "ok\n"),
    ] {
      expect send("a", line) == reply and send("a", "month 2027-03") == march
    }

    restart()
    expect send("after", shorten) == refused
    expect is_ok(send("after", "gift amend y1 5000 2027-01-01 2027-03-14 */*"))
    expect send("after", "month 2027-03") == march
  })
}

// The program wrote these files before it prorated part months, from these commands:
//
//     begin 2027-01
//     gift add trial 500 2027-01-15 2027-02-14 */*
//     gift add health 100 2026-12-15 2027-02-14 clinic/*
//     service set web/site 280 2027-01
//     service set clinic/db 100 2027-01 2027-01
//     actual 2027-01 web/site 280
//     actual 2027-01 clinic/db 100
//     close 2027-01
const old_books: [(Str, [u8])] = embed "../test/old_books/"

fn with_saved(books: [(Str, [u8])], scenario: fn()) { run_server(token, books, scenario) }

test "old books keep their closed months, and their open ones are prorated" {
  with_saved(old_books, () => {
    log_in("a")
    january = send("a", "month 2027-01")
    expect shows(january, [
      "web/site 280.00 0.00 280.00",
      "clinic/db 100.00 100.00 0.00 health 100.00",
    ])
    expect shows(send("a", "month 2027-02"), ["web/site 280.00 140.00 140.00 trial 140.00"])
    expect shows(send("a", "plan"), ["credit wasted 360.00"])

    // A gift that paid for January had all of it, and one that paid nothing is bound to none.
    for dates in ["2027-01-02 2027-02-14", "2026-12-15 2027-01-30"] {
      expect send("a", "gift amend health 100 {dates} clinic/*").starts_with("error closed")
    }

    enter("a", [
      "gift amend health 100 2027-01-01 2027-01-31 clinic/*",
      "gift amend trial 500 2027-02-01 2027-02-14 */*",
      "actual 2027-02 web/site 280",
    ])

    expect send("a", "close 2027-02") == warning
    expect is_ok(send("a", "close 2027-02"))
    restart()
    expect send("after", "month 2027-01") == january
    expect shows(send("after", "history"), ["2027-02 280.00 140.00 140.00"])
  })
}

// The program wrote these files before it had invoices, from these commands:
//
//     begin 2027-01
//     gift add g 300 2027-01-01 2027-12-31 */*
//     service set clinic/db 100 2027-01
//     service set web/site 100 2027-01
//     actual 2027-01 clinic/db 100
//     actual 2027-01 web/site 100
//     close 2027-01
//     actual 2027-02 clinic/db 70
const books_before_invoices: [(Str, [u8])] = embed "../test/books_before_invoices/"

test "books from before invoices open, and take one for what their closed months left" {
  with_saved(books_before_invoices, () => {
    log_in("a")
    expect send("a", "month 2027-01") == protocol.success("""
      2027-01 is closed
      service     usage  credit  cash  gifts
      clinic/db  100.00  100.00  0.00  g 100.00
      web/site   100.00  100.00  0.00  g 100.00
      total      200.00  200.00  0.00
      """)
    expect send("a", "invoice 2027-02 web/site 120 g 100.01").starts_with("error conflict")
    expect is_ok(send("a", "invoice 2027-02 web/site 120 g 60"))
    expect send("a", "close 2027-02") == warning
    expect shows(send("a", "close 2027-02"), [
      "clinic/db 70.00 40.00 30.00 g 40.00",
      "web/site 120.00 60.00 60.00 g 60.00",
    ])
  })
}

// The program wrote these files before the open month took the first gifts, from these commands:
//
//     begin 2027-01
//     gift add april 400 2027-01-01 2027-04-30 */*
//     gift add may 500 2027-01-01 2027-05-31 */*
//     gift add september 300 2027-01-01 2027-09-30 web/*
//     service set clinic/db 100 2027-01
//     service set school/db 100 2027-01
//     service set web/site 100 2027-01
//     propose p web/site 50 2027-01
//     actual 2027-01 clinic/db 100
//     actual 2027-01 school/db 100
//     actual 2027-01 web/site 100
//     close 2027-01
//     actual 2027-02 web/site 120
const books_before_trades: [(Str, [u8])] = embed "../test/books_before_trades/"

test "a month that was closed on a later gift stays so, and a saved actual counts" {
  with_saved(books_before_trades, () => {
    log_in("a")
    january = send("a", "month 2027-01")
    expect shows(january, [
      "clinic/db 100.00 100.00 0.00 april 100.00",
      "school/db 100.00 100.00 0.00 april 100.00",
      "web/site 100.00 100.00 0.00 september 100.00",
    ])
    expect shows(send("a", "plan"), ["2027-02 320.00 320.00 0.00"])
    expect shows(send("a", "accept p"), [
      "resize web/site to 50.00 a month from 2027-01 (counts from 2027-03)",
    ])
    expect send("a", "month 2027-01") == january
  })
}

test "after a restart, an actual still counts in place of a newer estimate" {
  with_server(() => {
    enter("a", [
      "gift add g 300 2027-01-01 2027-12-31 */*",
      "service set web/site 100 2027-01 2027-03",
      "actual 2027-01 web/site 500",
      "service set web/site 50 2027-01 2027-01",
    ])

    restart()
    expect shows(send("after", "month 2027-01"), ["web/site 500.00 300.00 200.00 g 300.00"])
    expect shows(send("after", "plan"), [
      "first cash bill 200.00 in 2027-01",
      "cash through 2028-01 400.00",
    ])
  })
}

test "an invoice is closed as entered after a restart, and is still marked after another" {
  with_server(() => {
    enter("a", [
      "gift add cloud 900 2027-01-01 2027-12-31 */*",
      "gift add health 300 2027-01-01 2027-03-31 clinic/*",
      "service set clinic/db 100 2027-01",
      "invoice 2027-01 clinic/db 100 cloud 100",
    ])

    restart()
    january = send("after", "close 2027-01")
    expect shows(january, ["clinic/db 100.00 100.00 0.00 cloud 100.00"])
    expect january.ends_with("\n  invoiced: clinic/db\nok\n")
    expect shows(send("after", "plan"), ["cloud 2027-12-31 900.00 100.00 800.00 0.00"])

    restart("later")
    expect send("later", "month 2027-01") == january
  })
}

test "in old books, a service is renamed with its figure, and stays so after a restart" {
  with_saved(books_before_invoices, () => {
    log_in("a")
    january = send("a", "month 2027-01")
    expect send("a", "service rename clinic/db clinic/store") == "ok\n"

    restart()
    expect send("after", "services") == protocol.success("""
      service       2027-02  actual  later
      clinic/store   100.00   70.00
      web/site       100.00       -
      """)
    expect send("after", "month 2027-01") == january
  })
}

test "a mistyped service has its gift once it's renamed, and after a restart" {
  with_server(() => {
    enter("a", [
      "gift add health 600 2027-01-01 2027-12-31 clinic/*",
      "service set clinc/db 100 2027-01",
      "service set clinc/db 150 2027-04",
      "service rename clinc/db clinic/db",
    ])

    books = whole_books("a")
    restart()
    expect whole_books("after") == books
    expect shows(send("after", "plan"), ["first cash bill 150.00 in 2027-06", "credit wasted 0.00"])
  })
}

// Which of these commands are accepted when they come in this order, and the books that they leave.
fn outcome_of(lines: [Str]) -> (Set<Text>, List<Text>) {
  var state = books_with(entries), accepted = List<Text>()
  for line in lines {
    if not console.send(edit state, line).starts_with("error ") { accepted.push(line) }
  }

  (Set.of(accepted), whole_books_after(entries + accepted))
}

test "when a rename races another command, the books are as if one had come first" {
  rename = "service rename web/db clinic/db"
  rival = each(
    "service rename web/db web/store",
    "service rename web/site clinic/db",
    "service set web/db 9 2027-03",
    "propose p clinic/db 9 2027-03",
    "accept q",
    "actual 2027-02 web/db 7",
    "gift amend cloud 250 2027-01-01 2027-06-30 web/*",
    "close 2027-02",
  )
  with_server(() => {
    fill_books()
    (renaming, other) =
      simulate(only: [], () => tasks.all(() => send("a", rename), () => send("b", rival)))
    accepted = [(rename, renaming), (rival, other)].filter(((_, reply)) => is_ok(reply))
    outcome = (Set.of(accepted.map(((line, _)) => copy line)), whole_books("c"))
    expect outcome == outcome_of([rename, rival]) or outcome == outcome_of([rival, rename])
  })
}

test "when an invoice races another use of its gift, only one of them happens" {
  rival = each(
    "invoice 2027-01 web/shop 60 cloud 50.01",
    "gift amend cloud 199.99 2027-01-01 2027-06-30 */*",
    "gift remove cloud",
    "close 2027-01",
  )
  with_server(() => {
    prepare_january()
    expect is_ok(send("a", "service set web/shop 0 2027-01"))
    (invoice, other) = simulate(
      only: [],
      () => tasks.all(
        () => send("a", "invoice 2027-01 web/site 310 cloud 200"),
        () => send("b", rival),
      ),
    )

    // A close is the exception, since it goes ahead with the invoice if that came first.
    expect if rival == "close 2027-01" { is_ok(other) } else { is_ok(invoice) != is_ok(other) }
    january = send("c", "month 2027-01")
    expect is_ok(january)
    expect shows(january, ["web/site 310.00 200.00 110.00 cloud 200.00"]) == is_ok(invoice)
  })
}

test "when clients enter the same gift at once, it's counted once" {
  with_server(() => {
    replies =
      simulate(only: [], () => tasks.map(["a", "b", "c"], client => send(client, add_cloud)))
    expect replies.count(reply => is_ok(reply)) == 1
    expect replies.count(reply => reply.starts_with("error conflict")) == 2
  })
}

fn prepare_january() {
  enter("a", [add_cloud, "service set web/site 100 2027-01", "actual 2027-01 web/site 300"])
}

test "when two clients close a month as a gift arrives, it's closed once and stays as shown" {
  with_server(() => {
    prepare_january()
    (first, second, gift) = simulate(
      only: [],
      () => tasks.all(
        () => send("a", "close 2027-01"),
        () => send("b", "close 2027-01"),
        () => send("c", "gift add late 50 2027-01-01 2027-01-31 */*"),
      ),
    )
    expect is_ok(first) != is_ok(second) and is_ok(gift)

    statement = if is_ok(first) { first } else { second }
    expect send("c", "month 2027-01") == statement
    wasted = if statement.contains("late 50.00") { "0.00" } else { "50.00" }
    expect shows(send("c", "plan"), ["credit wasted {wasted}"])
  })
}

test "when a proposal is accepted and discarded at once, only one of them happens" {
  with_server(() => {
    expect is_ok(send("a", "propose p web/shop 10 2027-01"))
    (accept, discard) =
      simulate(only: [], () => tasks.all(() => send("a", "accept p"), () => send("b", "discard p")))
    expect is_ok(accept) != is_ok(discard)
    expect send("c", "services").contains("web/shop") == is_ok(accept)
  })
}

test "when proposals are accepted at once, each reply is its review just as it went in" {
  with_server(() => {
    expect is_ok(send("a", "gift add g 100 2027-01-01 2027-12-31 */*"))
    clients = ["a", "b", "c"]
    for name in clients {
      expect is_ok(send(name, "propose {name} web/{name} 100 2027-01 2027-01"))
    }

    replies = simulate(only: [], () => tasks.map(clients, name => send(name, "accept {name}")))
    expect replies.all(reply => is_ok(reply))
    for cash in ["0.00 0.00 0.00", "0.00 100.00 +100.00", "100.00 200.00 +100.00"] {
      expect replies.count(reply => shows(reply, ["cash through 2028-01 {cash}"])) == 1
    }
  })
}

test "whatever fails, a month is closed whole or not at all, and a confirmed close is kept" {
  with_server(() => {
    prepare_january()
    reply = simulate(() => send("a", "close 2027-01"))

    log_in_after(reply)
    (history, plan) = (send("after", "history"), send("after", "plan"))
    if history.contains("2027-01") {
      expect shows(history, ["2027-01 300.00 250.00 50.00"])
      expect shows(plan, ["cloud 2027-06-30 250.00 250.00 0.00 0.00"])
      expect not reply.starts_with("error unavailable")
    } else {
      expect shows(plan, ["cloud 2027-06-30 250.00 0.00 250.00 0.00"])
      expect shows(send("after", "services"), ["web/site 100.00 300.00"])
      expect not is_ok(reply)
    }
  })
}

const listings: List<Text> = ["gifts", "services", "proposals", "history", "plan"]

fn whole_books(connection: Str) -> List<Text> { listings.map(line => send(connection, line)) }

// What those listings show after these commands, when nothing goes wrong.
fn whole_books_after(lines: [Str]) -> List<Text> {
  var state = books_with(lines)
  listings.map(line => protocol.success(console.send(edit state, line)))
}

test "every kind of change survives a power failure once it's confirmed" {
  change = changes[each(0..changes.size)]
  with_server(() => {
    fill_books()
    expect is_ok(send("a", change))
    restart()
    expect whole_books("after") == whole_books_after(entries + [change])
    expect whole_books("after") != whole_books_after(entries)
  })
}

test "whatever fails, every kind of change is made whole or not at all, as its reply says" {
  set_time_limit(120s)
  change = changes[each(0..changes.size)]
  with_server(() => {
    fill_books()
    reply = simulate(() => send("a", change))

    log_in_after(reply)
    books = whole_books("after")
    if books == whole_books_after(entries) {
      expect not is_ok(reply)
    } else {
      expect books == whole_books_after(entries + [change])
      expect not reply.starts_with("error ") or reply.starts_with("error uncertain")
    }
  })
}

test "whatever fails, the first month is chosen as its reply says" {
  with_token(token, () => {
    log_in("a")
    reply = simulate(() => send("a", "begin 2027-01"))

    log_in_after(reply)
    books = whole_books("after")
    if books == whole_books_after([]) {
      expect not reply.starts_with("error ") or reply.starts_with("error uncertain")
    } else {
      expect books.last() == "error conflict: choose the first month with begin MONTH\n"
      expect not is_ok(reply)
    }
  })
}

// Each of these has already edited its draft when it's refused.
test "a command that's refused partway leaves nothing behind, even after a restart" {
  with_server(() => {
    for n in 0..199 { expect is_ok(send("a", "service set old/{n} 0 2027-01")) }
    for n in 0..200 {
      expect is_ok(send("a", "gift add {n} 1 2027-01-01 2027-01-31 */*"))
    }

    for name in ["fits", "spills"] { expect is_ok(send("a", "propose p new/{name} 1 2027-01")) }

    books = whole_books("a")
    for line in ["accept p", add_cloud] { expect send("a", line).starts_with("error limit") }
    expect send("a", "invoice 2027-01 old/0 2 0 1.01").starts_with("error conflict")
    expect whole_books("b") == books

    expect is_ok(send("a", "service set old/0 0 2027-01"))  // A later save doesn't carry it along.
    restart()
    expect whole_books("after") == books
  })
}

test "when a gift is narrowed or removed as its month closes, only what fits happens" {
  change = each("gift amend cloud 250 2027-01-01 2027-06-30 clinic/*", "gift remove cloud")
  with_server(() => {
    prepare_january()
    (closing, changing) =
      simulate(only: [], () => tasks.all(() => send("a", "close 2027-01"), () => send("b", change)))
    if is_ok(changing) {
      expect shows(closing, ["total 300.00 0.00 300.00"])
    } else {
      expect changing.starts_with("error closed") and shows(closing, ["total 300.00 250.00 50.00"])
    }
  })
}

test "a change that can't be saved is reported, and isn't visible" {
  with_server(() => {
    set_disk_fault(:full)
    expect send("a", add_cloud) == "error unavailable: the change could not be saved\n"
    expect not send("b", "gifts").contains("cloud")

    set_disk_fault(:ok)
    expect is_ok(send("a", add_cloud))
  })
}

test "a shutdown doesn't wait for an idle client" {
  with_server(() => {
    expect is_ok(send("a", "gifts"))
    since = checkpoint()
    send_sigterm()
    expect since.exit_codes() == [0]
    expect checkpoint().at - since.at < 1000
  })
}
