// Runs the built server with the largest books that it allows, and then kills and restarts it.
// Every reply has to come within ten seconds.
import exec
import net
import settings
import server/listener

const token = "0123456789abcdef0123456789abcdef"
const count = 200  // Of gifts, and of services.

// Returns the reply's body with its padding squeezed out, and panics if the command is refused.
fn send(edit connection: listener.Connection, command: Str) -> Text {
  deadline = Clock.monotonic() + 10s
  connection.send("{command}\n")
  var body = ""
  loop {
    line = connection.read_line(100_000).utf8_lossy()
    if Clock.monotonic() > deadline {
      Log.line("{command}: over ten seconds")
      panic("a reply was late")
    }

    if line == "ok" { return body }
    if not line.starts_with("  ") {
      Log.line("{command}: {line}")
      panic("a command was refused")
    }

    body.add("{line.words().list().join(" ")}\n")
  }
}

fn expect_line(edit connection: listener.Connection, command: Str, wanted: Str) {
  if send(edit connection, command).lines().has(wanted) { return }
  Log.line("{command}: no line {wanted}")
  panic("a reply was wrong")
}

fn service(n: Int) -> Text { "{"p".repeat(40)}/{n.zero_pad(40)}" }

// Each gift covers 32 neighboring services. Together they hold exactly ten years' usage, so the
// plan gets that far only by reassigning along long chains.
fn fill_books(edit connection: listener.Connection) {
  _ = send(edit connection, "begin 2027-01")
  for n in 0..count {
    purpose = List.filled_by(32, step => service((n + step) % count)).join(" ")
    _ = send(edit connection, "gift add {n.zero_pad(3)} 12000 2027-01-01 2037-01-31 {purpose}")
    _ = send(edit connection, "service set {service(n)} 100 2027-01")
    _ = send(edit connection, "actual 2027-01 {service(n)} 100")
  }

  expect_line(edit connection, "plan", "first cash bill 20000.00 in 2037-01")
  expect_line(
    edit connection,
    "propose p {service(0)} 100.01 2027-02 2027-02",
    "it begins to cost real money in 2036-12",
  )
  expect_line(edit connection, "month 2036-12 p", "total 20000.00 19999.99 0.01")
  expect_line(edit connection, "close 2027-01", "total 20000.00 20000.00 0.00")
}

fn check_books(edit connection: listener.Connection) {
  expect_line(edit connection, "history", "2027-01 20000.00 20000.00 0.00")
  expect_line(edit connection, "plan", "first cash bill 20000.00 in 2037-01")
  expect_line(edit connection, "accept p", "it begins to cost real money in 2036-12")
  expect_line(edit connection, "plan", "first cash bill 0.01 in 2036-12")
}

// Two days in mid-month, which are closer together for each later gift.
fn dates(n: Int) -> Text {
  days = [n * 60 / count, 120 - n * 60 / count].map(month => {
    "{2027 + month / 12}-{(month % 12 + 1).zero_pad(2)}-{(2 + n % 26).zero_pad(2)}"
  })

  days.join(" ")
}

// Each gift covers every service, by its last pattern, and no two gifts start or expire on the same
// day. So every service's months are cut in 400 places. Only the first and last months owe cash.
fn try_part_months(edit connection: listener.Connection) {
  _ = send(edit connection, "begin 2027-01")
  misses = List.filled_by(31, step => service(count + step)).join(" ")
  for n in 0..count {
    _ = send(edit connection, "gift add {n.zero_pad(3)} 50000 {dates(n)} {misses} */*")
    _ = send(edit connection, "service set {service(n)} 31 2027-01")
    _ = send(edit connection, "actual 2027-01 {service(n)} 62")
  }

  // The gifts run from 2 January 2027 through 5 January 2037.
  expect_line(edit connection, "plan", "cash through 2037-02 11800.00")
  expect_line(
    edit connection,
    "propose p {service(0)} 62 2027-02",
    "it begins to cost real money in 2037-01",
  )
  expect_line(edit connection, "month 2037-01 p", "total 6231.00 1005.00 5226.00")

  // Gift 000 has all but the first day of January, and an invoice may draw on it for that day too.
  for n in 0..count {
    _ = send(edit connection, "invoice 2027-01 {service(n)} 62 000 62")
  }

  expect_line(edit connection, "reconcile", "cash through 2037-02 11800.00 11400.00 -400.00")
  for n in 0..count { _ = send(edit connection, "actual 2027-01 {service(n)} 62") }

  // Now gift 000 goes on one early bill, and has to hand a little of that to 003 for each later
  // one.
  for n in 0..count {
    (amount, purpose) = match n {
      0 => ("3000000", "*/*")
      3 => ("9000000", service(0))
      else => ("0.01", "*/*")
    }

    _ = send(edit connection, "gift amend {n.zero_pad(3)} {amount} {dates(n)} {purpose}")
  }

  _ = send(edit connection, "service set {service(0)} 3000000 2027-02 2027-02")
  expect_line(edit connection, "plan", "cash through 2037-02 12396.98")
  expect_line(edit connection, "month 2027-01", "total 12400.00 12000.00 400.00")
  expect_line(edit connection, "close 2027-01", "total 12400.00 12000.00 400.00")
  expect_line(edit connection, "accept p", "resize {service(0)} to 62.00 a month from 2027-02")
}

// Every service's invoice draws a dollar from each of 32 gifts, and leaves the rest in cash.
fn enter_invoices(edit connection: listener.Connection, month: Str, usage: Int) {
  for n in 0..count {
    draws = List.filled_by(32, step => "{((n + count - step) % count).zero_pad(3)} 1").join(" ")
    _ = send(edit connection, "invoice {month} {service(n)} {usage} {draws}")
  }
}

// Each gift keeps the 68.00 that February's invoices didn't draw, which goes on the last month.
fn invoice_books(edit connection: listener.Connection) {
  enter_invoices(edit connection, "2027-02", 100)
  expect_line(edit connection, "plan", "first cash bill 13600.00 in 2027-02")
  expect_line(
    edit connection,
    "reconcile",
    "first cash bill 20000.00 in 2037-01 13600.00 in 2027-02",
  )
  expect_line(edit connection, "month 2037-01", "total 20000.00 13600.00 6400.00")
  expect_line(
    edit connection,
    "propose q {service(0)} 101 2027-02 2027-03",
    "it begins to cost real money in 2037-01",
  )
  _ = send(edit connection, "gift amend 000 12000 2027-01-01 2037-01-31 */*")
  expect_line(edit connection, "close 2027-02", "total 20000.00 6400.00 13600.00")
}

// The largest rename rewrites an invoice on 32 gifts, and every change of every proposal.
fn rename_in_full_books(edit connection: listener.Connection) {
  _ = send(edit connection, "begin 2027-01")
  for n in 0..100 {
    for _ in 0..50 {
      _ = send(edit connection, "propose {n.zero_pad(40)} {service(0)} 101 2027-02")
    }
  }

  misses = List.filled_by(31, step => service(count + 1 + step)).join(" ")
  for n in 0..count {
    _ = send(edit connection, "gift add {n.zero_pad(3)} 12000 2027-01-01 2027-12-31 {misses} */*")
    _ = send(edit connection, "service set {service(n)} 100 2027-01")
  }

  enter_invoices(edit connection, "2027-01", 90)
  _ = send(edit connection, "service rename {service(0)} {service(count)}")
}

fn check_rename(edit connection: listener.Connection) {
  expect_line(edit connection, "services", "{service(count)} 100.00 90.00")
  if send(edit connection, "proposals").count("resize {service(count)} to") != 100 * 50 {
    panic("a proposal wasn't renamed")
  }

  expect_line(edit connection, "close 2027-01", "total 18000.00 6400.00 11600.00")
}

// The first 50 gifts can pay for January only if they hand on all ten years' later usage, the web
// services' to the last 100 gifts and the clinic's to the 50 between.
fn trade_every_charge(edit connection: listener.Connection) {
  _ = send(edit connection, "begin 2027-01")
  for n in 0..count {
    terms = match n {
      0..=49 => "12000 2027-01-01 2037-01-31 */*"
      50..=99 => "12000 2027-01-01 2037-01-31 clinic/*"
      else => "6000 2027-01-01 2037-01-31 web/*"
    }

    _ = send(edit connection, "gift add {n.zero_pad(3)} {terms}")
  }

  for n in 0..count / 2 {
    _ = send(edit connection, "service set web/{n} 100 2027-02 2032-01")
    _ = send(edit connection, "service set clinic/{n} 100 2032-02 2037-01")
    _ = send(edit connection, "actual 2027-01 clinic/{n} 6000")
  }

  expect_line(edit connection, "close 2027-01", "total 600000.00 600000.00 0.00")
  plan = send(edit connection, "plan")
  for n in 0..50 {
    if not plan.lines().has("{n.zero_pad(3)} 2037-01-31 12000.00 12000.00 0.00 0.00") {
      panic("January passed over a gift")
    }
  }

  expect_line(edit connection, "plan", "first cash bill none")
}

type Stage = fill | restart | invoices | part_months | rename | renamed | trades

fn main() {
  program = Env.get("PROGRAM") else panic("PROGRAM isn't set")
  port = settings.port("PORT") else panic("PORT isn't set")
  for stage in Stage.all {
    command = exec.any_program("env", [
      "RUNWAY_TOKEN={token}",
      copy Str(program),
      "--listen",
      "127.0.0.1:{port}",
      "--data",
      match stage {
        :fill | :restart | :invoices => "data"
        :part_months => "parts"
        :rename | :renamed => "renames"
        :trades => "trades"
      },
    ])
    :started(server) = exec.start(command, exec.Start { output: :pipe, error: :inherit })
      else panic("the server didn't start")
    if Exec.stream(server, :output)?.next() is none { panic("the server didn't start") }

    socket = net.connect("127.0.0.1", port)
    var connection = listener.wrap_outgoing(socket.id(), 60s)
    _ = send(edit connection, "login {token}")
    match stage {
      :fill => fill_books(edit connection)
      :restart => check_books(edit connection)
      :invoices => invoice_books(edit connection)
      :part_months => try_part_months(edit connection)
      :rename => rename_in_full_books(edit connection)
      :renamed => check_rename(edit connection)
      :trades => trade_every_charge(edit connection)
    }

    if stage is :fill | :rename {
      _ = exec.stop(server, :kill, 20s)
    } else if exec.stop(server, :term, 20s) is not :exited(0) {
      panic("the server didn't stop cleanly")
    }
  }
}
