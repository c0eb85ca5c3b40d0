// The warning that a close gets after another line has been refused.
import random
import time { YearMonth }
import server/scenarios { set_disk_fault }
import ../console { shows }
import ../main { add_cloud, enter, is_ok, log_in, send, token, warning, with_server, with_token }
import ../months

with scenarios

test "a pasted close waits if an earlier line was refused, on that connection only" {
  with_server(() => {
    pasted = send(
      "a",
      """
        service set web/site 100 2027-01
        gift add g 1,200 2027-01-01 2027-12-31 */*
        actual 2027-01 web/site 100
        close 2027-01
        """,
    )
    expect pasted.lines().map(line => line.cut(':').0)
      == ["ok", "error syntax", "ok", "error conflict"]
    expect pasted.ends_with(warning) and send("a", "month 2027-01").contains("is planned")

    expect is_ok(send("a", "gift add g 1200 2027-01-01 2027-12-31 */*"))
    expect shows(send("a", "close 2027-01"), ["web/site 100.00 100.00 0.00 g 100.00"])

    missing = "error conflict: enter the actual usage of web/site\n"
    expect send("a", "close 2027-02") == missing
    enter("a", ["actual 2027-02 web/site 100", "close 2027-02"])

    expect send("a", "gfit").starts_with("error syntax")
    expect is_ok(send("a", "actual 2027-03 web/site 100"))
    expect is_ok(send("b", "close 2027-03"))
    expect send("a", "close 2027-04") == warning
    expect send("a", "close 2027-04") == missing
  })
}

test "of two months that are pasted after a slip, neither closes" {
  with_server(() => {
    expect is_ok(send("a", "service set web/site 100 2027-01"))
    pasted = send(
      "a",
      """
        gfit
        actual 2027-01 web/site 100
        close 2027-01
        actual 2027-02 web/site 100
        close 2027-02
        """,
    )
    too_soon = "error conflict: close 2027-01 first\n"
    expect pasted == "error syntax: no such command; try help\nok\n{warning}{too_soon}{warning}"
    expect send("a", "history") == "  month  usage  credit  cash\nok\n"

    expect send("a", "close 2027-02") == too_soon
    expect shows(send("a", "close 2027-01"), ["2027-01 is closed", "total 100.00 0.00 100.00"])
  })
}

test "before the books begin, most queries are refused, and that calls for the warning too" {
  with_token(token, () => {
    log_in("a")
    expect send("a", "gifts") == "  gift  amount  starts  expires  covers\nok\n"
    expect send("a", "history") == "  month  usage  credit  cash\nok\n"

    not_begun = "error conflict: choose the first month with begin MONTH\n"
    for line in ["services", "proposals", "plan", "month 2027-01", "review p"] {
      expect send("a", line) == not_begun
    }

    expect send("a", "close 2027-01") == warning
    expect send("a", "close 2027-01") == not_begun
  })
}

const other_lines: List<Text> = [
  "",
  "gifts",
  "plan",
  "gfit",
  "close",
  "close 2027-13",
  "close 2027-01 now",
  "login {token}",
  "review nobody",
  "reconcile",
  "gift remove nobody",
  "begin 2027-01",
  "service set web/site 1 2026-12",
  "service set web/site 1 2099-01",
  "service set web/site 1 2030-01",
]

test "whatever was refused, that connection's next close gets the warning, and no other does" {
  var rng = random.new(each(0..20))
  with_server(() => {
    var open = YearMonth { year: 2027, month: 1 }, due_a_warning = Set<Text>()
    for _ in 0..40 {
      connection = ["a", "b"][rng.below(2)]
      match rng.below(12) {
        0..=3 => {
          month = months.after(open, [0, 0, -1, 1][rng.below(4)])
          reply = send(connection, "close {month}")
          is_warned = due_a_warning.swap_remove(connection)
          expect (reply == warning) == is_warned
          expect is_ok(reply) == (month == open and not is_warned)
          if is_ok(reply) { open = months.after(open) }
          expect send("c", "month {open}").contains("is planned")
        }
        4 => {
          scenarios.close(connection)
          log_in(connection)
          due_a_warning.swap_remove(connection)
        }
        5 => {
          set_disk_fault(:full)
          expect send(connection, add_cloud).starts_with("error unavailable")
          set_disk_fault(:ok)
          due_a_warning.add(connection)
        }
        else => {
          reply = send(connection, other_lines[rng.below(other_lines.size)])
          expect reply != warning
          if reply.starts_with("error ") { due_a_warning.add(connection) }
        }
      }
    }
  })
}
