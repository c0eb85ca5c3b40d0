// Disks that fail, crashes and lost replies.
import server/scenarios { set_disk_fault, wait }
import ../console { shows }
import ../main {
  add_cloud, changes, entries, fill_books, is_ok, log_in, prepare_january, send, token, whole_books,
  whole_books_after, with_server, with_token,
}

with scenarios

test "a change that can't be saved is reported, and isn't visible" {
  with_server(() => {
    set_disk_fault(:full)
    expect send("a", add_cloud) == "error unavailable: the change could not be saved\n"
    expect not send("b", "gifts").contains("cloud")

    set_disk_fault(:ok)
    expect is_ok(send("a", add_cloud))
  })
}

// A change whose reply was lost may still be on its way to disk, and could land between two reads.
fn log_in_after(reply: Str) {
  if reply.is_empty() { wait(30s) }
  log_in("after")
}

test "whatever fails, a month is closed whole or not at all, and a confirmed close is kept" {
  with_server(() => {
    prepare_january()
    reply = simulate(() => send("a", "close 2027-01"))

    log_in_after(reply)
    (history, plan) = (send("after", "history"), send("after", "plan"))
    if history.contains("2027-01") {
      expect shows(history, ["2027-01 300.00 250.00 50.00"])
      expect shows(plan, ["cloud 2027-06-30 250.00 250.00 0.00 0.00"])
      expect not reply.starts_with("error unavailable")
    } else {
      expect shows(plan, ["cloud 2027-06-30 250.00 0.00 250.00 0.00"])
      expect shows(send("after", "services"), ["web/site 100.00 300.00"])
      expect not is_ok(reply)
    }
  })
}

test "whatever fails, every kind of change is made whole or not at all, as its reply says" {
  set_time_limit(120s)
  change = changes[each(0..changes.size)]
  with_server(() => {
    fill_books()
    reply = simulate(() => send("a", change))

    log_in_after(reply)
    books = whole_books("after")
    if books == whole_books_after(entries) {
      expect not is_ok(reply)
    } else {
      expect books == whole_books_after(entries + [change])
      expect not reply.starts_with("error ") or reply.starts_with("error uncertain")
    }
  })
}

test "whatever fails, the first month is chosen as its reply says" {
  with_token(token, () => {
    log_in("a")
    reply = simulate(() => send("a", "begin 2027-01"))

    log_in_after(reply)
    books = whole_books("after")
    if books == whole_books_after([]) {
      expect not reply.starts_with("error ") or reply.starts_with("error uncertain")
    } else {
      expect books.last() == "error conflict: choose the first month with begin MONTH\n"
      expect not is_ok(reply)
    }
  })
}
