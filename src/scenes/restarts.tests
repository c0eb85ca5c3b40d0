// What's in the books after the power fails.
import server/scenarios
import ../console { shows }
import ../main {
  add_cloud, changes, enter, entries, fill_books, is_ok, restart, send, whole_books,
  whole_books_after, with_server,
}

with scenarios

test "a confirmed gift survives a power failure" {
  with_server(() => {
    expect is_ok(send("a", add_cloud))
    restart()
    expect send("after", "gifts").contains("cloud  250.00")
  })
}

test "every kind of change survives a power failure once it's confirmed" {
  change = changes[each(0..changes.size)]
  with_server(() => {
    fill_books()
    expect is_ok(send("a", change))
    restart()
    expect whole_books("after") == whole_books_after(entries + [change])
    expect whole_books("after") != whole_books_after(entries)
  })
}

// Each of these has already edited its draft when it's refused.
test "a command that's refused partway leaves nothing behind, even after a restart" {
  with_server(() => {
    for n in 0..199 { expect is_ok(send("a", "service set old/{n} 0 2027-01")) }
    for n in 0..200 {
      expect is_ok(send("a", "gift add {n} 1 2027-01-01 2027-01-31 */*"))
    }

    for name in ["fits", "spills"] { expect is_ok(send("a", "propose p new/{name} 1 2027-01")) }

    books = whole_books("a")
    for line in ["accept p", add_cloud] { expect send("a", line).starts_with("error limit") }
    expect send("a", "invoice 2027-01 old/0 2 0 1.01").starts_with("error conflict")
    expect whole_books("b") == books

    expect is_ok(send("a", "service set old/0 0 2027-01"))  // A later save doesn't carry it along.
    restart()
    expect whole_books("after") == books
  })
}

test "a gift keeps the days that it had when a month closed, and days added later can go again" {
  with_server(() => {
    enter("a", [
      "begin 2027-03",
      "gift add y1 5000 2027-01-01 2027-03-14 */*",
      "service set web/site 400 2027-03",
      "actual 2027-03 web/site 310",
    ])

    march = send("a", "close 2027-03")
    expect shows(march, ["web/site 310.00 140.00 170.00 y1 140.00"])

    (shorten, refused) = (
      "gift amend y1 5000 2027-01-01 2027-03-13 */*",
      "error closed: y1 has paid for web/site in 2027-03\n",
    )
    for (line, reply) in [
      ("gift add y2 5000 2027-03-15 2028-03-14 */*", "ok\n"),
      (shorten, refused),
      ("gift amend y1 5000 2027-01-01 2027-03-31 */*", "ok\n"),
    ] {
      expect send("a", line) == reply and send("a", "month 2027-03") == march
    }

    restart()
    expect send("after", shorten) == refused
    expect is_ok(send("after", "gift amend y1 5000 2027-01-01 2027-03-14 */*"))
    expect send("after", "month 2027-03") == march
  })
}

test "after a restart, an actual still counts in place of a newer estimate" {
  with_server(() => {
    enter("a", [
      "gift add g 300 2027-01-01 2027-12-31 */*",
      "service set web/site 100 2027-01 2027-03",
      "actual 2027-01 web/site 500",
      "service set web/site 50 2027-01 2027-01",
    ])

    restart()
    expect shows(send("after", "month 2027-01"), ["web/site 500.00 300.00 200.00 g 300.00"])
    expect shows(send("after", "plan"), [
      "first cash bill 200.00 in 2027-01",
      "cash through 2028-01 400.00",
    ])
  })
}

test "an invoice is closed as entered after a restart, and is still marked after another" {
  with_server(() => {
    enter("a", [
      "gift add cloud 900 2027-01-01 2027-12-31 */*",
      "gift add health 300 2027-01-01 2027-03-31 clinic/*",
      "service set clinic/db 100 2027-01",
      "invoice 2027-01 clinic/db 100 cloud 100",
    ])

    restart()
    january = send("after", "close 2027-01")
    expect shows(january, ["clinic/db 100.00 100.00 0.00 cloud 100.00"])
    expect january.ends_with("\n  invoiced: clinic/db\nok\n")
    expect shows(send("after", "plan"), ["cloud 2027-12-31 900.00 100.00 800.00 0.00"])

    restart("later")
    expect send("later", "month 2027-01") == january
  })
}

test "a mistyped service has its gift once it's renamed, and after a restart" {
  with_server(() => {
    enter("a", [
      "gift add health 600 2027-01-01 2027-12-31 clinic/*",
      "service set clinc/db 100 2027-01",
      "service set clinc/db 150 2027-04",
      "service rename clinc/db clinic/db",
    ])

    books = whole_books("a")
    restart()
    expect whole_books("after") == books
    expect shows(send("after", "plan"), ["first cash bill 150.00 in 2027-06", "credit wasted 0.00"])
  })
}
