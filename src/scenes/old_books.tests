// Books that earlier versions of the program saved.
import server/scenarios
import ../console { shows }
import ../main { enter, is_ok, log_in, restart, send, warning, with_saved }
import ../protocol

with scenarios

// The program wrote these files before it prorated part months, from these commands:
//
//     begin 2027-01
//     gift add trial 500 2027-01-15 2027-02-14 */*
//     gift add health 100 2026-12-15 2027-02-14 clinic/*
//     service set web/site 280 2027-01
//     service set clinic/db 100 2027-01 2027-01
//     actual 2027-01 web/site 280
//     actual 2027-01 clinic/db 100
//     close 2027-01
const books_before_proration: [(Str, [u8])] = embed "../../test/books_before_proration/"

test "old books keep their closed months, and their open ones are prorated" {
  with_saved(books_before_proration, () => {
    log_in("a")
    january = send("a", "month 2027-01")
    expect shows(january, [
      "web/site 280.00 0.00 280.00",
      "clinic/db 100.00 100.00 0.00 health 100.00",
    ])
    expect shows(send("a", "month 2027-02"), ["web/site 280.00 140.00 140.00 trial 140.00"])
    expect shows(send("a", "plan"), ["credit wasted 360.00"])

    // A gift that paid for January had all of it, and one that paid nothing is bound to none.
    for dates in ["2027-01-02 2027-02-14", "2026-12-15 2027-01-30"] {
      expect send("a", "gift amend health 100 {dates} clinic/*").starts_with("error closed")
    }

    enter("a", [
      "gift amend health 100 2027-01-01 2027-01-31 clinic/*",
      "gift amend trial 500 2027-02-01 2027-02-14 */*",
      "actual 2027-02 web/site 280",
    ])

    expect send("a", "close 2027-02") == warning
    expect is_ok(send("a", "close 2027-02"))
    restart()
    expect send("after", "month 2027-01") == january
    expect shows(send("after", "history"), ["2027-02 280.00 140.00 140.00"])
  })
}

// The program wrote these files before it had invoices, from these commands:
//
//     begin 2027-01
//     gift add g 300 2027-01-01 2027-12-31 */*
//     service set clinic/db 100 2027-01
//     service set web/site 100 2027-01
//     actual 2027-01 clinic/db 100
//     actual 2027-01 web/site 100
//     close 2027-01
//     actual 2027-02 clinic/db 70
const books_before_invoices: [(Str, [u8])] = embed "../../test/books_before_invoices/"

test "books from before invoices open, and take one for what their closed months left" {
  with_saved(books_before_invoices, () => {
    log_in("a")
    expect send("a", "month 2027-01") == protocol.success("""
      2027-01 is closed
      service     usage  credit  cash  gifts
      clinic/db  100.00  100.00  0.00  g 100.00
      web/site   100.00  100.00  0.00  g 100.00
      total      200.00  200.00  0.00
      """)
    expect send("a", "invoice 2027-02 web/site 120 g 100.01").starts_with("error conflict")
    expect is_ok(send("a", "invoice 2027-02 web/site 120 g 60"))
    expect send("a", "close 2027-02") == warning
    expect shows(send("a", "close 2027-02"), [
      "clinic/db 70.00 40.00 30.00 g 40.00",
      "web/site 120.00 60.00 60.00 g 60.00",
    ])
  })
}

test "in old books, a service is renamed with its figure, and stays so after a restart" {
  with_saved(books_before_invoices, () => {
    log_in("a")
    january = send("a", "month 2027-01")
    expect send("a", "service rename clinic/db clinic/store") == "ok\n"

    restart()
    expect send("after", "services") == protocol.success("""
      service       2027-02  actual  later
      clinic/store   100.00   70.00
      web/site       100.00       -
      """)
    expect send("after", "month 2027-01") == january
  })
}

// The program wrote these files before the open month took the first gifts, from these commands:
//
//     begin 2027-01
//     gift add april 400 2027-01-01 2027-04-30 */*
//     gift add may 500 2027-01-01 2027-05-31 */*
//     gift add september 300 2027-01-01 2027-09-30 web/*
//     service set clinic/db 100 2027-01
//     service set school/db 100 2027-01
//     service set web/site 100 2027-01
//     propose p web/site 50 2027-01
//     actual 2027-01 clinic/db 100
//     actual 2027-01 school/db 100
//     actual 2027-01 web/site 100
//     close 2027-01
//     actual 2027-02 web/site 120
const books_before_trades: [(Str, [u8])] = embed "../../test/books_before_trades/"

test "a month that was closed on a later gift stays so, and a saved actual counts" {
  with_saved(books_before_trades, () => {
    log_in("a")
    january = send("a", "month 2027-01")
    expect shows(january, [
      "clinic/db 100.00 100.00 0.00 april 100.00",
      "school/db 100.00 100.00 0.00 april 100.00",
      "web/site 100.00 100.00 0.00 september 100.00",
    ])
    expect shows(send("a", "plan"), ["2027-02 320.00 320.00 0.00"])
    expect shows(send("a", "accept p"), [
      "resize web/site to 50.00 a month from 2027-01 (counts from 2027-03)",
    ])
    expect send("a", "month 2027-01") == january
  })
}
