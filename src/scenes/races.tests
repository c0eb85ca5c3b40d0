// Clients that act at the same time.
import tasks
import server/scenarios
import ../console { books_with, shows }
import ../main {
  add_cloud, entries, fill_books, is_ok, prepare_january, send, whole_books, whole_books_after,
  with_server,
}

with scenarios

// Which of these commands are accepted when they come in this order, and the books that they leave.
fn outcome_of(lines: [Str]) -> (Set<Text>, List<Text>) {
  var state = books_with(entries), accepted = List<Text>()
  for line in lines {
    if not console.send(edit state, line).starts_with("error ") { accepted.push(line) }
  }

  (Set.of(accepted), whole_books_after(entries + accepted))
}

test "when a rename races another command, the books are as if one had come first" {
  rename = "service rename web/db clinic/db"
  rival = each(
    "service rename web/db web/store",
    "service rename web/site clinic/db",
    "service set web/db 9 2027-03",
    "propose p clinic/db 9 2027-03",
    "accept q",
    "actual 2027-02 web/db 7",
    "gift amend cloud 250 2027-01-01 2027-06-30 web/*",
    "close 2027-02",
  )
  with_server(() => {
    fill_books()
    (renaming, other) =
      simulate(only: [], () => tasks.all(() => send("a", rename), () => send("b", rival)))
    accepted = [(rename, renaming), (rival, other)].filter(((_, reply)) => is_ok(reply))
    outcome = (Set.of(accepted.map(((line, _)) => copy line)), whole_books("c"))
    expect outcome == outcome_of([rename, rival]) or outcome == outcome_of([rival, rename])
  })
}

test "when an invoice races another use of its gift, only one of them happens" {
  rival = each(
    "invoice 2027-01 web/shop 60 cloud 50.01",
    "gift amend cloud 199.99 2027-01-01 2027-06-30 */*",
    "gift remove cloud",
    "close 2027-01",
  )
  with_server(() => {
    prepare_january()
    expect is_ok(send("a", "service set web/shop 0 2027-01"))
    (invoice, other) = simulate(
      only: [],
      () => tasks.all(
        () => send("a", "invoice 2027-01 web/site 310 cloud 200"),
        () => send("b", rival),
      ),
    )

    // A close is the exception, since it goes ahead with the invoice if that came first.
    expect if rival == "close 2027-01" { is_ok(other) } else { is_ok(invoice) != is_ok(other) }
    january = send("c", "month 2027-01")
    expect is_ok(january)
    expect shows(january, ["web/site 310.00 200.00 110.00 cloud 200.00"]) == is_ok(invoice)
  })
}

test "when clients enter the same gift at once, it's counted once" {
  with_server(() => {
    replies =
      simulate(only: [], () => tasks.map(["a", "b", "c"], client => send(client, add_cloud)))
    expect replies.count(reply => is_ok(reply)) == 1
    expect replies.count(reply => reply.starts_with("error conflict")) == 2
  })
}

test "when two clients close a month as a gift arrives, it's closed once and stays as shown" {
  with_server(() => {
    prepare_january()
    (first, second, gift) = simulate(
      only: [],
      () => tasks.all(
        () => send("a", "close 2027-01"),
        () => send("b", "close 2027-01"),
        () => send("c", "gift add late 50 2027-01-01 2027-01-31 */*"),
      ),
    )
    expect is_ok(first) != is_ok(second) and is_ok(gift)

    statement = if is_ok(first) { first } else { second }
    expect send("c", "month 2027-01") == statement
    wasted = if statement.contains("late 50.00") { "0.00" } else { "50.00" }
    expect shows(send("c", "plan"), ["credit wasted {wasted}"])
  })
}

test "when a gift is narrowed or removed as its month closes, only what fits happens" {
  change = each("gift amend cloud 250 2027-01-01 2027-06-30 clinic/*", "gift remove cloud")
  with_server(() => {
    prepare_january()
    (closing, changing) =
      simulate(only: [], () => tasks.all(() => send("a", "close 2027-01"), () => send("b", change)))
    if is_ok(changing) {
      expect shows(closing, ["total 300.00 0.00 300.00"])
    } else {
      expect changing.starts_with("error closed") and shows(closing, ["total 300.00 250.00 50.00"])
    }
  })
}

test "when a proposal is accepted and discarded at once, only one of them happens" {
  with_server(() => {
    expect is_ok(send("a", "propose p web/shop 10 2027-01"))
    (accept, discard) =
      simulate(only: [], () => tasks.all(() => send("a", "accept p"), () => send("b", "discard p")))
    expect is_ok(accept) != is_ok(discard)
    expect send("c", "services").contains("web/shop") == is_ok(accept)
  })
}

test "when proposals are accepted at once, each reply is its review just as it went in" {
  with_server(() => {
    expect is_ok(send("a", "gift add g 100 2027-01-01 2027-12-31 */*"))
    clients = ["a", "b", "c"]
    for name in clients {
      expect is_ok(send(name, "propose {name} web/{name} 100 2027-01 2027-01"))
    }

    replies = simulate(only: [], () => tasks.map(clients, name => send(name, "accept {name}")))
    expect replies.all(reply => is_ok(reply))
    for cash in ["0.00 0.00 0.00", "0.00 100.00 +100.00", "100.00 200.00 +100.00"] {
      expect replies.count(reply => shows(reply, ["cash through 2028-01 {cash}"])) == 1
    }
  })
}
