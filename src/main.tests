// Helpers that run the real main on a simulated network, disk and clock, for the tests in scenes/.
import server/scenarios { power_loss, start, write_bytes }
import ./console { books_with }
import ./protocol

with scenarios

pub const token = "0123456789abcdef0123456789abcdef"

// ## Starting the server

// `books` are the files that the data folder starts with.
fn run_server(secret: Str, books: [(Str, [u8])], scenario: fn()) {
  settings: List<Text> = ["RUNWAY_TOKEN={secret}", "--listen", "127.0.0.1:8090"]
  paths = books.map(((name, _)) => "data/{name}")
  files = List.filled_by(paths.size, at => (paths[at][..], books[at].1))
  scenarios.run(main, settings: settings, files: files, scenario)
}

pub fn with_token(secret: Str, scenario: fn()) { run_server(secret, [], scenario) }

pub fn with_saved(books: [(Str, [u8])], scenario: fn()) { run_server(token, books, scenario) }

// The scenario starts in January 2027, with the connections a, b and c logged in.
pub fn with_server(scenario: fn()) {
  with_token(token, () => {
    for connection in ["a", "b", "c"] { log_in(connection) }
    expect is_ok(send("a", "begin 2027-01"))
    scenario()
  })
}

// ## Talking to it

pub fn log_in(connection: Str) { expect send(connection, "login {token}") == "ok\n" }

// Sends a line on the named connection, which stays open. The reply is empty if none came.
pub fn send(connection: Str, line: Str) -> Text {
  write_bytes(connection, "{line}\n", 10s).bytes().utf8_lossy()
}

pub fn is_ok(reply: Str) -> Bool { reply.lines().last() == "ok" }

pub const warning = "error conflict: an earlier command was refused; send close again to go ahead\n"

// Sends commands that all have to succeed.
pub fn enter(connection: Str, lines: [Str]) {
  for line in lines { expect is_ok(send(connection, line)) }
}

// The power fails, and then this connection logs in.
pub fn restart(connection: Str = "after") {
  power_loss()
  start([])
  log_in(connection)
}

// ## Books to start from

pub const add_cloud = "gift add cloud 250 2027-01-01 2027-06-30 */*"

pub fn prepare_january() {
  enter("a", [add_cloud, "service set web/site 100 2027-01", "actual 2027-01 web/site 300"])
}

// After these, January is closed and February is ready to be.
pub const entries: List<Text> = [
  add_cloud,
  "gift add spare 9 2027-06-01 2027-06-30 clinic/*",
  "service set web/site 100 2027-01",
  "service set web/mail 5 2027-03",
  "actual 2027-01 web/site 90",
  "close 2027-01",
  "actual 2027-02 web/site 80",
  "service set web/db 5 2027-02",
  "invoice 2027-02 web/db 6 cloud 4",
  "propose p web/shop 10 2027-02",
  "propose q web/site 110 2027-03",
  "propose q web/db 8 2027-03",
]

pub fn fill_books() { enter("a", entries) }

// One of each kind of change that those books allow.
pub const changes: List<Text> = [
  "gift add new 7 2027-01-01 2027-12-31 */*",
  "gift amend cloud 300 2027-01-01 2027-07-31 web/*",
  "gift remove spare",
  "service set web/site 120 2027-04",
  "service remove web/mail",
  "service rename web/site web/home",  // This has an actual, and the next an invoice.
  "service rename web/db clinic/db",
  "propose p web/site 50 2027-05",
  "accept p",
  "discard p",
  "actual 2027-02 web/site 81",
  "actual 2027-02 web/db 7",  // This replaces an invoice, and the next an actual.
  "invoice 2027-02 web/site 82 cloud 50",
  "close 2027-02",
]

// ## Comparing books

const listings: List<Text> = ["gifts", "services", "proposals", "history", "plan"]

pub fn whole_books(connection: Str) -> List<Text> { listings.map(line => send(connection, line)) }

// What those listings show after these commands, when nothing goes wrong.
pub fn whole_books_after(lines: [Str]) -> List<Text> {
  var state = books_with(lines)
  listings.map(line => protocol.success(console.send(edit state, line)))
}
