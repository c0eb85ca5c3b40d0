// These tests run the real main on a simulated network, disk and clock.
import tasks
import server/scenarios { checkpoint, power_loss, send_sigterm, start, write_bytes }

with scenarios

const token = "0123456789abcdef0123456789abcdef"
const add_cloud = "gift add cloud 250 2027-01-01 2027-06-30 */*"

// The scenario starts in January 2027, with the connections a, b and c logged in.
fn with_server(scenario: fn()) {
  scenarios.run(main, settings: ["RUNWAY_TOKEN={token}", "--listen", "127.0.0.1:8090"], () => {
    for connection in ["a", "b", "c"] { log_in(connection) }
    expect is_ok(send("a", "begin 2027-01"))
    scenario()
  })
}

fn log_in(connection: Str) { expect send(connection, "login {token}") == "ok\n" }

// Sends a line on the named connection, which stays open. The reply is empty if none came.
fn send(connection: Str, line: Str) -> Text {
  write_bytes(connection, "{line}\n", 10s).bytes().utf8_lossy()
}

fn is_ok(reply: Str) -> Bool { reply.lines().last() == "ok" }

test "without the token, the connection ends and nothing is read or changed" {
  with_server(() => {
    for line in ["gifts", add_cloud, "", "login", "login wrong", "login {token}x"] {
      reply = write_bytes("stranger {line}", "{line}\n{add_cloud}\ngifts\n", 1s)
      expect reply.bytes().starts_with("error denied") and reply.is_closed()
      expect reply.bytes().utf8_lossy().lines().size == 1
    }

    expect not send("a", "gifts").contains("cloud")
  })
}

test "a typing mistake keeps the connection, and quit ends it" {
  with_server(() => {
    expect send("a", "\ngfits\r") == "error syntax: no such command; try help\n"
    expect is_ok(send("a", "help"))
    reply = write_bytes("a", "quit\ngifts\n", 1s)
    expect reply.bytes() == "ok\n" and reply.is_closed()
  })
}

test "a line that's too long ends the connection" {
  with_server(() => {
    expect send("a", "x".repeat(5_000)) == "error limit: a line has 4096 bytes at most\n"
  })
}

test "a confirmed gift survives a power failure" {
  with_server(() => {
    expect is_ok(send("a", add_cloud))
    power_loss()
    start([])
    log_in("after")
    expect send("after", "gifts").contains("cloud  250.00")
  })
}

test "when clients enter the same gift at once, it's counted once" {
  with_server(() => {
    replies =
      simulate(only: [], () => tasks.map(["a", "b", "c"], client => send(client, add_cloud)))
    expect replies.count(reply => is_ok(reply)) == 1
    expect replies.count(reply => reply.starts_with("error conflict")) == 2
  })
}

test "a shutdown doesn't wait for an idle client" {
  with_server(() => {
    expect is_ok(send("a", "gifts"))
    since = checkpoint()
    send_sigterm()
    expect since.exit_codes() == [0]
    expect checkpoint().at - since.at < 1000
  })
}
