// What keeps a connection open, and what ends it.
import server/scenarios { checkpoint, send_sigterm, wait, write_bytes }
import ../main { is_ok, send, with_server }

with scenarios

test "a silent stranger is dropped long before the administrator is" {
  with_server(() => {
    expect not write_bytes("stranger", "", 1s).is_closed()
    wait(2m)
    expect write_bytes("stranger", "", 1s).is_closed()
    expect is_ok(send("a", "gifts"))

    wait(27m)
    expect is_ok(send("b", "gifts"))
    wait(2m)
    expect write_bytes("c", "", 1s).is_closed()
  })
}

test "a half-sent line gets one minute, even after logging in" {
  with_server(() => {
    expect not write_bytes("a", "gif", 1s).is_closed()
    wait(55s)
    expect not write_bytes("a", "", 1s).is_closed()
    wait(5s)
    expect write_bytes("a", "", 1s).is_closed()
    expect is_ok(send("b", "gifts"))
  })
}

test "a typing mistake keeps the connection, and quit ends it" {
  with_server(() => {
    expect send("a", "\ngfits\r") == "error syntax: no such command; try help\n"
    expect is_ok(send("a", "help"))
    reply = write_bytes("a", "quit\ngifts\n", 1s)
    expect reply.bytes() == "ok\n" and reply.is_closed()
  })
}

test "a line that's too long ends the connection" {
  with_server(() => {
    expect send("a", "x".repeat(5_000)) == "error limit: a line has 4096 bytes at most\n"
  })
}

test "a shutdown doesn't wait for an idle client" {
  with_server(() => {
    expect is_ok(send("a", "gifts"))
    since = checkpoint()
    send_sigterm()
    expect since.exit_codes() == [0]
    expect checkpoint().at - since.at < 1000
  })
}
