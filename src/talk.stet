// Handles one connection. A change gets its reply only once it's on disk.
import cores
import error
import net
import tasks
import server/auth_throttle
import server/config
import server/listener
import server/rules
import ./commands
import ./protocol
import ./queries
import ./refusal { Refusal }
import ./state { database }

const max_line_size = 4_096
const warning = Refusal(:conflict, "an earlier command was refused; send close again to go ahead")

pub const options: listener.Options = listener.Options {
  request_read_timeout: 60s,
  shutdown_timeout: 10s,
}

pub fn handle_connection(edit connection: listener.Connection, tokens: config.Tokens) {
  // No request is carried out until the connection's token has been accepted.
  claim before respond(_, _) { auth_throttle.verify_token_text returned :valid(_) }

  line = next_line(edit connection)
  check_login(connection.socket, line, tokens) catch reason {
    return connection.send(protocol.failure(reason))
  }

  connection.idle_timeout = 30m  // The administrator gets longer to think than a stranger does.
  connection.send(protocol.success(""))
  answer_requests(edit connection)
}

fn next_line(edit connection: listener.Connection) -> Text {
  connection.mark_idle()  // A shutdown doesn't wait for a connection that is between requests.
  connection.read_line(max_line_size).utf8_lossy()
}

fn check_login(socket: net.Conn, line: Str, tokens: config.Tokens) {
  ["login", _, ..] = line.words().list()[..] else fail Refusal(:denied, "begin with login TOKEN")
  token = line.trim().trim_prefix("login").trim()  // It may have spaces inside.
  match auth_throttle.verify_token_text(socket, token, tokens) {
    :valid(_) => {}
    :invalid => fail Refusal(:denied, "wrong token")
    :try_later => fail Refusal(:unavailable, "too many wrong tokens; try later")
  }
}

fn answer_requests(edit connection: listener.Connection) {
  var owes_warning = false
  loop {
    line = next_line(edit connection)
    if line.is_blank() { continue }
    reply = respond(line, edit owes_warning) else return connection.send(protocol.success(""))
    connection.send(reply)
  }
}

// Returns none if the client has asked to leave.
//
// A close is for good, and may have been pasted along with a line that it depends on. So once any
// other line has been refused, the next close gets a warning instead.
fn respond(line: Str, edit owes_warning: Bool) -> Text? {
  // No month closes while a warning is owed. Every error but a close's own leaves one owed, and
  // only a close clears it.
  claim before commands.run(_, command) { not (command is :close(_) and old owes_warning) }
  claim if protocol.parse(line) returns :command(:close(_)) {
    not owes_warning
  } else {
    owes_warning == (old owes_warning or protocol.failure called)
  }

  request = protocol.parse(line) catch reason {
    owes_warning = true
    return protocol.failure(reason)
  }

  is_close = request is :command(:close(_))
  if is_close and owes_warning {
    owes_warning = false
    return protocol.failure(warning)
  }

  body = carry_out(request) catch reason {
    if not is_close { owes_warning = true }
    return protocol.failure(reason)
  }

  protocol.success(try body)
}

// Returns the body of the reply, or none if the client has asked to leave.
fn carry_out(request: protocol.Request) -> Text? {
  match request {
    :quit => none
    :query(query) => answer(query)
    :command(command) => change_books(command)
  }
}

fn change_books(command: protocol.Command) -> Text {
  database.change(
    rules.no_caller(),
    (state, _) => commands.run(edit state, command),
  ) catch error.Error(failure) {
    fail report_unsaved(failure)
  }
}

// A large plan takes a while, and other clients are served meanwhile.
fn answer(query: protocol.Query) -> Text {
  snapshot = database.state()
  cores.compute(() => queries.run(snapshot, query))
    else fail Refusal(:unavailable, "the server is busy")
}

fn report_unsaved(failure: error.Error) -> Refusal {
  Log.line("can't save a change: {failure}")
  if failure.had_no_effect() {
    return Refusal(:unavailable, "the change could not be saved")
  }

  Refusal(:uncertain, "the change may have been saved; look before you repeat it")
}

pub fn send_goodbye(socket: net.Conn, reason: listener.EndReason) {
  goodbye = match reason {
    :full => Refusal(:unavailable, "the server is full")
    :too_long => Refusal(:limit, "a line has {max_line_size} bytes at most")
    :draining | :idle | :stopped(_) | :closed | :aborted => return
  }

  _ = Net.write(socket, protocol.failure(goodbye))
}
