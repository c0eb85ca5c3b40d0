// Handles one connection. A change gets its reply only once it's on disk.
import error
import net
import tasks
import server/listener
import server/rules
import ./commands
import ./protocol
import ./queries
import ./refusal { Refusal }
import ./state { database }

const max_line_size = 4_096

pub const options: listener.Options = listener.Options {
  idle_timeout: 30m,  // There's a person at the other end.
  shutdown_timeout: 10s,
}

pub fn handle_connection(edit connection: listener.Connection) {
  loop {
    connection.mark_idle()  // A shutdown doesn't wait for a connection that is between requests.
    line = connection.read_line(max_line_size).utf8_lossy()
    if line.is_blank() { continue }
    reply = respond(line) else return connection.send(protocol.success(""))
    connection.send(reply)
  }
}

// Returns none if the client has asked to leave.
fn respond(line: Str) -> Text? {
  body = match protocol.parse(line) {
    :quit => return none
    :query(query) => queries.run(database.state(), query)
    :command(command) =>
      database.change(rules.no_caller(), (state, _) => commands.run(edit state, command))
  } catch e {
    return protocol.failure(match e {
      Refusal(reason) => reason
      error.Error(failure) => report_unsaved(failure)
    })
  }

  protocol.success(body)
}

fn report_unsaved(failure: error.Error) -> Refusal {
  Log.line("can't save a change: {failure}")
  if failure.had_no_effect() {
    return Refusal(:unavailable, "the change could not be saved")
  }

  Refusal(:uncertain, "the change may have been saved; look before you repeat it")
}

pub fn send_goodbye(socket: net.Conn, reason: listener.EndReason) {
  goodbye = match reason {
    :full => Refusal(:unavailable, "the server is full")
    :too_long => Refusal(:limit, "a line has {max_line_size} bytes at most")
    :draining | :idle | :stopped(_) | :closed | :aborted => return
  }

  _ = Net.write(socket, protocol.failure(goodbye))
}
