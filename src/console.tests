// Helpers that run commands on a State as talk.stet does, but with no network or disk.
import server/saved_state
import ./commands
import ./protocol
import ./queries
import ./state { State }

// Returns the body of the reply, or else the error line. A refused command's draft is discarded.
pub fn send(edit state: State, line: Str) -> Text {
  var draft = copy state
  body = run(edit draft, line) catch reason { return protocol.failure(reason).trim_end() }
  expect broken_rule(state, draft) is none
  state = draft
  body.trim_end()
}

// Runs the stored rules on a change, as the server does before it saves one.
pub fn broken_rule(before: State, after: State) -> Text? {
  var tx = saved_state.fake_tx("", Moment.epoch())
  saved_state.run_rules(before, after, edit tx)
  tx.broken_rule.map(rule => "{rule}")
}

fn run(edit state: State, line: Str) -> Text {
  match protocol.parse(line) {
    :query(query) => queries.run(state, query)
    :command(command) => commands.run(edit state, command)
    :quit => ""
  }
}

// Runs commands that all have to succeed.
pub fn enter(edit state: State, lines: [Str]) {
  for line in lines { expect not send(edit state, line).starts_with("error ") }
}

// Books that begin in January 2027, unless the first line is another `begin`.
pub fn books_with(lines: [Str]) -> State {
  var state = State.new()
  enter(edit state, ["begin 2027-01"])
  enter(edit state, lines)
  state
}

// The reply's lines, with one space between each word and the next.
pub fn squeezed(reply: Str) -> List<Text> {
  reply.lines().map(line => line.words().list().join(" "))
}

// Whether the reply has all of these lines, however its columns are padded.
pub fn shows(reply: Str, wanted: [Str]) -> Bool {
  found = squeezed(reply)
  wanted.all(line => found.any(each => each == line))
}
