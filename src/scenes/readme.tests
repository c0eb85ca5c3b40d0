import server/scenarios
import ../main { send, with_token }

with scenarios

const readme: Str = embed "../../README.md"

// The session's lines without their indent, from the first that's typed to the end of the block.
fn session() -> List<Str> {
  lines = readme.lines()
  start = lines.find_where(line => line.starts_with("    > ")) else panic("there's no session")
  size = lines[start..].find_where(line => not line.is_empty() and not line.starts_with("    "))
    else panic("the session has no end")
  lines[start..start + size].map(line => line.trim_prefix("    "))
}

test "the session in README.md runs as shown" {
  secret = "only-for-trying-it-out"
  expect readme.contains("RUNWAY_TOKEN={secret} tmp/main")
  with_token(secret, () => {
    var seen = List<Text>()
    for typed in session().filter(line => line.starts_with("> ")) {
      seen.push(typed)
      for line in send("a", typed[2..]).lines() { seen.push(line.trim_end()) }
    }

    expect seen.join("\n") == session().join("\n").trim_end()
  })
}
