// Carries out the requests that change the books.
import ./protocol { Command }
import ./state { State }

// Returns the body of the reply.
pub fn run(edit state: State, command: Command) -> Text {
  match command {
    :add_gift(name, gift) => state.add_gift(name, gift)
  }

  ""
}
