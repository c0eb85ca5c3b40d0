// Answers the requests that only read the books.
import unicode
import ./money { dollars }
import ./protocol { Query }
import ./state { State }

// Returns the body of the reply.
pub fn run(state: State, query: Query) -> Text {
  match query {
    :help => protocol.help()
    :gifts => list_gifts(state)
  }
}

fn list_gifts(state: State) -> Text {
  var rows: List<List<Text>> = [["gift", "amount", "starts", "expires", "covers"]]
  for (name, gift) in state.gifts.all().to_list() {
    covers = gift.purpose.map(pattern => pattern.text()).join(" ")
    rows.push([name, dollars(gift.amount), "{gift.starts}", "{gift.expires}", covers])
  }

  unicode.format_table(rows, [:left, :right])
}
