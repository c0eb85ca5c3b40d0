// The charity's books as they're stored, and the changes that can be made to them. A change runs on
// a draft, which is discarded if it's refused.
import server/saved_state
import server/store
import ./gifts { Gift }
import ./names { Name }
import ./refusal { Refusal }

const max_gifts = 5_000

pub type State { pub readonly gifts: store.Table<Name, Gift> = store.Table(max_rows: max_gifts) }

pub State is store.Tables

pub const database = saved_state.Database<State>.new()

pub fn State.new() -> State { State {} }

pub State is saved_state.Stored {
  fn rules(_before: State, _after: State, edit _tx: saved_state.Tx) {}
}

// ## Gifts

pub fn State.add_gift(edit self, name: Name, gift: Gift) {
  if @gifts.has(name) {
    fail Refusal(:conflict, "there is already a gift named {name}")
  }

  if @gifts.size() >= max_gifts {
    fail Refusal(:limit, "the books hold {max_gifts} gifts at most")
  }

  @gifts.insert(name, gift)
}
