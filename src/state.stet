// The stored data, and the rules that every change has to follow.
import server/saved_state { Tx }
import server/store
import ./floor { Floor }

// A name that goes in a path.
pub type Slug = Text
  where 1 <= it.size <= 40 and it.bytes.all(byte => byte is 'a'..='z' | '0'..='9' | '-'),
    "must be 1 to 40 lower-case letters, digits and hyphens"

pub type State { pub floors: store.Table<Text, Floor> = store.Table() }

pub State is store.Tables

pub const database = saved_state.Database<State>.new()

pub State is saved_state.Stored {
  fn rules(before: State, after: State, edit tx: Tx) {
    // A new table won't compile until it's listed here.
    State { floors } = after

    same_maps = floors.all_changes(before.floors, (_, earlier, later) => {
      if earlier is some(was) and later is some(now) { was.grid == now.grid } else { true }
    })

    tx.guard_rule("a floor's map never changes", same_maps)
  }
}
