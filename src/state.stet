// The stored data, and the rules that every change has to follow.
import error
import server/saved_state { Tx }
import server/store
import ./floor { Floor }
import ./report { Report }
import ./robot { RobotId }

// A name that goes in a path.
pub type Slug = Text
  where 1 <= it.size <= 40 and it.bytes.all(byte => byte is 'a'..='z' | '0'..='9' | '-'),
    "must be 1 to 40 lower-case letters, digits and hyphens"

pub type Bearer = cleaner(Text) | robot(floor: Text, id: RobotId)

// The id that a bearer is signed in under.
pub fn Bearer.caller_id(self) -> Text {
  match self {
    :cleaner(name) => "cleaner:{name}"
    :robot(_, id) => "robot:{id}"
  }
}

// Only the hash of a key's token is stored.
pub data Key { bearer: Bearer, hash: Text }
pub data KeyIndexes { hash: store.Index<Text> }

KeyIndexes is store.Indexes<Text, Key> {
  fn add_keys(edit self, _caller_id: Text, key: Key) { @hash.add_unique(key.hash) }
}

pub type State {
  pub floors: store.Table<Text, Floor> = store.Table(),
  pub keys: store.Table<Text, Key, store.InMemory, KeyIndexes> = store.Table(),  // by caller id
  // by floor and shift
  pub reports: store.Table<(Text, Int), Report, store.OnDisk> = store.Table(),
  pub last_robot_id: Int = 0,
}

pub State is store.Tables

pub const database = saved_state.Database<State>.new()

pub fn State.floor(self, name: Str) -> Floor { error.found(@floors.get(name)) }

pub State is saved_state.Stored {
  // Stops a request whose key was revoked after it had signed in.
  fn check_caller(self, user: saved_state.AppUser, _now: Moment) {
    hash = user.key_hash else return
    if @keys.find(it => it.hash, hash) is none { fail error.new(401, code: "key_revoked") }
  }

  fn rules(before: State, after: State, edit tx: Tx) {
    // A new table won't compile until it's listed here.
    State { floors, keys: _, reports, last_robot_id: _ } = after

    same_maps = floors.all_changes(before.floors, (_, earlier, later) => {
      if earlier is some(was) and later is some(now) { was.grid == now.grid } else { true }
    })

    tx.guard_rule("a floor's map never changes", same_maps)

    holds_kept = floors.all_changes(before.floors, (name, earlier, later) => {
      if earlier is some(was) and later is some(now) {
        keeps_holds(name, was, now, tx)
      } else {
        true
      }
    })

    tx.guard_rule("a robot only loses cells when it can hear of that", holds_kept)

    shifts_reported = floors.all_changes(before.floors, (name, earlier, later) => {
      number = earlier?.shift?.number else return true
      later?.shift?.number == number or reports.has((name, number))
    })

    tx.guard_rule("a shift only ends with its report", shifts_reported)
    tx.guard_rule(
      "a finished report never changes",
      reports.all_old_rows(before.reports, _ => false),
    )
  }
}

// Whether each cell that a robot held is still its own, unless it was removed or made this change.
fn keeps_holds(name: Str, was: Floor, now: Floor, tx: Tx) -> Bool {
  moved = was.given_to.cells_where((cell, id) => now.given_to.at(cell) != id)
  moved.all(cell => {
    holder = was.holder(cell, tx.now) else return true
    not now.robots.has(holder) or Bearer.robot(name, holder).caller_id() == tx.user_id
  })
}
