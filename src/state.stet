// The stored data, and the rules that every change has to follow.
import error
import server/saved_state { Tx }
import server/store
import ./floor { Floor }
import ./report { Report }
import ./robot { RobotId }
import ./floor_change
import ./access

// A name that goes in a path.
pub type Slug = Text
  where 1 <= it.size <= 40 and it.bytes.all(byte => byte is 'a'..='z' | '0'..='9' | '-'),
    "must be 1 to 40 lower-case letters, digits and hyphens"

pub type Bearer = cleaner(Text) | robot(floor: Text, id: RobotId)

// The id that a bearer is signed in under.
pub fn Bearer.caller_id(self) -> Text {
  match self {
    :cleaner(name) => "cleaner:{name}"
    :robot(_, id) => "robot:{id}"
  }
}

// Only the hash of a key's token is stored.
pub data Key { bearer: Bearer, hash: Text }
pub data KeyIndexes { hash: store.Index<Text> }

KeyIndexes is store.Indexes<Text, Key> {
  fn add_keys(edit self, _caller_id: Text, key: Key) { @hash.add_unique(key.hash) }
}

pub type State {
  pub floors: store.Table<Text, Floor> = store.Table(),
  pub keys: store.Table<Text, Key, store.InMemory, KeyIndexes> = store.Table(),  // by caller id
  // by floor and shift
  pub reports: store.Table<(Text, Int), Report, store.OnDisk> = store.Table(),
  pub last_robot_id: Int = 0,
}

pub State is store.Tables

pub const database = saved_state.Database<State>.new()

pub fn State.floor(self, name: Str) -> Floor { error.found(@floors.get(name)) }

// The number of the latest shift under this name, or 0. Reports outlast their floor.
pub fn State.latest_shift(self, name: Str) -> Int {
  @floors.get(name)?.shifts_started else @reports.count_under(name)
}

pub State is saved_state.Stored {
  // Stops a request whose key was revoked after it had signed in.
  fn check_caller(self, user: saved_state.AppUser, _now: Moment) {
    hash = user.key_hash else return
    if @keys.find(it => it.hash, hash) is none { fail error.new(401, code: "key_revoked") }
  }

  fn rules(before: State, after: State, edit tx: Tx) {
    // A new table won't compile until it's listed here.
    State { floors, keys, reports, last_robot_id: _ } = after

    maps_kept = all_edits(before, after, floor_change.keeps_map)
    kept_maps = tx.keeps_rule("a floor's map never changes", maps_kept)
    proved require kept_maps

    rooms_apart = all_edits(before, after, floor_change.keeps_rooms_apart)
    kept_rooms_apart = tx.keeps_rule("no floor cell is in two rooms", rooms_apart)
    proved require kept_rooms_apart

    holds_kept = floors.all_changes(before.floors, (_, earlier, later) => {
      was = earlier else return true
      floor = later else return not was.has_held_cells(tx.now)
      floor_change.keeps_holds(was, floor, tx.now)
    })

    kept_holds = tx.keeps_rule("a robot only loses cells when it can hear of that", holds_kept)
    proved require kept_holds

    readings_kept = all_edits(before, after, floor_change.keeps_readings)
    kept_readings = tx.keeps_rule("a reading is only replaced by a newer one", readings_kept)
    proved require kept_readings

    expiries_kept = all_edits(before, after, floor_change.keeps_expiries)
    kept_expiries = tx.keeps_rule("only a check-in moves a robot's expiry", expiries_kept)
    proved require kept_expiries

    by_itself = floors.all_changes(before.floors, (name, earlier, later) => {
      floor = later else return true
      floor.robots.all((id, robot) => {
        robot.reading == earlier?.robots.get(id)?.reading
          or Bearer.robot(name, id).caller_id() == tx.user_id
      })
    })

    kept_by_itself = tx.keeps_rule("only a robot can check in as itself", by_itself)
    proved require kept_by_itself

    cleaning_kept = all_edits(before, after, floor_change.keeps_cleaning)
    kept_cleaning = tx.keeps_rule("a cleaned cell stays cleaned", cleaning_kept)
    proved require kept_cleaning

    not_invented = all_edits(before, after, floor_change.invents_no_cleaning)
    kept_not_invented = tx.keeps_rule("only a check-in cleans a cell", not_invented)
    proved require kept_not_invented

    closures_kept =
      all_edits(before, after, (was, floor) => floor_change.keeps_closures(was, floor, tx.now))
    kept_closures = tx.keeps_rule("no closure is lost", closures_kept)
    proved require kept_closures

    obstacles_kept =
      all_edits(before, after, (was, floor) => floor_change.keeps_obstacles(was, floor, tx.now))
    kept_obstacles = tx.keeps_rule("no obstacle is lost", obstacles_kept)
    proved require kept_obstacles

    shifts_reported = floors.all_changes(before.floors, (name, earlier, later) => {
      was = earlier else return true
      shift = was.shift else return true
      later?.shift?.number == shift.number
        or (reports.get((name, shift.number)) is some(report)
          and report.accounts_for(was.grid, shift))
    })

    kept_reported = tx.keeps_rule("a shift only ends with its report", shifts_reported)
    proved require kept_reported

    reports_fixed = reports.all_old_rows(before.reports, _ => false)
    kept_reports = tx.keeps_rule("a finished report never changes", reports_fixed)
    proved require kept_reports

    same_shifts = all_edits(before, after, (was, floor) => was.shift?.number == floor.shift?.number)
    same_keys = keys.all_changes(before.keys, (_, _, _) => false)
    tx.guard_rule(
      "only a supervisor runs shifts or changes keys",
      tx.role >= access.supervisor_role or (same_shifts and same_keys),
    )

    same_rooms = all_edits(before, after, (was, floor) => was.rooms == floor.rooms)
    tx.guard_rule(
      "only a supervisor changes rooms",
      tx.role >= access.supervisor_role or same_rooms,
    )

    same_minutes = all_edits(before, after, floor_change.keeps_minutes)
    tx.guard_rule(
      "only a supervisor changes a robot's minutes",
      tx.role >= access.supervisor_role or same_minutes,
    )
  }
}

// Whether the rule holds for each floor that was saved, as it was before and as it is after. A new
// floor is compared with one that has only its map.
fn all_edits(before: State, after: State, rule: fn(Floor, Floor) -> Bool) -> Bool {
  after.floors.all_changes(before.floors, (_, earlier, later) => {
    floor = later else return true
    if earlier is some(was) { rule(was, floor) } else { rule(Floor(floor.grid), floor) }
  })
}
