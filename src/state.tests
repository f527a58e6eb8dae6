// These tests break each rule in `State.rules` on purpose. The routes never do, so nothing else
// would notice if a rule were weakened.
import ./samples { at, floor_of, midnight, place, running }

fn report_of(floor: Floor) -> Report {
  Report(floor, floor.shift else panic("a shift is running"), midnight, is_final: true)
}

// Returns whether the rules let this caller make this edit. The ground floor has a shift running,
// in which robot 1 holds a cell, and the attic has a report.
fn is_allowed(caller_id: Str, make_edit: fn(edit State), now: Moment = midnight) -> Bool {
  var ground = running(["D."]), before = State {}
  place(edit ground, 1, at(0, 0))
  ground.give(1, [at(1, 0)], midnight)
  before.floors.insert("ground", ground)
  before.reports.insert(("attic", 1), report_of(ground))

  var after = copy before, tx = saved_state.fake_tx(caller_id, now)
  make_edit(edit after)
  saved_state.run_rules(before, after, edit tx)
  tx.broken_rule is none
}

fn edit_ground(edit state: State, f: fn(edit Floor)) { _ = state.floors.update("ground", f) }

fn free_cell(edit state: State) {
  edit_ground(edit state, floor => floor.given_to.set(at(1, 0), none))
}

test "a floor's map never changes" {
  expect not is_allowed(
    "sam",
    state => edit_ground(edit state, floor => floor.grid = floor_of(["DD"]).grid),
  )
}

test "a robot only loses cells when it can hear of that" {
  expect is_allowed("robot:1", free_cell)
  expect not is_allowed(each("robot:2", "sam"), free_cell)
  expect is_allowed("robot:2", free_cell, now: midnight + 5m)
}

test "a shift only ends with its report" {
  expect not is_allowed("sam", state => state.floors.remove("ground"))
  has_report = each(true, false)
  expect has_report == is_allowed("sam", state => {
    if has_report {
      state.reports.insert(("ground", 1), report_of(state.floor("ground")))
    }

    edit_ground(edit state, floor => floor.end_shift())
  })
}

test "a finished report never changes" {
  expect not is_allowed("sam", state => state.reports.remove(("attic", 1)))
  expect not is_allowed("sam", state => state.reports.put(("attic", 1), report_of(running([
    "D..",
  ]))))
}
