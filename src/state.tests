// These tests break each rule in `State.rules` on purpose. The routes never do, so nothing else
// would notice if a rule were weakened.
import ./grid { Cell }
import ./samples { at, floor_of, midnight, place, running, shut }
import ./shift { Progress }

fn report_of(floor: Floor) -> Report {
  Report(floor, floor.shift else panic("a shift is running"), midnight, is_final: true)
}

// Returns whether the rules let this caller make this edit. The ground floor has a shift running,
// in which robot 1 holds (1, 0) and has cleaned (2, 0). Its last two cells have obstacles, and are
// closed for an hour. The attic has a report.
fn is_allowed(caller_id: Str, make_edit: fn(edit State), now: Moment = midnight) -> Bool {
  var ground = running(["D...."]), before = State {}
  place(edit ground, 1, at(0, 0), cleaned: [at(2, 0)], obstacles: [at(3, 0), at(4, 0)])
  for x in 3..=4 { shut(edit ground, at(x, 0), until: midnight + 1h) }
  ground.give(1, [at(1, 0)], midnight)
  before.floors.insert("ground", ground)
  before.reports.insert(("attic", 1), report_of(ground))

  var after = copy before, tx = saved_state.fake_tx(caller_id, now)
  make_edit(edit after)
  saved_state.run_rules(before, after, edit tx)
  tx.broken_rule is none
}

fn edit_ground(edit state: State, f: fn(edit Floor)) { _ = state.floors.update("ground", f) }

fn free_cell(edit state: State) {
  edit_ground(edit state, floor => floor.given_to.set(at(1, 0), none))
}

test "a floor's map never changes" {
  expect not is_allowed(
    "sam",
    state => edit_ground(edit state, floor => floor.grid = floor_of(["DD..."]).grid),
  )
}

fn check_in(edit state: State, cleaned: List<Cell> = []) {
  var floor = state.floor("ground")
  place(edit floor, 1, at(0, 0), cleaned: cleaned)
  state.floors.put("ground", floor)
}

test "a robot only loses cells when it can hear of that" {
  expect is_allowed("robot:1", state => {
    check_in(edit state)
    free_cell(edit state)
  })

  expect not is_allowed(each("robot:1", "robot:2", "sam"), free_cell)
  expect is_allowed("robot:2", free_cell, now: midnight + 5m)
}

test "only a robot can check in as itself" {
  caller = each("robot:1", "robot:2", "sam")
  expect is_allowed(caller, state => check_in(edit state)) == (caller == "robot:1")
}

test "a reading is only replaced by a newer one" {
  sequence = each(0, 1, 2)
  expect (sequence == 2) == is_allowed("robot:1", state => edit_ground(edit state, floor => {
    if edit floor.robots[1].reading is some(reading) {
      reading.sequence = sequence
      reading.water_ml = 0
    }
  }))
}

fn set_progress(edit state: State, x: Int, progress: Progress) {
  edit_ground(edit state, floor => {
    if edit floor.shift is some(shift) { shift.progress.set(at(x, 0), progress) }
  })
}

test "a cleaned cell stays cleaned" {
  progress = each(Progress.dirty, :was_closed, :cleaned(2))
  expect not is_allowed("sam", state => set_progress(edit state, 2, progress))
}

test "only a check-in cleans a cell" {
  expect is_allowed("robot:1", state => check_in(edit state, cleaned: [at(1, 0)]))
  expect not is_allowed("robot:1", state => set_progress(edit state, 1, :cleaned(1)))
  expect not is_allowed("robot:1", state => {
    check_in(edit state)
    set_progress(edit state, 1, :cleaned(2))
  })

  expect not is_allowed("sam", state => {
    state.floors.insert("twin", Floor { ..state.floor("ground"), robots: Map() })
  })
}

test "no closure is lost" {
  expect is_allowed("sam", state => reopen(edit state, 1))
  expect not is_allowed("sam", state => reopen(edit state, 2))
  expect is_allowed("sam", state => reopen(edit state, 2), now: midnight + 1h)
  expect not is_allowed("robot:1", state => {
    check_in(edit state)
    reopen(edit state, 1)
  })

  expect not is_allowed("sam", state => {
    edit_ground(edit state, floor => floor.closures.value_at(0).until = midnight)
  })
}

fn reopen(edit state: State, count: Size) {
  edit_ground(edit state, floor => {
    for id in floor.closures.keys().first_items(count) { floor.reopen(id) }
  })
}

fn clear(edit state: State, columns: [Int]) {
  for x in columns {
    edit_ground(edit state, floor => floor.clear_obstacle(at(x, 0)))
  }
}

test "no obstacle is lost" {
  expect is_allowed("sam", state => clear(edit state, [3]))
  expect not is_allowed("sam", state => clear(edit state, [3, 4]), now: midnight + each(0s, 12h))
  expect not is_allowed("robot:1", state => {
    check_in(edit state)
    clear(edit state, [3])
  })
}

test "only an old obstacle may be forgotten when a shift starts" {
  var was = floor_of(["D."])
  place(edit was, 1, at(0, 0), obstacles: [at(1, 0)])
  age = each(12h - 1ms, 12h)
  expect floor_change.keeps_obstacles(was, running(["D."]), midnight + age) == (age == 12h)
}

test "a shift can't end with a report that has other cells, or lacks its cleaning" {
  expect not is_allowed("sam", state => {
    report = report_of(state.floor("ground"))
    cells =
      each(copy report.cells[1..], report.cells + report.cells, report_of(running(["D...."])).cells)
    state.reports.insert(("ground", 1), Report { ..report, cells })
    edit_ground(edit state, floor => floor.end_shift())
  })
}

test "a shift only ends with its report" {
  expect not is_allowed("sam", state => state.floors.remove("ground"))
  has_report = each(true, false)
  expect has_report == is_allowed("sam", state => {
    if has_report {
      state.reports.insert(("ground", 1), report_of(state.floor("ground")))
    }

    edit_ground(edit state, floor => floor.end_shift())
  })
}

test "a finished report never changes" {
  expect not is_allowed("sam", state => state.reports.remove(("attic", 1)))
  expect not is_allowed("sam", state => state.reports.put(("attic", 1), report_of(running([
    "D..",
  ]))))
}
