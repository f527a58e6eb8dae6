// These tests break each rule in `State.rules` on purpose. The routes never do, so nothing else
// would notice if a rule were weakened.
import ./area { Area }
import ./grid { Cell }
import ./robot { OrderMinutes, Status }
import ./samples { add_room, at, floor_of, midnight, place, rectangle, running, shut }
import ./shift { Progress }

fn report_of(floor: Floor) -> Report {
  Report(floor, floor.shift else panic("a shift is running"), midnight, is_final: true)
}

// The ground floor has a shift running, in which robot 1 holds (1, 0) and has cleaned (2, 0). Its
// last two cells have obstacles, and are closed for an hour. The attic has a report.
fn sample_state() -> State {
  var ground = running(["D...."]), state = State {}
  place(edit ground, 1, at(0, 0), cleaned: [at(2, 0)], obstacles: [at(3, 0), at(4, 0)])
  for x in 3..=4 { shut(edit ground, at(x, 0), until: midnight + 1h) }
  ground.give(1, [at(1, 0)], midnight)
  state.floors.insert("ground", ground)
  state.reports.insert(("attic", 1), report_of(ground))
  state
}

table role_of(caller_id: Str) -> Int {
  "sam"          => 2
  "cleaner:cleo" => 1
  else           => 0
}

// Returns the name of the rule that stops this caller from making this edit, or else "allowed".
fn verdict(caller_id: Str, make_edit: fn(edit State), now: Moment = midnight) -> Text {
  before = sample_state()
  var after = copy before, tx = saved_state.fake_tx(caller_id, now, role_of(caller_id))
  make_edit(edit after)
  saved_state.run_rules(before, after, edit tx)
  if tx.broken_rule is some(rule) { "{rule}" } else { "allowed" }
}

fn edit_ground(edit state: State, f: fn(edit Floor)) { _ = state.floors.update("ground", f) }

fn check_in(edit state: State, cleaned: List<Cell> = []) {
  var floor = state.floor("ground")
  place(edit floor, 1, at(0, 0), cleaned: cleaned)
  state.floors.put("ground", floor)
}

// The verdict on a check-in by robot 1 that also makes this edit.
fn verdict_at_check_in(make_edit: fn(edit State)) -> Text {
  verdict("robot:1", state => {
    check_in(edit state)
    make_edit(edit state)
  })
}

test "a floor's map never changes" {
  other = floor_of(["DD..."]).grid
  expect verdict("sam", state => edit_ground(edit state, floor => floor.grid = other))
    == "a floor's map never changes"
}

fn add_rooms(edit state: State, areas: [Area]) {
  for area in areas { edit_ground(edit state, floor => add_room(edit floor, area)) }
}

test "no floor cell is in two rooms" {
  expect verdict("sam", state => add_rooms(edit state, [rectangle(0, 0), rectangle(0, 0, 2)]))
    == "allowed"
  expect verdict("sam", state => add_rooms(edit state, [rectangle(1, 0), rectangle(0, 0, 2)]))
    == "no floor cell is in two rooms"
}

test "only a supervisor changes rooms" {
  expect verdict(each("cleaner:cleo", "robot:1"), state => add_rooms(edit state, [rectangle(1, 0)]))
    == "only a supervisor changes rooms"
}

fn set_minutes(edit state: State, minutes: OrderMinutes) {
  edit_ground(edit state, floor => floor.set_order_minutes(1, minutes))
}

test "only a supervisor changes a robot's minutes" {
  (rule, minutes) = ("only a supervisor changes a robot's minutes", each(1, 60))
  expect verdict("sam", state => set_minutes(edit state, minutes)) == "allowed"
  expect verdict("cleaner:cleo", state => set_minutes(edit state, minutes)) == rule
  expect verdict_at_check_in(state => set_minutes(edit state, minutes)) == rule
}

fn move_expiry(edit state: State, minutes: OrderMinutes) {
  edit_ground(edit state, floor => floor.robots[1].last_order_minutes = minutes)
}

test "an order isn't cut short, drawn out or brought back" {
  minutes = each(1, 60)
  expect verdict("sam", state => move_expiry(edit state, minutes))
    == "a robot only loses cells when it can hear of that"
  expect verdict("sam", state => move_expiry(edit state, minutes), now: midnight + 5m)
    == "only a check-in moves a robot's expiry"
}

fn free_cell(edit state: State) {
  edit_ground(edit state, floor => floor.given_to.set(at(1, 0), none))
}

test "a robot only loses cells when it can hear of that" {
  expect verdict_at_check_in(free_cell) == "allowed"
  expect verdict("robot:2", free_cell, now: midnight + 5m) == "allowed"
  expect verdict(each("robot:1", "robot:2", "sam"), free_cell)
    == "a robot only loses cells when it can hear of that"
}

fn forget_robots(edit state: State) { edit_ground(edit state, floor => floor.robots = Map()) }

fn remove_ground(edit state: State) { state.floors.remove("ground") }

test "held cells aren't lost along with their robot or their floor" {
  rule = "a robot only loses cells when it can hear of that"
  expect verdict("sam", forget_robots, now: midnight + 5m - 1ms) == rule
  expect verdict("sam", remove_ground, now: midnight + 5m - 1ms) == rule
  expect verdict("sam", forget_robots, now: midnight + 5m) == "allowed"
}

test "only a robot can check in as itself" {
  expect verdict("robot:1", state => check_in(edit state)) == "allowed"
  expect verdict(each("robot:2", "sam"), state => check_in(edit state))
    == "only a robot can check in as itself"
}

fn replace_reading(edit state: State, sequence: Int) {
  edit_ground(edit state, floor => {
    edit reading = floor.robots[1].reading else panic("it has checked in")
    reading.sequence = sequence
    reading.water_ml = 0
  })
}

test "a reading is only replaced by a newer one" {
  expect verdict("robot:1", state => replace_reading(edit state, 2)) == "allowed"
  expect verdict("robot:1", state => replace_reading(edit state, each(0, 1)))
    == "a reading is only replaced by a newer one"
}

fn set_progress(edit state: State, x: Int, progress: Progress) {
  edit_ground(edit state, floor => {
    if edit floor.shift is some(shift) { shift.progress.set(at(x, 0), progress) }
  })
}

test "a cleaned cell stays cleaned" {
  progress = each(Progress.dirty, :was_closed, :cleaned(2))
  expect verdict("sam", state => set_progress(edit state, 2, progress))
    == "a cleaned cell stays cleaned"
}

test "only a check-in cleans a cell" {
  rule = "only a check-in cleans a cell"
  expect verdict("robot:1", state => check_in(edit state, cleaned: [at(1, 0)])) == "allowed"
  expect verdict("robot:1", state => set_progress(edit state, 1, :cleaned(1))) == rule
  expect verdict_at_check_in(state => set_progress(edit state, 1, :cleaned(2))) == rule

  twin = Floor { ..sample_state().floor("ground"), robots: Map() }
  expect verdict("sam", state => state.floors.insert("twin", twin)) == rule
}

fn reopen(edit state: State, count: Size) {
  edit_ground(edit state, floor => {
    for id in floor.closures.keys().first_items(count) { floor.reopen(id) }
  })
}

fn shorten_closure(edit state: State) {
  edit_ground(edit state, floor => floor.closures.value_at(0).until = midnight)
}

test "no closure is lost" {
  rule = "no closure is lost"
  expect verdict("cleaner:cleo", state => reopen(edit state, 1)) == "allowed"
  expect verdict("sam", state => reopen(edit state, 2), now: midnight + 1h) == "allowed"
  expect verdict("sam", state => reopen(edit state, 2)) == rule
  expect verdict_at_check_in(state => reopen(edit state, 1)) == rule
  expect verdict("sam", shorten_closure) == rule
}

fn clear(edit state: State, columns: [Int]) {
  for x in columns {
    edit_ground(edit state, floor => floor.clear_obstacle(at(x, 0)))
  }
}

test "no obstacle is lost" {
  rule = "no obstacle is lost"
  expect verdict("cleaner:cleo", state => clear(edit state, [3])) == "allowed"
  expect verdict("sam", state => clear(edit state, [3, 4]), now: midnight + each(0s, 12h)) == rule
  expect verdict_at_check_in(state => clear(edit state, [3])) == rule
}

test "a check-in may only clear the obstacle under its robot, and not if that's stuck" {
  (status, x) = (each(Status.all), each(3, 4))
  found = verdict("robot:1", state => {
    var floor = state.floor("ground")
    place(edit floor, 1, at(3, 0), status: status)
    floor.clear_obstacle(at(x, 0))
    state.floors.put("ground", floor)
  })

  expect found == if x == 3 and status != :stuck { "allowed" } else { "no obstacle is lost" }
}

test "only an old obstacle may be forgotten when a shift starts" {
  var was = floor_of(["D."])
  place(edit was, 1, at(0, 0), obstacles: [at(1, 0)])
  age = each(12h - 1ms, 12h)
  expect floor_change.keeps_obstacles(was, running(["D."]), midnight + age) == (age == 12h)
}

fn end_shift(edit state: State, report: Report?) {
  if report is some(saved) { state.reports.insert(("ground", 1), saved) }
  edit_ground(edit state, floor => floor.end_shift())
}

test "a shift only ends with its report" {
  rule = "a shift only ends with its report"
  report = report_of(sample_state().floor("ground"))
  expect verdict("sam", state => end_shift(edit state, report)) == "allowed"
  expect verdict("sam", state => end_shift(edit state, none)) == rule
  expect verdict("sam", remove_ground, now: midnight + 5m) == rule

  none_cleaned = report_of(running(["D...."])).cells
  cells = each(copy report.cells[1..], report.cells + report.cells, none_cleaned)
  expect verdict("sam", state => end_shift(edit state, Report { ..report, cells })) == rule
}

test "a finished report never changes" {
  rule = "a finished report never changes"
  other = report_of(running(["D.."]))
  expect verdict("sam", state => state.reports.remove(("attic", 1))) == rule
  expect verdict("sam", state => state.reports.put(("attic", 1), other)) == rule
}

fn add_key(edit state: State) {
  state.keys.insert("cleaner:pal", Key { bearer: :cleaner("pal"), hash: "00" })
}

test "only a supervisor runs shifts or changes keys" {
  rule = "only a supervisor runs shifts or changes keys"
  report = report_of(sample_state().floor("ground"))
  caller = each("cleaner:cleo", "robot:1")
  expect verdict("sam", add_key) == "allowed"
  expect verdict(caller, add_key) == rule
  expect verdict(caller, state => end_shift(edit state, report)) == rule
}
