// Whole nights, played by simulated robots that follow their orders. The rules are checked against
// this file's own record of the world and of what each robot was told, and not the service's.
import random
import ./area { Area }
import ./check_ins { CheckIn, Ignored }
import ./closure { Closure }
import ./dispatch { Answer }
import ./floor { max_robots, Floor }
import ./grid { Cell }
import ./order { Order }
import ./planner/plan { propose }
import ./reasons { CellReason }
import ./report { Finding, ReasonTotal, Report, Totals }
import ./robot { any_surface, OrderMinutes, Reading, Robot, RobotId, Status, Usage }
import ./room { Priority, Room, Surface, Surfaces }
import ./samples { at, midnight, running }

data Machine {
  id: RobotId,
  usage: Usage,
  surfaces: Surfaces,
  minutes: OrderMinutes,
  position: Cell,
  battery: Int,
  water: Int,
  status: Status = :ready,
  order: Order = Order { action: :wait },
  stops_at: Moment = midnight,  // as it was last told
  told_in_shift: Int? = none,
  has_checked_in: Bool = false,
}

// Every other robot leaves `shift` out of its check-ins.
fn Machine.named_shift(self) -> Int? {
  if @id % 2 == 0 { @told_in_shift } else { none }
}

data World {
  map: List<Text>,
  floor: Floor,
  machines: List<Machine> = [],
  removed: List<Machine> = [],  // which never hear of that, and keep their last orders
  now: Moment = midnight,
  shift: Int? = 1,
  shifts_started: Int = 1,
  rooms: Map<Text, Room> = Map(),
  closed: List<(Text, Closure)> = [],
  obstacles: Map<Cell, Moment> = Map(),
  cleaned: Map<Cell, RobotId> = Map(),
  crew: Map<RobotId, Machine> = Map(),  // the shift's robots, as each was last heard from
  held_up: Set<Cell> = Set(),           // what closures have cut off at some time in the shift
  numbers_used: Int = 0,
  moves: Int = 0,
}

fn World.new(map: List<Text>) -> World { World { map, floor: running(map) } }

// For ids and sequences.
fn World.next_number(edit self) -> Int {
  @numbers_used += 1
  @numbers_used
}

fn World.add_machine(
  edit self,
  usage: Usage,
  position: Cell,
  battery: Int,
  water: Int,
  surfaces: Surfaces = any_surface,
  minutes: OrderMinutes = 5,
) {
  id = @next_number()
  @machines.push(Machine { id, usage, surfaces, minutes, position, battery, water })
  @floor.add_robot(id, Robot { name: "{id}", usage, surfaces, order_minutes: minutes })
}

fn World.symbol(self, cell: Cell) -> u8? { @map.get(cell.y)?.get(cell.x) }

fn World.cells(self) -> List<Cell> {
  width = @map[0].size
  List.filled_by(@map.size * width, i => at(i % width, i / width))
}

fn World.is_wall(self, cell: Cell) -> Bool { @symbol(cell) is not some('.' | 'D') }

fn is_inside(cell: Cell, areas: [Area]) -> Bool {
  areas.any(
    area => area.x <= cell.x < area.x + area.width and area.y <= cell.y < area.y + area.height
  )
}

fn World.room_at(self, cell: Cell) -> Text? {
  for name, room in @rooms {
    if is_inside(cell, room.areas) { return name }
  }

  none
}

fn World.surface(self, cell: Cell) -> Surface {
  @room_at(cell).map(name => @rooms[name].surface) else :hard
}

fn World.priority(self, cell: Cell) -> Priority {
  @room_at(cell).map(name => @rooms[name].priority) else :normal
}

fn World.is_work_for(self, machine: Machine, cell: Cell) -> Bool {
  @symbol(cell) == '.' and not @cleaned.has(cell) and machine.surfaces.has(@surface(cell))
}

fn World.is_closed(self, cell: Cell) -> Bool {
  @closed.any(((_, closure)) => {
    has_ended = closure.until is some(end) and end <= @now
    is_inside(cell, closure.areas else [closure.area else panic("it has no room")])
      and not has_ended
  })
}

fn World.is_clear(self, cell: Cell) -> Bool {
  not (@is_wall(cell) or @obstacles.has(cell) or @is_closed(cell))
    and not @machines.any(machine => machine.status == :stuck and machine.position == cell)
}

// Returns the fewest moves to each cell that can be reached.
fn flood(starts: [Cell], can_enter: fn(Cell) -> Bool) -> Map<Cell, Int> {
  var found = Map.of(starts, cell => (cell, 0)), done = 0
  while done < found.size {
    (cell, moves) = (found.key_at(done), found.value_at(done))
    for (dx, dy) in [(0, 1), (1, 0), (0, -1), (-1, 0)] {
      next = at(cell.x + dx, cell.y + dy)
      if not found.has(next) and can_enter(next) { found[next] = moves + 1 }
    }

    done += 1
  }

  found
}

// The cells that can be reached from a dock.
fn World.near_docks(self, can_enter: fn(Cell) -> Bool) -> Map<Cell, Int> {
  docks = @cells().filter(cell => @symbol(cell) == 'D' and can_enter(cell))
  flood(docks, cell => not @is_wall(cell) and can_enter(cell))
}

fn World.check_in(edit self, i: Int, cleaned: List<Cell> = [], obstacles: List<Cell> = []) {
  Machine { id, minutes, position, battery, water, status, .. } = @machines[i]
  real_cleaned = cleaned.filter(cell => @symbol(cell) == '.')
  real_obstacles = obstacles.filter(cell => not @is_wall(cell))
  if status != :stuck { @obstacles.retain((cell, _) => cell != position) }
  for cell in real_obstacles { @obstacles[cell] = @now }

  // Cleaning only counts for the shift in which its robot was last answered, if it ever was.
  is_current = @machines[i].told_in_shift == @shift or not @machines[i].has_checked_in
  if @shift is not none and is_current {
    for cell in real_cleaned { _ = @cleaned.get_or_insert(cell, id) }
  }

  sequence = @next_number()
  reading = Reading { sequence, at: @now, position, battery_mwh: battery, water_ml: water, status }
  news = CheckIn { reading, cleaned, shift: @machines[i].named_shift(), obstacles }
  var twin = copy @floor
  answer = dispatch.check_in(edit @floor, id, news, propose)
  expect answer.shift == @shift and answer.valid_until == @now + 1m * minutes
  for cell in real_cleaned { expect @floor.shift?.cleaned_by(cell) == @cleaned.get(cell) }
  expect answer.ignored.cleaned == cleaned.count(cell => @symbol(cell) != '.')
  expect answer.ignored.obstacles == obstacles.count(cell => @is_wall(cell))

  // Its minutes make no difference to its order.
  if minutes != 5 {
    var with_five = copy twin
    with_five.set_order_minutes(id, 5)
    expect dispatch.check_in(edit with_five, id, news, propose)
      == Answer { ..answer, valid_until: @now + 5m }
  }

  // Apart from those counts, it's recorded and answered as if its stray cells had been left out.
  real_news = CheckIn { ..news, cleaned: real_cleaned, obstacles: real_obstacles }
  if real_news != news {
    expect dispatch.check_in(edit twin, id, real_news, propose)
      == Answer { ..answer, ignored: Ignored { cleaned: 0, obstacles: 0 } }
    expect twin == @floor
  }

  @machines[i].order = answer.order
  @machines[i].stops_at = answer.valid_until
  @machines[i].told_in_shift = @shift
  @machines[i].has_checked_in = true
  @crew[id] = @machines[i]
  @expect_sound_order(i)
}

fn World.expect_sound_order(self, i: Int) {
  Machine { usage, position, battery, water, status, order, .. } = @machines[i]
  expect order.reason != :planning_failed
  territory = Set.of(order.territory)
  for j, other in @machines + @removed {
    if j != i and @now < other.stops_at {
      expect not territory.has_any(Set.of(other.order.territory))
    }
  }

  expect flood(order.territory.first_items(1), cell => territory.has(cell)).size
    == order.territory.size
  expect order.territory.all(cell => @is_clear(cell))
  @expect_best_work(@machines[i], order, @holders())
  @expect_not_stranded(@machines[i], order, @holders())
  expect order.clean.is_empty() or (@shift is not none and status == :ready)
  expect (order.action == :clean) == (order.clean.size > 0)
  expect (order.action == :wait) == order.route.is_empty()

  // A robot that's ready is only left away from a dock if it can't get to one.
  if status == :ready and order.action == :wait and @symbol(position) != 'D' {
    around = flood([position], cell => @is_clear(cell))
    match around.filter((cell, _) => @symbol(cell) == 'D').values().min() {
      some(moves) => expect order.reason == :too_flat_to_dock and moves * usage.drive_mwh > battery
      none => expect order.reason == :no_route_to_dock
    }
  }

  last = order.route.last() else return
  expect order.route[0] == position and @symbol(last) == 'D'
  var left = battery - order.clean.size * usage.clean_mwh
  for step in 1..order.route.size {
    (from, to) = (order.route[step - 1], order.route[step])
    expect (from.x - to.x).abs() + (from.y - to.y).abs() == 1 and @is_clear(to)
    left -= usage.drive_mwh
  }

  keeps_reserve = order.action == :clean or @symbol(position) == 'D'
  expect left >= if keeps_reserve { usage.reserve_mwh } else { 0 }
  expect order.clean.size * usage.water_ml <= water
}

// The priorities of the cells that are open to a robot, from the highest.
fn World.open_priorities(self, machine: Machine, holders: Map<Cell, RobotId>) -> List<Priority> {
  if @shift is none or machine.status != :ready or machine.water < machine.usage.water_ml {
    return []
  }

  to_dock = @near_docks(cell => @is_clear(cell))
  open = flood([machine.position], cell => @is_clear(cell)).filter_map((cell, moves) => {
    is_free = (holders.get(cell) else machine.id) == machine.id
    has_charge = machine.has_charge_for(moves + try to_dock.get(cell))
    if is_free and has_charge and @is_work_for(machine, cell) { @priority(cell) } else { none }
  })

  [Priority.high, :normal, :low].filter(priority => open.has(priority))
}

// The robot is only idle if no cell is open to it. The order cleans all of its territory that has
// the highest open priority, and nothing else.
fn World.expect_best_work(self, machine: Machine, order: Order, holders: Map<Cell, RobotId>) {
  open = @open_priorities(machine, holders)
  expect order.action == :clean or open.is_empty()
  expect order.clean == order.territory.filter(
    cell => @is_work_for(machine, cell) and @priority(cell) == open.first()
  )
}

// Whether a cell is open to the robot, here or at a dock that it could get to if every dock
// refilled it to the charge that it has now.
fn World.can_get_to_work(self, machine: Machine, holders: Map<Cell, RobotId>) -> Bool {
  Machine { usage, battery, .. } = machine
  var stops: List<Cell> = [machine.position], done = 0
  while stops.get(done) is some(position) {
    if not @open_priorities(Machine { ..machine, position }, holders).is_empty() { return true }
    for cell, moves in flood([position], cell => @is_clear(cell)) {
      if @symbol(cell) == 'D' and battery - moves * usage.drive_mwh >= usage.reserve_mwh {
        stops.push_unique(cell)
      }
    }

    done += 1
  }

  false
}

// An idle robot leaves a dock just if it's short of charge, and other docks lead it to work.
fn World.expect_not_stranded(self, machine: Machine, order: Order, holders: Map<Cell, RobotId>) {
  if order.action == :clean or @symbol(machine.position) != 'D' { return }
  expect (order.action == :go_to_dock)
    == (order.reason == :low_battery and @can_get_to_work(machine, holders))
  if order.route.last() is some(position) {
    expect position != machine.position
    expect @can_get_to_work(Machine { ..machine, position }, holders)
  }
}

// Follows a robot's order for some moves, or until something is in the way, and returns the cells
// that it cleaned.
fn World.drive(edit self, i: Int, moves: Int) -> List<Cell> {
  var machine = @machines[i], cleaned = List<Cell>()
  var to_clean = Set.of(machine.order.clean)
  is_expired = @now >= machine.stops_at
  for step, cell in machine.order.route.first_items(if is_expired { 0 } else { moves + 1 }) {
    if step > 0 {
      if not @is_clear(cell) { break }
      machine.position = cell
      machine.battery -= machine.usage.drive_mwh
      @moves += 1
    }

    if to_clean.swap_remove(cell) {
      machine.battery -= machine.usage.clean_mwh
      machine.water -= machine.usage.water_ml
      cleaned.push(cell)
    }
  }

  expect machine.battery >= 0 and machine.water >= 0
  @machines[i] = machine
  cleaned
}

fn World.work(edit self, i: Int, moves: Int) {
  cleaned = @drive(i, moves)
  @check_in(i, cleaned)
}

// Has the robots take turns until they've all been told to wait, twice over.
fn World.finish(edit self, moves_per_turn: Int) -> Int {
  var rounds = 0, quiet_rounds = 0
  while quiet_rounds < 2 {
    for i in 0..@machines.size { @work(i, moves_per_turn) }
    is_quiet = @machines.all(machine => machine.order.action == :wait)
    quiet_rounds = if is_quiet { quiet_rounds + 1 } else { 0 }
    rounds += 1
    expect rounds < 500
  }

  rounds
}

// Whether it has the charge to drive this far, and clean one cell.
fn Machine.has_charge_for(self, moves: Int) -> Bool {
  @battery - moves * @usage.drive_mwh - @usage.clean_mwh >= @usage.reserve_mwh
}

// All that keeps a robot from cleaning a cell, if going there and on to a dock takes these moves.
fn World.troubles(self, machine: Machine, cell: Cell, moves: Int) -> List<CellReason> {
  if not machine.surfaces.has(@surface(cell)) { return [:wrong_surface] }
  troubles: List<(CellReason, Bool)> = [
    (:robot_stuck, machine.status == :stuck),
    (:robot_paused, machine.status == :paused),
    (:robot_removed, not @machines.any(other => other.id == machine.id)),
    (:robot_silent, @now >= machine.stops_at),
    (:no_water, machine.water < machine.usage.water_ml),
    (:low_battery, not machine.has_charge_for(moves)),
  ]

  troubles.filter(trouble => trouble.1).map(trouble => trouble.0)
}

// `troubles` has an entry for each of the shift's robots that has a route to the cell.
fn World.expect_true_reason(self, missed: Finding, troubles: Map<RobotId, List<CellReason>>) {
  reason = missed.reason else panic("a missed cell has a reason")
  if troubles.any((_, own) => own.is_empty()) {
    expect reason == if @held_up.has(missed.cell) { :was_closed } else { :out_of_time }
  }

  match reason {
    :no_robot => expect troubles.is_empty()
    :wrong_surface => {
      expect troubles.has(missed.robot else panic("the reason names a robot"))
      expect troubles.all((_, own) => own == [:wrong_surface])
    }

    // A closure doesn't hide that no robot was fit for the work.
    :was_closed => {
      expect @held_up.has(missed.cell)
      expect troubles.any((_, own) => own.all(trouble => trouble == :robot_paused))
    }
    else => {
      own = troubles[missed.robot else panic("the reason names a robot")]
      expect if reason == :out_of_time { own.is_empty() } else { own.has(reason) }
    }
  }
}

fn expect_summary_of(findings: [Finding], totals: Totals, reasons: [ReasonTotal]) {
  expect totals.floor_cells == findings.size
  expect totals.cleaned == findings.count(finding => finding.outcome == :cleaned)
  expect totals.missed == findings.count(finding => finding.outcome == :missed)
  expect totals.unreachable == findings.count(finding => finding.outcome == :unreachable)
  counts =
    CellReason.all.map(reason => (reason, findings.count(finding => finding.reason == reason)))
  expect reasons.map(total => (total.reason, Int(total.cells)))
    == counts.filter(count => count.1 > 0)
}

fn World.expect_true_rooms(self, report: Report) {
  rooms = report.rooms else panic("a new report has rooms")
  expect rooms.map(room => room.name) == @rooms.keys().sorted()
  for room in rooms {
    expect room.priority == @rooms[room.name].priority and room.surface == @rooms[room.name].surface
    own = report.cells.filter(finding => is_inside(finding.cell, @rooms[room.name].areas))
    expect_summary_of(own, room.totals, room.reasons)
  }

  outside = report.outside_rooms else panic("a new report has the rest")
  rest = report.cells.filter(finding => @room_at(finding.cell) is none)
  expect_summary_of(rest, outside.totals, outside.reasons)
}

fn World.expect_true_report(self) {
  shift = @floor.shift else panic("the shift is running")
  report = Report(@floor, shift, @now, is_final: false)
  @expect_true_rooms(report)
  findings = report.cells
  expect findings.map(finding => finding.cell) == @cells().filter(cell => @symbol(cell) == '.')

  past_walls = @near_docks(_ => true)
  past_closures = @near_docks(cell => not @is_closed(cell))
  past_obstacles = @near_docks(cell => not @is_closed(cell) and not @obstacles.has(cell))
  in_reach = @near_docks(cell => @is_clear(cell))
  routes = @crew.map((_, machine) => (machine, flood([machine.position], cell => @is_clear(cell))))
  for finding in findings {
    Finding { cell, outcome, reason, robot } = finding
    if @cleaned.has(cell) {
      expect outcome == :cleaned and robot == @cleaned[cell]
    } else if in_reach.has(cell) {
      expect outcome == :missed
      troubles = routes.filter_map(((machine, moves)) => {
        (machine.id, @troubles(machine, cell, in_reach[cell] + try moves.get(cell)))
      })

      @expect_true_reason(finding, Map.of_pairs(troubles))
    } else {
      causes: List<(CellReason, Bool)> = [
        (:walled_off, not past_walls.has(cell)),
        (:closed, @is_closed(cell)),
        (:obstacle, @obstacles.has(cell)),
        (:behind_closure, not past_closures.has(cell)),
        (:behind_obstacle, not past_obstacles.has(cell)),
        (:blocked_by_robot, true),
      ]

      expect outcome == :unreachable and reason == causes.first_where(cause => cause.1)?.0
    }
  }
}

// Robots, cells, closures and obstacles are chosen by numbers that wrap around.
type Pick = Int where 0 <= it < 60
type Few = Int where 0 <= it <= 9
type Span = Int where 1 <= it <= 4
type Supply = Int where 0 <= it <= 200

type Event =
  | work(robot: Pick, moves: Few)
  | all_work(moves: Few)
  | find_obstacle(robot: Pick, x: Pick, y: Pick)
  | clean_unasked(robot: Pick, x: Pick, y: Pick)
  | list_any_cells(robot: Pick, cleaned: List<(Pick, Pick)>, obstacles: [(Pick, Pick); 2])
  | carry(robot: Pick, x: Pick, y: Pick)
  | set_status(robot: Pick, status: Status)
  | set_supplies(robot: Pick, battery: Supply, water: Supply)
  | set_minutes(robot: Pick, minutes: OrderMinutes)
  | add_robot(seed: u64)
  | remove_robot(Pick)
  | close(x: Pick, y: Pick, width: Span, height: Span, minutes: Few?)
  | close_room(Pick, minutes: Few?)
  | put_room(
    name: Few,
    corners: [(Pick, Pick); 2],
    width: Span,
    height: Span,
    priority: Priority,
    surface: Surface,
  )
  | remove_room(Pick)
  | reopen(Pick)
  | clear_obstacle(Pick)
  | end_or_start_shift
  | next_shift(hours_later: Pick)
  | pass_minutes(Few)

fn World.cell(self, x: Pick, y: Pick) -> Cell { at(x % @map[0].size, y % @map.size) }

// These may be just off the map, on any side.
fn World.any_cells(self, picks: [(Pick, Pick)]) -> List<Cell> {
  picks.map(((x, y)) => at(x % (@map[0].size + 2) - 1, y % (@map.size + 2) - 1))
}

fn World.play(edit self, event: Event) {
  count = @machines.size
  match event {
    :work(i, moves) => @work(i % count, moves)
    :all_work(moves) => for i in 0..count { @work(i, moves) }
    :find_obstacle(i, x, y) => if not @is_wall(@cell(x, y)) {
      @check_in(i % count, obstacles: [@cell(x, y)])
    }
    :clean_unasked(i, x, y) => if @symbol(@cell(x, y)) == '.' {
      @check_in(i % count, cleaned: [@cell(x, y)])
    }
    :list_any_cells(i, cleaned, obstacles) =>
      @check_in(i % count, @any_cells(cleaned), @any_cells(obstacles))
    :carry(i, x, y) => if not @is_wall(@cell(x, y)) {
      @machines[i % count].position = @cell(x, y)
      @check_in(i % count)
    }
    :set_status(i, status) => {
      @machines[i % count].status = status
      @check_in(i % count)
    }
    :set_supplies(i, battery, water) => {
      @machines[i % count].battery = battery
      @machines[i % count].water = water
      @check_in(i % count)
    }
    :set_minutes(i, minutes) => {
      @machines[i % count].minutes = minutes
      @floor.set_order_minutes(@machines[i % count].id, minutes)
    }
    :add_robot(seed) => if count < max_robots {
      var rng = random.new(seed)
      @add_random_machine(edit rng)
    }
    :remove_robot(i) => if count > 1 {
      machine = @machines.remove(i % count)
      @floor.remove_robot(machine.id, @now)
      @removed.push(machine)
    }
    :close(x, y, width, height, minutes) =>
      @close(Closure { ..@closure(minutes), area: @area(@cell(x, y), width, height) })
    :close_room(i, minutes) => if @rooms.size > 0 {
      name = @rooms.key_at(i % @rooms.size)
      @close(Closure { ..@closure(minutes), room: name, areas: @rooms[name].areas })
    }
    :put_room(name, corners, width, height, priority, surface) => {
      areas = corners.map(((x, y)) => @area(@cell(x, y), width, height))
      @put_room("{name}", Room { areas, priority, surface })
    }
    :remove_room(i) => if @rooms.size > 0 {
      name = copy @rooms.key_at(i % @rooms.size)
      _ = (@rooms.swap_remove(name), @floor.rooms.swap_remove(name))
    }
    :reopen(i) => if @closed.size > 0 { @floor.reopen(@closed.remove(i % @closed.size).0) }
    :clear_obstacle(i) => if @obstacles.size > 0 {
      cell = @obstacles.key_at(i % @obstacles.size)
      @obstacles.swap_remove(cell)
      @floor.clear_obstacle(cell)
    }
    :end_or_start_shift => if @shift is none { @start_shift() } else { @end_shift() }
    :next_shift(hours_later) => {
      if @shift is not none { @end_shift() }
      @now += 1h * (hours_later % 15)
      @start_shift()
    }
    :pass_minutes(minutes) => @now += 1m * minutes
  }

  is_passable = @floor.passable_cells(@now)
  for cell in @cells() { expect is_passable.at(cell) == @is_clear(cell) }
  @expect_true_holds()
}

fn World.holders(self) -> Map<Cell, RobotId> {
  var holders = Map<Cell, RobotId>()
  for machine in @machines + @removed {
    if @now >= machine.stops_at { continue }
    for cell in machine.order.territory { holders[cell] = machine.id }
  }

  holders
}

// Just the cells of unexpired orders are held, and the view shows none of them as another robot's.
fn World.expect_true_holds(self) {
  holders = @holders()
  for cell in @cells() { expect @floor.holder(cell, @now) == holders.get(cell) }
  expect @floor.has_held_cells(@now) == (holders.size > 0)
  view = dispatch.preview(@floor, @now)
  ready = @machines.filter(machine => machine.status == :ready and @now < machine.stops_at)
  expect view.map(((worker, _)) => worker.id) == ready.map(machine => machine.id)
  for (worker, order) in view {
    expect order.reason != :planning_failed
    expect order.territory.all(cell => not holders.has(cell) or holders[cell] == worker.id)
  }

  // In the view, a cell that's shown as one robot's counts as held.
  var taken = holders
  for (worker, order) in view {
    for cell in order.territory { taken[cell] = worker.id }
  }

  for (worker, order) in view {
    machine =
      @machines.first_where(machine => machine.id == worker.id) else panic("it's in service")
    @expect_best_work(machine, order, taken)
    @expect_not_stranded(machine, order, taken)
  }
}

fn World.area(self, corner: Cell, width: Int, height: Int) -> Area {
  Cell { x, y } = corner
  Area { x, y, width: min(width, @map[0].size - x), height: min(height, @map.size - y) }
}

// A room that would share a floor cell with another is left out.
fn World.put_room(edit self, name: Str, room: Room) {
  overlaps = @cells().any(cell => {
    @symbol(cell) == '.' and is_inside(cell, room.areas) and (@room_at(cell) else name) != name
  })

  expect @floor.overlaps_other_room(name, room) == overlaps
  if overlaps { return }
  @rooms[name] = room
  @floor.rooms[name] = room
}

// This has yet to be told what it closes.
fn World.closure(self, minutes: Few?) -> Closure {
  Closure { note: "wet", closed_by: "cleo", until: minutes.map(count => @now + 1m * count) }
}

fn World.close(edit self, closure: Closure) {
  id = "{@next_number()}"
  @closed.push((id, closure))
  @floor.close(id, closure, @now)
  @note_held_up()
}

fn World.note_held_up(edit self) {
  past_closures = @near_docks(cell => not @is_closed(cell))
  @held_up.extend(@near_docks(_ => true).keys().filter(cell => not past_closures.has(cell)))
}

fn World.start_shift(edit self) {
  @shifts_started += 1
  @shift = @shifts_started
  @obstacles.retain((_, seen_at) => @now - seen_at < 12h)
  in_service = @machines.map(machine => machine.id)
  @crew.retain((id, machine) => in_service.has(id) and @now < machine.stops_at)
  @floor.start_shift(@now)
  @held_up.clear()
  @note_held_up()
}

fn World.end_shift(edit self) {
  @expect_true_report()
  @shift = none
  @cleaned.clear()
  @floor.end_shift()
}

// The robots work on with what they have, and none stops while it could still clean a cell. They
// wait for those that a removed robot holds.
fn World.use_up_supplies(edit self) {
  _ = @finish(moves_per_turn: 9)
  @expect_true_report()

  (in_reach, held) = (@near_docks(cell => @is_clear(cell)), @holders())
  for machine in @machines {
    for cell, moves in flood([machine.position], cell => @is_clear(cell)) {
      if held.has(cell) { continue }
      if @symbol(cell) == '.' and in_reach.has(cell) and not @cleaned.has(cell) {
        expect not @troubles(machine, cell, moves + in_reach[cell]).is_empty()
      }
    }
  }

  if not held.is_empty() {
    @play(:pass_minutes(5))
    @use_up_supplies()
  }
}

// After the events, the night has two endings. In one, the robots aren't resupplied. In the other,
// every robot is made ready with ample supplies, and has to clean all in reach that
// it has the surface for.
fn World.play_to_the_end(edit self, events: [Event]) {
  for event in events { @play(event) }
  if @shift is none { @start_shift() }
  @expect_true_report()

  var unsupplied = copy self
  unsupplied.use_up_supplies()

  @now += 1h  // No order lasts longer.
  @play(:pass_minutes(0))
  for i in 0..@machines.size {
    @machines[i].battery = 100_000
    @machines[i].water = 100_000
    @play(:set_status(i, :ready))
  }

  near_docks = @near_docks(cell => @is_clear(cell))
  at_large = @machines.filter(machine => near_docks.has(machine.position))
  _ = @finish(moves_per_turn: max(4, near_docks.size / 10))
  for machine in at_large {
    for cell, _ in flood([machine.position], cell => @is_clear(cell)) {
      expect not @is_work_for(machine, cell)
    }
  }

  @expect_true_report()
}

fn random_map(
  edit rng: random.Rng,
  width: Int,
  height: Int,
  wall_percent: Int,
  docks: [Cell],
) -> List<Text> {
  List.filled_by(height, y => {
    symbols = List.filled_by(width, x => {
      if docks.has(at(x, y)) { "D" } else if rng.below(100) < wall_percent { "#" } else { "." }
    })

    symbols.join("")
  })
}

// Its supplies are anything from none to about enough for the whole floor.
fn World.add_random_machine(edit self, edit rng: random.Rng) {
  usage = Usage {
    drive_mwh: 1 + rng.below(3),
    clean_mwh: rng.below(4),
    water_ml: rng.below(3),
    reserve_mwh: rng.below(10),
  }

  places = @cells().filter(cell => not @is_wall(cell))
  position = places[rng.below(places.size)]
  (battery, water) = (rng.below(6 * places.size), rng.below(2 * places.size))
  @add_machine(usage, position, battery, water, random_surfaces(edit rng), random_minutes(edit rng))
}

// These are short, so that orders often expire between events.
fn random_minutes(edit rng: random.Rng) -> OrderMinutes {
  if rng.below(2) == 0 { 5 } else { 1 + rng.below(15) }
}

fn random_surfaces(edit rng: random.Rng) -> Surfaces {
  match rng.below(4) {
    0 => [:hard]
    1 => [:carpet]
    else => any_surface
  }
}

// One floor in three starts with none.
fn World.add_random_rooms(edit self, edit rng: random.Rng) {
  if rng.below(3) == 0 { return }
  for name in 0..10 {
    area = @area(@cell(rng.below(60), rng.below(60)), 1 + rng.below(6), 1 + rng.below(6))
    (priority, surface) = (Priority.all[rng.below(3)], Surface.all[rng.below(2)])
    @put_room("{name}", Room { areas: [area], priority, surface })
  }
}

test "every order is sound, and all that can be cleaned is, whatever happens" (
  seed: u64,
  events: List<Event>,
) {
  var rng = random.new(seed)
  var world = World(random_map(edit rng, 6, 6, wall_percent: 20, docks: [at(0, 0), at(5, 5)]))
  for i in 0..3 {
    usage = Usage { drive_mwh: 1 + i % 2, clean_mwh: i, water_ml: i, reserve_mwh: 4 * i }
    world.add_machine(
      usage,
      if i == 2 { at(5, 5) } else { at(0, 0) },
      rng.below(200),
      rng.below(60),
      random_surfaces(edit rng),
      random_minutes(edit rng),
    )
  }

  world.add_random_rooms(edit rng)
  world.play_to_the_end(events)
}

test "the same holds for long nights, on floors of any shape, with many robots" (
  seed: u64,
  events: [Event; 60],
) {
  set_time_limit(120s)
  var rng = random.new(seed)
  (width, height) = (1 + rng.below(20), 1 + rng.below(20))
  docks = List.filled_by(1 + rng.below(4), _ => at(rng.below(width), rng.below(height)))
  wall_percent = rng.below(40)
  var world = World(random_map(edit rng, width, height, wall_percent, docks))
  for _ in 0..=rng.below(12) { world.add_random_machine(edit rng) }
  world.add_random_rooms(edit rng)
  world.play_to_the_end(events)
}

// The world's one robot follows its orders until it has to wait with a full battery. Docks may fill
// it unevenly, and it may check in before they've begun, or partway to one.
fn World.roam(edit self, edit rng: random.Rng, full: Int, shortfall: Int) {
  var sent_to = List<Cell>()  // since it last had work
  @check_in(0)
  for _ in 0..2000 {
    order = copy @machines[0].order
    stops_early = order.action == :go_to_dock and rng.below(2) == 0
    cleaned = @drive(0, if stops_early { 1 + rng.below(3) } else { order.route.size })
    is_docked = @symbol(@machines[0].position) == 'D'
    match order.action {
      :clean => sent_to.clear()
      :go_to_dock => {
        dock = order.route[order.route.size - 1]
        if sent_to.last() != dock {
          expect not sent_to.has(dock)
          sent_to.push(dock)
        }
      }
      :wait => {
        if @machines[0].battery == full or not is_docked { return }
        @machines[0].battery = full
      }
    }

    if order.action != :wait and is_docked and rng.below(2) == 0 {
      @machines[0].battery = max(@machines[0].battery, full - rng.below(shortfall + 1))
    }

    @check_in(0, cleaned)
  }

  panic("the robot never stops")
}

test "a robot that docks refill is led to all the work that it can get to, and never in circles" (
  seed: u64,
  events: [Event; 4],
) {
  set_time_limit(120s)
  var rng = random.new(seed)
  (width, height) = (8 + rng.below(33), 1 + rng.below(4))
  docks = List.filled_by(2 + rng.below(10), _ => at(rng.below(width), rng.below(height)))
  wall_percent = rng.below(5 * height)
  var world = World(random_map(edit rng, width, height, wall_percent, docks))
  usage = Usage { drive_mwh: 2, clean_mwh: rng.below(6), water_ml: 0, reserve_mwh: 5 }
  full = 10 + rng.below(30)
  world.add_machine(usage, docks[0], full, 0, random_surfaces(edit rng))
  world.add_random_rooms(edit rng)
  for event in events { world.play(event) }

  world.roam(edit rng, full, shortfall: rng.below(10))
}

// Eight rooms off a corridor, which has the only dock at one end.
fn offices() -> List<Text> {
  room = List.filled(7, "........#".repeat(4))
  doors = "###.#####".repeat(4)
  room + [doors, "D" + ".".repeat(35), ".".repeat(36), doors] + room
}

fn offices_with(robots: Int) -> World {
  var world = World(offices())
  for _ in 0..robots { world.add_machine(samples.usage, at(0, 8), 100_000, 100_000) }
  world
}

test "four robots clean some offices in much less time than one, and with little extra driving" {
  floor_cells = offices().sum(line => line.count("."))
  var alone = offices_with(robots: 1), together = offices_with(robots: 4)
  for i in 0..4 { together.check_in(i) }

  (rounds_alone, rounds_together) = (alone.finish(10), together.finish(10))
  expect alone.cleaned.size == floor_cells and together.cleaned.size == floor_cells
  expect rounds_together * 2 < rounds_alone
  expect alone.moves * 2 < floor_cells * 3 and together.moves < floor_cells * 2
}
