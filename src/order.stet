// What a robot is told to do, and what makes that safe. The planner's code isn't trusted: every
// order has to pass `is_safe` before it's given.
import json { Json }
import ./floor { Floor }
import ./grid { marks, Cell }
import ./pieces { is_one_move, is_one_piece }
import ./robot { Reading, Usage }
import ./room { Surface }

pub type Action = clean | go_to_dock | wait

// Why a robot has no work.
pub type IdleReason =
  | no_shift
  | not_ready
  | nothing_to_do
  | low_battery
  | no_water
  | no_route_to_dock
  | too_flat_to_dock
  | planning_failed

pub data Order is Json {
  action: Action,
  reason: IdleReason? = none,
  territory: List<Cell> = [],
  clean: List<Cell> = [],  // the territory's dirty cells that this robot is to clean
  route: List<Cell> = [],  // from the robot's own cell to a dock, or empty if it's to stay put
}

// The route leads from `start` to a dock, a cell at a time, and enters no cell that's blocked.
pub spec fn is_known_route(route: [Cell], start: Cell, floor: Floor, now: Moment) -> Bool {
  route.size > 0
    and route[0] == start
    and floor.grid.is_dock(route[route.size - 1])
    and every i in 1..route.size {
      is_one_move(route[i - 1], route[i]) and floor.is_passable(route[i], now)
    }
}

pub spec fn charge_left(order: Order, usage: Usage, reading: Reading) -> Int {
  reading.battery_mwh
    - (order.route.size - 1) * usage.drive_mwh
    - order.clean.size * usage.clean_mwh
}

// A robot that follows this order passes over all of its work, and gets to a dock. If it has work,
// it has the water for it. It may only spend its reserve to get home, and not on work or on a drive
// from one dock to another.
pub spec fn gets_home(
  order: Order,
  usage: Usage,
  reading: Reading,
  floor: Floor,
  now: Moment,
) -> Bool {
  if order.route.is_empty() { return order.clean.is_empty() }
  is_going_home = order.clean.is_empty() and not floor.grid.is_dock(reading.position)
  is_known_route(order.route, reading.position, floor, now)
    and every cell in order.clean { order.route.has(cell) }
    and charge_left(order, usage, reading) >= (if is_going_home { 0 } else { usage.reserve_mwh })
    and order.clean.size * usage.water_ml <= reading.water_ml
}

// The territory is in one piece, none of it is blocked, and it has all of the work in it.
pub spec fn has_sound_territory(order: Order, floor: Floor, now: Moment) -> Bool {
  is_one_piece(order.territory)
    and every cell in order.territory { floor.is_passable(cell, now) }
    and every cell in order.clean { order.territory.has(cell) and floor.grid.is_floor(cell) }
}

// A robot goes by the action, so that has to be the one that the rest of the order was checked for.
pub fn Order.has_right_action(self) -> Bool {
  match @action {
    :clean => not @clean.is_empty()
    :go_to_dock => @territory.is_empty() and not @route.is_empty()
    :wait => @territory.is_empty() and @route.is_empty()
  }
}

pub spec fn is_sound(
  order: Order,
  usage: Usage,
  surfaces: [Surface],
  reading: Reading,
  floor: Floor,
  now: Moment,
) -> Bool {
  order.has_right_action()
    and gets_home(order, usage, reading, floor, now)
    and has_sound_territory(order, floor, now)
    and every cell in order.clean { surfaces.has(floor.surface(cell)) }
}

pub fn Order.is_safe(
  self,
  usage: Usage,
  surfaces: [Surface],
  reading: Reading,
  floor: Floor,
  now: Moment,
) -> Bool {
  claim result == is_sound(self, usage, surfaces, reading, floor, now)

  if not @has_right_action() { return false }
  last = @route.last() else return @clean.is_empty()
  if @route[0] != reading.position or not floor.grid.is_dock(last) { return false }
  is_passable = floor.passable_cells(now)
  for i in 1..@route.size {
    if not @route[i - 1].neighbors().has(@route[i]) { return false }
    if not marks(is_passable, @route[i]) { return false }
  }

  prove is_known_route(@route, reading.position, floor, now)
  (entered, inside) = (Set.of(@route[1..]), Set.of(@territory))
  underfoot = floor.surfaces()
  is_going_home = @clean.is_empty() and not floor.grid.is_dock(reading.position)
  reserve = if is_going_home { 0 } else { usage.reserve_mwh }
  @clean.all(cell => entered.has(cell) or cell == reading.position)
    and @charge_used(usage) + reserve <= reading.battery_mwh
    and usage.water_needed(@clean.size) <= reading.water_ml
    and pieces.is_connected(@territory)
    and @territory.all(cell => marks(is_passable, cell))
    and @clean.all(cell => inside.has(cell) and floor.grid.is_floor(cell))
    and @clean.all(cell => surfaces.has(underfoot.at(cell)))
}

pub fn Order.charge_used(self, usage: Usage) -> Int {
  moves = if @route.is_empty() { 0 } else { @route.size - 1 }
  usage.charge_for(moves, @clean.size)
}
