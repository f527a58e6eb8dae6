// All that's known about one floor, and the events that change it. Nothing here uses a port.
import ./area { Area }
import ./closure { Closure }
import ./grid { marks, Cell, Grid, Layer }
import ./paths { Distances }
import ./robot { OrderMinutes, Robot, RobotId }
import ./room { Priority, Room, Surface }
import ./shift { Shift }

pub const max_robots = 32
pub const max_closures = 200
pub const max_rooms = 200

// Most obstacles are gone by the next night, so a new shift forgets those not seen for this long.
const obstacle_memory = 12h

pub data Floor {
  grid: Grid,
  // which robot's latest order has each cell, though that may have expired
  given_to: Layer<RobotId?>,
  robots: Map<RobotId, Robot> = Map(),
  // when the last order of each lately removed robot expires
  removed_robots: Map<RobotId, Moment> = Map(),
  closures: Map<Text, Closure> = Map(),  // by id, including some that have run out
  obstacles: Map<Cell, Moment> = Map(),  // with when each was last seen
  shift: Shift? = none,                  // the one that's running
  shifts_started: Int = 0,
  rooms: Map<Text, Room> = Map(),  // by name
}

pub fn Floor.new(take grid: Grid) -> Floor {
  given_to: Layer<RobotId?> = grid.tiles.map((_, _) => none)
  Floor { grid, given_to }
}

pub fn Floor.add_robot(edit self, id: RobotId, take robot: Robot) {
  require not @robots.has(id)

  @robots[id] = robot
}

pub fn Floor.remove_robot(edit self, id: RobotId, now: Moment) {
  // A robot can't hear of its removal, so its cells are held for just as long as they were.
  claim every cell: Cell {
    every time: Moment {
      if time >= now { @holder(cell, time) == (old self).holder(cell, time) }
    }
  }

  if @order_expiry(id) is some(expiry) { @removed_robots[id] = expiry }
  @removed_robots.retain((_, expiry) => now < expiry)
  @robots.retain((other, _) => other != id)
}

pub fn Floor.set_order_minutes(edit self, id: RobotId, minutes: OrderMinutes) {
  require @robots.has(id)
  claim @robots.get(id)?.order_minutes == minutes

  // No order that's been given is cut short, drawn out or brought back.
  claim every cell: Cell {
    every time: Moment { @holder(cell, time) == (old self).holder(cell, time) }
  }

  @robots[id].order_minutes = minutes
}

pub fn Floor.order_expiry(self, id: RobotId) -> Moment? {
  @robots.get(id)?.order_expiry() else @removed_robots.get(id)
}

// Returns the robot that may be cleaning this cell, on an order that's still good.
pub fn Floor.holder(self, cell: Cell, now: Moment) -> RobotId? {
  if not @given_to.has(cell) { return none }
  id = try @given_to.at(cell)
  if @order_expiry(id) is some(expiry) and now < expiry { id } else { none }
}

pub fn Floor.has_held_cells(self, now: Moment) -> Bool {
  claim result == any cell: Cell { @holder(cell, now) is not none }

  not @given_to.all(cell => @holder(cell, now) is none)
}

// Whether these cells are on the map, and no other robot holds any of them.
pub fn Floor.can_give(self, id: RobotId, territory: [Cell], now: Moment) -> Bool {
  territory.all(cell => @given_to.has(cell) and (@holder(cell, now) else id) == id)
}

// Replaces the cells that a robot holds.
pub fn Floor.give(edit self, id: RobotId, territory: [Cell], now: Moment) {
  proved require @can_give(id, territory, now)
  claim identical(self, Floor { ..old self, given_to: @given_to })
  claim every cell in territory { @given_to.has(cell) and @given_to.at(cell) == id }
  claim every cell: Cell {
    if (old self).holder(cell, now) is some(other) and other != id {
      not territory.has(cell) and @holder(cell, now) == other
    }
  }

  cells = Set.of(territory)
  @given_to = @given_to.map((cell, earlier) => {
    if cells.has(cell) { id } else if earlier == id { none } else { earlier }
  })
}

// Whether this room shares a floor cell with one that has another name.
pub fn Floor.overlaps_other_room(self, name: Str, new: Room) -> Bool {
  claim result == any cell: Cell {
    @grid.is_floor(cell)
      and new.covers(cell)
      and any other_name, other in @rooms { other_name != name and other.covers(cell) }
  }

  in_new = area.covered(@grid, new.areas)
  in_other = room.covered(@grid, @rooms, (other_name, _) => other_name != name)
  not @grid.tiles.all(cell => not (@grid.is_floor(cell) and in_new.at(cell) and in_other.at(cell)))
}

// A cell that's in no room is hard.
pub spec fn Floor.surface(self, cell: Cell) -> Surface {
  is_carpet = any _, room in @rooms { room.surface is :carpet and room.covers(cell) }
  if is_carpet { :carpet } else { :hard }
}

pub fn Floor.surfaces(self) -> Layer<Surface> {
  claim every cell: Cell {
    if @grid.tiles.has(cell) { result.has(cell) and result.at(cell) == @surface(cell) }
  }

  carpeted = room.covered(@grid, @rooms, (_, room) => room.surface is :carpet)
  carpeted.map((_, is_carpet) => if is_carpet { Surface.carpet } else { :hard })
}

// A cell that's in no room is normal.
pub spec fn Floor.priority(self, cell: Cell) -> Priority {
  is_high = any _, room in @rooms { room.priority is :high and room.covers(cell) }
  is_low = any _, room in @rooms { room.priority is :low and room.covers(cell) }
  if is_high { :high } else if is_low { :low } else { :normal }
}

pub fn Floor.priorities(self) -> Layer<Priority> {
  claim every cell: Cell {
    if @grid.tiles.has(cell) { result.has(cell) and result.at(cell) == @priority(cell) }
  }

  high = room.covered(@grid, @rooms, (_, room) => room.priority is :high)
  low = room.covered(@grid, @rooms, (_, room) => room.priority is :low)
  high.map((cell, is_high) => if is_high {
    Priority.high
  } else if low.at(cell) {
    :low
  } else {
    :normal
  })
}

pub fn Floor.closures_in_force(self, now: Moment) -> Map<Text, Closure> {
  var in_force = @closures
  in_force.retain((_, closure) => closure.is_in_force(now))
  in_force
}

pub fn Floor.close(edit self, id: Str, take closure: Closure, now: Moment) {
  require not @closures.has(id)
  claim @closures.get(id) == old closure

  @closures = @closures_in_force(now)
  @closures[id] = closure
  @note_closed_cells(now)
}

// Lets the report say which cells a closure held up, even after it has ended.
fn Floor.note_closed_cells(edit self, now: Moment) {
  if @shift is none { return }
  past_walls = @reach(_ => false)
  is_closed = @closed_cells(now)
  past_closures = @reach(cell => is_closed.at(cell))
  cut_off =
    past_walls.cells_where((cell, moves) => moves is not none and past_closures.at(cell) is none)
  if edit @shift is some(shift) { shift.mark_closed(cut_off) }
}

pub fn Floor.reopen(edit self, id: Str) { @closures.retain((other, _) => other != id) }

pub fn Floor.note_obstacles(edit self, cells: [Cell], seen_at: Moment) {
  claim every cell: Cell {
    @obstacles.get(cell) == if cells.has(cell) { some(seen_at) } else { (old @obstacles).get(cell) }
  }

  for cell in cells { @obstacles[cell] = seen_at }
}

pub fn Floor.clear_obstacle(edit self, cell: Cell) { _ = @obstacles.swap_remove(cell) }

pub fn Floor.closed_cells(self, now: Moment) -> Layer<Bool> {
  claim every cell: Cell {
    if @grid.tiles.has(cell) {
      result.has(cell) and result.at(cell) == @is_closed(cell, now)
    }
  }

  var areas = List<Area>()
  for _, closure in @closures {
    invariant every cell: Cell {
      areas.any(area => area.has(cell)) == any done, earlier in @closures {
        not _rest.has(done) and earlier.is_in_force(now) and earlier.covers(cell)
      }
    }

    if closure.is_in_force(now) { areas.extend(closure.rectangles()) }
  }

  area.covered(@grid, areas)
}

pub spec fn Floor.is_closed(self, cell: Cell, now: Moment) -> Bool {
  any _, closure in @closures {
    closure.covers(cell) and not (closure.until is some(end) and end <= now)
  }
}

// Whether a robot may drive onto this cell. A wall, an obstacle, a stuck robot or an area that's
// still closed blocks it, and nothing else.
pub spec fn Floor.is_passable(self, cell: Cell, now: Moment) -> Bool {
  (@grid.is_floor(cell) or @grid.is_dock(cell))
    and not @obstacles.has(cell)
    and every _, robot in @robots {
      if robot.reading is some(last) and last.status is :stuck { last.position != cell }
    }
    and not @is_closed(cell, now)
}

pub fn Floor.passable_cells(self, now: Moment) -> Layer<Bool> {
  claim every cell: Cell { marks(result, cell) == @is_passable(cell, now) }

  is_closed = @closed_cells(now)
  var is_passable = @grid.tiles.map((cell, tile) => tile is not :wall and not is_closed.at(cell))
  obstructed = @obstacles.keys() + @robots.filter_map((_, robot) => robot.stuck_at())
  spec unobstructed = is_passable
  for done, blocked in obstructed {
    invariant every cell: Cell {
      marks(is_passable, cell) == (marks(unobstructed, cell) and not obstructed[..done].has(cell))
    }

    is_passable.set(blocked, false)
  }

  is_passable
}

// How far each cell is from the nearest passable dock.
pub fn Floor.moves_to_dock(self, is_passable: Layer<Bool>) -> Distances {
  docks = is_passable.cells_where((cell, passable) => passable and @grid.is_dock(cell))
  paths.distances(is_passable, docks)
}

// The same, if only walls and these cells were in the way.
pub fn Floor.reach(self, is_blocked: fn(Cell) -> Bool) -> Distances {
  @moves_to_dock(@grid.tiles.map((cell, tile) => tile is not :wall and not is_blocked(cell)))
}

pub fn Floor.start_shift(edit self, now: Moment) {
  require @shift is none

  @obstacles.retain((_, seen_at) => now < seen_at + obstacle_memory)
  @shifts_started += 1
  var crew = @robots
  crew.retain((_, robot) => robot.is_in_contact(now))
  @shift = Shift(@shifts_started, @grid, crew, now)
  @note_closed_cells(now)
}

pub fn Floor.end_shift(edit self) { @shift = none }

// Whether the running shift has yet to clean this cell.
pub fn Floor.is_dirty(self, cell: Cell) -> Bool {
  @shift is some(shift) and @grid.is_floor(cell) and not shift.is_cleaned(cell)
}
