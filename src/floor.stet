// All that's known about one floor, and its robots. Each part has the methods for one other
// subject, and check_ins.stet records a check-in. Nothing here uses a port.
part floor/closures, floor/holds, floor/passage, floor/rooms, floor/shifts

import ./area { Area }
import ./closure { Closure }
import ./grid { marks, Cell, Grid, Layer }
import ./paths { Distances }
import ./robot { OrderMinutes, Robot, RobotId }
import ./room { Priority, Room, Surface }
import ./shift { Shift }

pub const max_robots = 32
pub const max_closures = 200
pub const max_rooms = 200

pub data Floor {
  grid: Grid,
  // which robot's latest order has each cell, though that may have expired
  given_to: Layer<RobotId?>,
  robots: Map<RobotId, Robot> = Map(),
  // when the last order of each lately removed robot expires
  removed_robots: Map<RobotId, Moment> = Map(),
  closures: Map<Text, Closure> = Map(),  // by id, including some that have run out
  obstacles: Map<Cell, Moment> = Map(),  // with when each was last seen
  shift: Shift? = none,                  // the one that's running
  shifts_started: Int = 0,
  rooms: Map<Text, Room> = Map(),  // by name
}

pub fn Floor.new(take grid: Grid) -> Floor {
  given_to: Layer<RobotId?> = grid.tiles.map((_, _) => none)
  Floor { grid, given_to }
}

pub fn Floor.add_robot(edit self, id: RobotId, take robot: Robot) {
  require not @robots.has(id)

  @robots[id] = robot
}

pub fn Floor.remove_robot(edit self, id: RobotId, now: Moment) {
  // A robot can't hear of its removal, so its cells are held for just as long as they were.
  claim every cell: Cell {
    every time: Moment {
      if time >= now { @holder(cell, time) == (old self).holder(cell, time) }
    }
  }

  if @order_expiry(id) is some(expiry) { @removed_robots[id] = expiry }
  @removed_robots.retain((_, expiry) => now < expiry)
  @robots.retain((other, _) => other != id)
}

pub fn Floor.set_order_minutes(edit self, id: RobotId, minutes: OrderMinutes) {
  require @robots.has(id)
  claim @robots.get(id)?.order_minutes == minutes

  // No order that's been given is cut short, drawn out or brought back.
  claim every cell: Cell {
    every time: Moment { @holder(cell, time) == (old self).holder(cell, time) }
  }

  @robots[id].order_minutes = minutes
}
