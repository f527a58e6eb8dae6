// Short ways for tests to set up a floor.
import ./area { Area }
import ./check_ins { CheckIn }
import ./closure { Closure }
import ./dispatch
import ./floor { Floor }
import ./grid { Cell }
import ./order { Order }
import ./planner/plan { propose }
import ./robot { Amount, Reading, Robot, RobotId, Status, Usage }
import ./room { Priority, Room, Surface }

pub const midnight = Moment.epoch()
pub const usage = Usage { drive_mwh: 1, clean_mwh: 2, water_ml: 1, reserve_mwh: 5 }

pub fn at(x: Int, y: Int) -> Cell { Cell { x, y } }

pub fn along_top(columns: [Int]) -> List<Cell> { columns.map(x => at(x, 0)) }

pub fn floor_of(lines: [Text]) -> Floor { Floor(grid.parse(lines)) }

pub fn running(lines: [Text]) -> Floor {
  var floor = floor_of(lines)
  floor.start_shift(midnight)
  floor
}

pub fn shut(edit floor: Floor, cell: Cell, until: Moment? = none) {
  area = Area { x: cell.x, y: cell.y }
  floor.close("{cell}", Closure { area, note: "wet", closed_by: "cleo", until }, midnight)
}

pub fn rectangle(x: Int, y: Int, width: Int = 1, height: Int = 1) -> Area {
  Area { x, y, width, height }
}

pub fn add_room(
  edit floor: Floor,
  area: Area,
  priority: Priority = :normal,
  surface: Surface = :hard,
) {
  floor.rooms["room-{floor.rooms.size + 1}"] = Room { areas: [area], priority, surface }
}

pub fn add_robot_for(edit floor: Floor, id: RobotId, surface: Surface) {
  floor.add_robot(id, Robot { name: "robot {id}", usage, surfaces: [surface] })
}

// Returns a robot's next reading, and first adds the robot if it's new.
pub fn reading_of(
  edit floor: Floor,
  id: RobotId,
  position: Cell,
  battery_mwh: Amount,
  water_ml: Amount,
  status: Status,
) -> Reading {
  if not floor.robots.has(id) { floor.add_robot(id, Robot { name: "robot {id}", usage }) }
  sequence = (floor.robots.get(id)?.reading?.sequence else 0) + 1
  Reading { sequence, at: midnight, position, battery_mwh, water_ml, status }
}

// Records a check-in, without giving the robot an order.
pub fn place(
  edit floor: Floor,
  id: RobotId,
  position: Cell,
  battery_mwh: Amount = 1_000_000,
  water_ml: Amount = 1_000_000,
  status: Status = :ready,
  cleaned: List<Cell> = [],
  obstacles: List<Cell> = [],
) {
  reading = reading_of(edit floor, id, position, battery_mwh, water_ml, status)
  _ = check_ins.record(edit floor, id, CheckIn { reading, cleaned, obstacles })
}

// Records a check-in, and returns the order that the robot is given.
pub fn ask(
  edit floor: Floor,
  id: RobotId,
  position: Cell,
  battery_mwh: Amount = 1_000,
  water_ml: Amount = 1_000,
  status: Status = :ready,
) -> Order {
  reading = reading_of(edit floor, id, position, battery_mwh, water_ml, status)
  dispatch.check_in(edit floor, id, CheckIn { reading }, propose).order
}
