// What a robot says when it checks in, and how a floor records that.
import json { Json }
import ./floor { Floor }
import ./grid { Cell, Grid }
import ./robot { Reading, Robot, RobotId }
import ./shift { Shift }

pub data CheckIn {
  reading: Reading,
  cleaned: List<Cell> = [],
  shift: Int? = none,  // the shift that those were cleaned for, if the robot says
  obstacles: List<Cell> = [],
}

// How many entries of each of a check-in's lists were strays.
pub data Ignored is Json { cleaned: Size, obstacles: Size }

pub type BadCheckIn = out_of_order(last_sequence: Int) | position_in_wall

pub fn record(edit floor: Floor, id: RobotId, check_in: CheckIn) -> Ignored {
  require floor.robots.has(id)
  claim succeeds == is_valid(check_in, id, old floor)
  claim if succeeds {
    is_recorded(check_in, id, old floor, floor)
  } else {
    identical(floor, old floor)
  }

  claim if succeeds { counts_strays(result, check_in, floor.grid) }
  claim identical(floor.given_to, old floor.given_to)

  // Whether the check-in is in order, and which shift it's for, go by the robot's previous one.
  previous = floor.robots.get(id) else panic("the robot is on this floor")
  if refusal(check_in.reading, previous, floor.grid) is some(bad) { fail bad }

  news = check_in.without_strays(floor.grid)
  record_reading(edit floor, id, news.reading)
  record_obstacles(edit floor, news)
  if edit floor.shift is some(shift) and news.is_for(shift, previous) {
    shift.mark_cleaned(news.cleaned, by: id)
  }

  Ignored {
    cleaned: check_in.cleaned.size - news.cleaned.size,
    obstacles: check_in.obstacles.size - news.obstacles.size,
  }
}

fn refusal(reading: Reading, previous: Robot, grid: Grid) -> BadCheckIn? {
  // A check-in that was delayed would replace a reading with an older one.
  if previous.reading is some(last) and reading.sequence <= last.sequence {
    return :out_of_order(last.sequence)
  }

  if grid.is_wall(reading.position) { :position_in_wall } else { none }
}

fn record_reading(edit floor: Floor, id: RobotId, reading: Reading) {
  var robot = floor.robots.get(id) else panic("the robot is on this floor")
  robot.reading = reading
  robot.last_order_minutes = robot.order_minutes
  robot.shifts_seen = floor.shifts_started
  floor.robots[id] = robot
  if edit floor.shift is some(shift) { shift.crew[id] = robot }
}

// A robot that isn't stuck shows that its own cell is clear, unless it says otherwise.
fn record_obstacles(edit floor: Floor, news: CheckIn) {
  Reading { at, position, status, .. } = news.reading
  floor.note_obstacles(news.obstacles, at)
  if status is not :stuck and not news.obstacles.has(position) { floor.clear_obstacle(position) }
}

// Cleaning that was done for an earlier shift says nothing about this one. `previous` has to be the
// robot as it was before this check-in, since afterward it has always seen the running shift.
fn CheckIn.is_for(self, shift: Shift, previous: Robot) -> Bool {
  @shift == shift.number or (@shift is none and not shift.began_after_last_check_in(previous))
}

// Sensors see walls, and brushes run over docks.
fn CheckIn.without_strays(self, grid: Grid) -> CheckIn {
  claim every cell: Cell {
    result.cleaned.has(cell) == (@cleaned.has(cell) and grid.is_floor(cell))
  }

  claim every cell: Cell {
    result.obstacles.has(cell) == (@obstacles.has(cell) and not grid.is_wall(cell))
  }

  cleaned = @cleaned.filter(cell => grid.is_floor(cell))
  obstacles = @obstacles.filter(cell => not grid.is_wall(cell))
  CheckIn { ..self, cleaned, obstacles }
}

// The rest says what `record` has to do. It repeats some of that code on purpose, so that one slip
// can't change both.

// The check-in is the robot's newest, and from a cell where it could be, whatever cells it lists.
pub spec fn is_valid(check_in: CheckIn, id: RobotId, floor: Floor) -> Bool {
  Reading { sequence, position, .. } = check_in.reading
  if floor.robots.get(id)?.reading is some(last) and last.sequence >= sequence { return false }
  floor.grid.is_floor(position) or floor.grid.is_dock(position)
}

pub spec fn counts_strays(ignored: Ignored, check_in: CheckIn, grid: Grid) -> Bool {
  ignored.cleaned == check_in.cleaned.count(cell => not grid.is_floor(cell))
    and ignored.obstacles
      == check_in.obstacles.count(cell => not (grid.is_floor(cell) or grid.is_dock(cell)))
}

// `floor` has all that the robot said in this check-in, all that `was` had, and no other news.
// Only floor counts as cleaned, and only floor and docks can have obstacles. A robot that isn't
// stuck says that its own cell has none, unless it lists it.
pub spec fn is_recorded(check_in: CheckIn, id: RobotId, was: Floor, floor: Floor) -> Bool {
  Floor { given_to, robots, obstacles, shift, .. } = floor
  identical(floor, Floor { ..was, given_to, robots, obstacles, shift })
    and has_reading(check_in, id, was, floor)
    and has_obstacles(check_in, was, floor)
    and has_cleaning(check_in, id, was, floor)
}

spec fn has_reading(check_in: CheckIn, id: RobotId, was: Floor, floor: Floor) -> Bool {
  was.robots.get(id) is some(robot)
    and floor.robots.get(id) is some(saved)
    and saved == Robot {
      ..robot,
      reading: check_in.reading,
      last_order_minutes: robot.order_minutes,
      shifts_seen: was.shifts_started,
      bound_for: saved.bound_for,
    }
    and every other: RobotId {
      other == id or floor.robots.get(other) == was.robots.get(other)
    }
}

spec fn has_obstacles(check_in: CheckIn, was: Floor, floor: Floor) -> Bool {
  Reading { at, position, status, .. } = check_in.reading
  every cell: Cell {
    is_seen = check_in.obstacles.has(cell) and (was.grid.is_floor(cell) or was.grid.is_dock(cell))
    is_disproved = cell == position and status is not :stuck
    floor.obstacles.get(cell)
      == if is_seen { some(at) } else if is_disproved { none } else { was.obstacles.get(cell) }
  }
}

spec fn has_cleaning(check_in: CheckIn, id: RobotId, was: Floor, floor: Floor) -> Bool {
  earlier = was.shift else return floor.shift is none
  is_late = was.robots.get(id) is some(robot) and earlier.began_after_last_check_in(robot)
  is_for_this_shift = check_in.shift == earlier.number or (check_in.shift is none and not is_late)
  floor.shift is some(shift) and shift.number == earlier.number and every cell: Cell {
    is_listed_floor = check_in.cleaned.has(cell) and was.grid.is_floor(cell)
    is_new = is_for_this_shift and is_listed_floor and not earlier.is_cleaned(cell)
    shift.cleaned_by(cell) == if is_new { some(id) } else { earlier.cleaned_by(cell) }
  }
}
