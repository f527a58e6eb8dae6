// What one saved change may do to a floor. `State.rules` asks these of every change.
import ./floor { Floor }
import ./grid { Cell }
import ./robot { RobotId }

pub fn keeps_map(was: Floor, floor: Floor) -> Bool { was.grid == floor.grid }

spec fn has_separate_rooms(floor: Floor) -> Bool {
  every cell: Cell {
    every name, room in floor.rooms {
      every other_name, other in floor.rooms {
        if floor.grid.is_floor(cell) and room.covers(cell) and other.covers(cell) {
          name == other_name
        }
      }
    }
  }
}

// No floor cell comes to be in two rooms. Only the rooms that have changed need to be looked at.
pub fn keeps_rooms_apart(was: Floor, floor: Floor) -> Bool {
  claim if result and identical(was.grid, floor.grid) and has_separate_rooms(was) {
    has_separate_rooms(floor)
  }

  floor.rooms.all(
    (name, room) => was.rooms.get(name) == room or not floor.overlaps_other_room(name, room)
  )
}

// Whether this change records a newer check-in from the robot.
fn checks_in(id: RobotId, was: Floor, floor: Floor) -> Bool {
  reading = floor.robots.get(id)?.reading else return false
  earlier = was.robots.get(id)?.reading else return true
  earlier.sequence < reading.sequence
}

// Each cell that a robot held is still its own, and for just as long, unless it has checked in.
pub fn keeps_holds(was: Floor, floor: Floor, now: Moment) -> Bool {
  was.given_to.all(cell => {
    holder = was.holder(cell, now) else return true
    is_kept =
      floor.holder(cell, now) == holder and floor.order_expiry(holder) == was.order_expiry(holder)
    is_kept or checks_in(holder, was, floor)
  })
}

// When a robot's last order expires, or expired, only changes at its next check-in.
pub fn keeps_expiries(was: Floor, floor: Floor) -> Bool {
  floor.robots.all((id, robot) => {
    robot.order_expiry() == was.robots.get(id)?.order_expiry() or checks_in(id, was, floor)
  })
}

pub fn keeps_minutes(was: Floor, floor: Floor) -> Bool {
  floor.robots.all((id, robot) => robot.order_minutes == was.robots.get(id)?.order_minutes)
}

// A robot's reading is only replaced by a newer one.
pub fn keeps_readings(was: Floor, floor: Floor) -> Bool {
  floor.robots.all((id, robot) => {
    robot.reading == was.robots.get(id)?.reading or checks_in(id, was, floor)
  })
}

// While a shift runs, a cell that's cleaned stays credited to the same robot.
pub fn keeps_cleaning(was: Floor, floor: Floor) -> Bool {
  earlier = was.shift else return true
  shift = floor.shift else return true
  shift.number != earlier.number or earlier.progress.all(cell => {
    not earlier.is_cleaned(cell) or shift.cleaned_by(cell) == earlier.cleaned_by(cell)
  })
}

// A cell only becomes cleaned at a check-in of the robot that gets the credit.
pub fn invents_no_cleaning(was: Floor, floor: Floor) -> Bool {
  shift = floor.shift else return true
  shift.progress.all(cell => {
    id = shift.cleaned_by(cell) else return true
    is_old =
      was.shift is some(earlier) and earlier.number == shift.number and earlier.is_cleaned(cell)
    is_old or checks_in(id, was, floor)
  })
}

// A closure stays as it is until it runs out, or a change reopens it and does nothing else.
pub fn keeps_closures(was: Floor, floor: Floor, now: Moment) -> Bool {
  all_kept = was.closures.all((id, closure) => {
    floor.closures.get(id) == closure or (closure.until is some(end) and end <= now)
  })

  if all_kept { return true }
  lacks_just_one(was.closures, floor.closures)
    and floor == Floor { ..was, closures: floor.closures }
}

// Whether this change records a check-in from this cell, by a robot that isn't stuck.
fn checks_in_from(cell: Cell, was: Floor, floor: Floor) -> Bool {
  floor.robots.any((id, robot) => {
    robot.reading?.position == cell and robot.stuck_at() is none and checks_in(id, was, floor)
  })
}

// An obstacle stays known until a shift starts 12 hours after it was last seen, a robot checks in
// from its cell, or a change clears it and does nothing else.
pub fn keeps_obstacles(was: Floor, floor: Floor, now: Moment) -> Bool {
  starts_shift = was.shift is none and floor.shift is not none
  all_kept = was.obstacles.all((cell, seen_at) => {
    floor.obstacles.has(cell)
      or (starts_shift and seen_at + 12h <= now)
      or checks_in_from(cell, was, floor)
  })

  if all_kept { return true }
  lacks_just_one(was.obstacles, floor.obstacles)
    and floor == Floor { ..was, obstacles: floor.obstacles }
}

fn lacks_just_one<K: Key, V: Equal>(earlier: Map<K, V>, later: Map<K, V>) -> Bool {
  earlier.any((lost, _) => {
    not later.has(lost) and earlier.all((key, value) => key == lost or later.get(key) == value)
  })
}
