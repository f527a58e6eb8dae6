import ./robot { Status }
import ./samples {
  add_robot_for, add_room, at, floor_of, midnight, place, rectangle, running, shut,
}

fn cause_at(floor: Floor, x: Int, now: Moment = midnight) -> Cause {
  causes(floor, floor.shift else panic("a shift is running"), now).at(at(x, 0))
}

test "an unreachable cell is explained by what's on it, or in the way" {
  var floor = running(["D.......#."])
  place(edit floor, 1, at(2, 0), status: :stuck, obstacles: [at(4, 0)])
  shut(edit floor, at(6, 0))
  expect [2, 3, 4, 5, 6, 7, 9].map(x => cause_at(floor, x).reason) == [
    :blocked_by_robot,
    :blocked_by_robot,
    :obstacle,
    :behind_obstacle,
    :closed,
    :behind_closure,
    :walled_off,
  ]
}

test "a missed cell is explained by the robot that came nearest to cleaning it" {
  var floor = running(["D...."])
  expect cause_at(floor, 2) == Cause { reason: :no_robot }
  place(edit floor, 1, at(0, 0), battery_mwh: 10)
  expect cause_at(floor, 1) == Cause { reason: :out_of_time, robot: 1 }
  expect cause_at(floor, 1, midnight + 5m) == Cause { reason: :robot_silent, robot: 1 }
  expect cause_at(floor, 2) == Cause { reason: :low_battery, robot: 1 }

  place(edit floor, 2, at(0, 0), water_ml: 0)
  expect cause_at(floor, 2) == Cause { reason: :no_water, robot: 2 }
  place(edit floor, 3, at(0, 0), status: :paused)
  expect cause_at(floor, 2) == Cause { reason: :robot_paused, robot: 3 }
  floor.remove_robot(3, midnight)
  expect cause_at(floor, 2) == Cause { reason: :robot_removed, robot: 3 }

  place(edit floor, 4, at(4, 0), status: :stuck)
  floor.remove_robot(4, midnight)
  expect cause_at(floor, 2) == Cause { reason: :robot_stuck, robot: 4 }
}

test "a robot that was last heard from long before the shift isn't blamed" {
  var floor = floor_of(["D."])
  place(edit floor, 1, at(0, 0))
  delay = each(1m, 5m)
  floor.start_shift(midnight + delay)
  expect cause_at(floor, 1, midnight + 1h).reason
    == if delay < 5m { :robot_silent } else { :no_robot }
}

test "a closure that has ended still explains what it held up" {
  var floor = floor_of(["D..."])
  is_before_shift = each(true, false)
  if is_before_shift { shut(edit floor, at(2, 0), until: midnight + 1m) }
  floor.start_shift(midnight)
  if not is_before_shift { shut(edit floor, at(2, 0), until: midnight + 1m) }

  place(edit floor, 1, at(0, 0))
  expect [1, 2, 3].map(x => cause_at(floor, x, midnight + 1m).reason)
    == [:out_of_time, :was_closed, :was_closed]
  place(edit floor, 1, at(0, 0), battery_mwh: 0)
  expect cause_at(floor, 3, midnight + 1m).reason == :low_battery
}

test "a closure that has ended isn't blamed if the robot was dry or stuck" {
  var floor = running(["D..."])
  shut(edit floor, at(1, 0), until: midnight + 1m)
  place(edit floor, 1, at(0, 0), water_ml: 0)
  expect cause_at(floor, 1, midnight + 1m).reason == :no_water
  place(edit floor, 1, at(3, 0), status: :stuck)
  expect cause_at(floor, 1, midnight + 1m).reason == :robot_stuck
}

test "a closure that has ended isn't blamed if no robot was left to do the work" {
  var floor = running(["D..."])
  shut(edit floor, at(0, 0), until: midnight + 1m)
  morning = midnight + 6h
  expect cause_at(floor, 3, morning) == Cause { reason: :no_robot }
  place(edit floor, 1, at(0, 0))
  expect cause_at(floor, 3, morning) == Cause { reason: :robot_silent, robot: 1 }
  floor.remove_robot(1, midnight)
  expect cause_at(floor, 3, morning) == Cause { reason: :robot_removed, robot: 1 }
}

test "a robot that lacks a cell's surface gives only that reason, and another's comes first" {
  var floor = running(["D..D#D."])
  add_room(edit floor, rectangle(2, 0, 5), surface: :carpet)
  add_robot_for(edit floor, 1, :hard)
  supply = each(0, 99)
  place(edit floor, 1, at(0, 0), supply, supply, status: each(Status.all))
  if each(false, true) { floor.remove_robot(1, midnight) }
  expect cause_at(floor, 2, midnight + each(0s, 1h)) == Cause { reason: :wrong_surface, robot: 1 }
  expect cause_at(floor, 6) == Cause { reason: :no_robot }

  place(edit floor, 2, at(3, 0), battery_mwh: 0)
  expect cause_at(floor, 2) == Cause { reason: :low_battery, robot: 2 }
}
