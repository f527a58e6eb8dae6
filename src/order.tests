import ./robot { Amount }
import ./samples { at, floor_of, midnight, place, shut, usage }

// Judges an order for a robot at (1, 0). (2, 1) is closed and (0, 1) has an obstacle.
fn is_allowed(
  route: List<Cell>,
  clean: List<Cell>,
  battery_mwh: Amount = 99,
  water_ml: Amount = 9,
) -> Bool {
  var floor = floor_of(["D..#", "...."])
  shut(edit floor, at(2, 1))
  place(edit floor, 1, at(1, 0), battery_mwh, water_ml, obstacles: [at(0, 1)])
  reading = floor.robots.get(1)?.reading else panic("it has checked in")
  Order { action: :clean, territory: clean, clean, route }.is_safe(usage, reading, floor, midnight)
}

const there_and_back: List<Cell> = [at(1, 0), at(2, 0), at(1, 0), at(0, 0)]

test "work needs the charge, the reserve and the water" {
  expect is_allowed(there_and_back, [at(2, 0)], battery_mwh: 10, water_ml: 1)
  expect not is_allowed(there_and_back, [at(2, 0)], battery_mwh: 9)
  expect not is_allowed(there_and_back, [at(2, 0)], water_ml: 0)
}

test "going home may spend the reserve" {
  expect is_allowed([at(1, 0), at(0, 0)], [], battery_mwh: 1)
  expect not is_allowed([at(1, 0), at(0, 0)], [], battery_mwh: 0)
}

test "work has to be on the route" {
  expect is_allowed([], [])
  expect not is_allowed([], [at(1, 0)])
  expect not is_allowed(there_and_back, [at(1, 1)])
}

test "a route has to lead from the robot to a dock, over open cells" {
  expect not is_allowed([at(0, 0)], [])
  expect not is_allowed([at(1, 0), at(2, 0)], [])
  expect not is_allowed([at(1, 0), at(1, 1), at(0, 0)], [])
  expect not is_allowed([at(1, 0), at(1, 1), at(0, 1), at(0, 0)], [])
  for blocked in [at(2, 1), at(3, 0), at(2, -1)] {
    expect not is_allowed([at(1, 0), at(2, 0), blocked, at(2, 0), at(1, 0), at(0, 0)], [])
  }
}
