import ./robot { Amount }
import ./samples { add_room, at, floor_of, midnight, place, reading_of, rectangle, shut, usage }

// Judges an order for a robot at (1, 0). (2, 1) is closed, (0, 1) has an obstacle and (2, 0) is
// carpet.
fn is_allowed(
  route: List<Cell>,
  clean: List<Cell>,
  battery_mwh: Amount = 99,
  water_ml: Amount = 9,
  territory: List<Cell>? = none,
  action: Action? = none,
  surfaces: List<Surface> = [:hard, :carpet],
) -> Bool {
  var floor = floor_of(["D..#", "...."])
  shut(edit floor, at(2, 1))
  add_room(edit floor, rectangle(2, 0), surface: :carpet)
  place(edit floor, 1, at(1, 0), battery_mwh, water_ml, obstacles: [at(0, 1)])
  reading = floor.robots.get(1)?.reading else panic("it has checked in")
  usual: Action = if route.is_empty() {
    :wait
  } else if clean.is_empty() {
    :go_to_dock
  } else {
    :clean
  }

  order = Order { action: action else usual, territory: territory else clean, clean, route }
  order.is_safe(usage, surfaces, reading, floor, midnight)
}

const there_and_back: List<Cell> = [at(1, 0), at(2, 0), at(1, 0), at(0, 0)]

test "work needs the charge, the reserve and the water" {
  expect is_allowed(there_and_back, [at(2, 0)], battery_mwh: 10, water_ml: 1)
  expect not is_allowed(there_and_back, [at(2, 0)], battery_mwh: 9)
  expect not is_allowed(there_and_back, [at(2, 0)], water_ml: 0)
}

test "going home may spend the reserve" {
  expect is_allowed([at(1, 0), at(0, 0)], [], battery_mwh: 1)
  expect not is_allowed([at(1, 0), at(0, 0)], [], battery_mwh: 0)
}

test "a drive from one dock to another has to leave the reserve" {
  var floor = floor_of(["D.D"])
  battery_mwh = each(6, 7)
  reading = reading_of(edit floor, 1, at(0, 0), battery_mwh, 0, :ready)
  order = Order { action: :go_to_dock, route: [at(0, 0), at(1, 0), at(2, 0)] }
  expect order.is_safe(usage, [:hard], reading, floor, midnight) == (battery_mwh == 7)
}

test "work has to be on the route" {
  expect is_allowed([], [])
  expect not is_allowed([], [at(1, 0)])
  expect not is_allowed(there_and_back, [at(1, 1)])
}

test "a route has to lead from the robot to a dock, over passable cells" {
  expect not is_allowed([at(0, 0)], [])
  expect not is_allowed([at(1, 0), at(2, 0)], [])
  expect not is_allowed([at(1, 0), at(1, 1), at(0, 0)], [])
  expect not is_allowed([at(1, 0), at(1, 1), at(0, 1), at(0, 0)], [])
  for blocked in [at(2, 1), at(3, 0), at(2, -1)] {
    expect not is_allowed([at(1, 0), at(2, 0), blocked, at(2, 0), at(1, 0), at(0, 0)], [])
  }
}

test "a territory has to be in one piece" {
  route: List<Cell> = [at(1, 0), at(1, 1)] + there_and_back
  corners: List<Cell> = [at(1, 1), at(2, 0)]
  expect not is_allowed(route, corners)
  expect is_allowed(route, corners, territory: corners + [at(1, 0)])
  expect not is_allowed(route, corners, territory: corners + [at(2, 1)])
}

test "a territory has all of its work, and no cell that's blocked" {
  expect not is_allowed(there_and_back, [at(2, 0)], territory: [at(1, 0)])
  expect not is_allowed(there_and_back, [at(0, 0)])
  for blocked in [at(2, 1), at(3, 0), at(2, -1)] {
    expect not is_allowed(there_and_back, [at(2, 0)], territory: [at(2, 0), blocked])
  }
}

test "an order's action has to be what the rest of it says" {
  action = each(Action.all)
  expect is_allowed(there_and_back, [at(2, 0)], action: action) == (action == :clean)
  expect is_allowed(there_and_back, [], action: action) == (action == :go_to_dock)
  expect is_allowed([], [], action: action) == (action == :wait)
  expect not is_allowed([], [], territory: [at(2, 0)], action: action)
}

test "work has to be on the robot's surfaces, though its route and territory needn't be" {
  (surface, both) = (each(Surface.all), [at(1, 0), at(2, 0)])
  expect is_allowed(there_and_back, [at(1, 0)], territory: both, surfaces: [surface])
    == (surface == :hard)
  expect is_allowed(there_and_back, [at(2, 0)], territory: both, surfaces: [surface])
    == (surface == :carpet)
  expect not is_allowed(there_and_back, both, surfaces: [surface])
}
