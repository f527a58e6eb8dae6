import ./robot { Amount }
import ./room { Surface }
import ./samples {
  add_room, along_top, at, midnight, place, reading_of, rectangle, running, shut, usage,
}
import ./worker { Worker }

// (1, 0) is low, (2, 0) is normal and (3, 0) is high and carpet.
fn three_priorities() -> Floor {
  var floor = running(["D..."])
  add_room(edit floor, rectangle(1, 0), priority: :low)
  add_room(edit floor, rectangle(3, 0), priority: :high, surface: :carpet)
  floor
}

// Judges an order for robot 1, at the dock, to clean these columns.
fn is_allowed(
  take floor: Floor,
  columns: [Int],
  battery_mwh: Amount = 99,
  surfaces: List<Surface> = [:hard, :carpet],
) -> Bool {
  reading = reading_of(edit floor, 1, at(0, 0), battery_mwh, 99, :ready)
  order = Order { action: :clean, clean: along_top(columns) }
  finds_no_better_work(order, Worker { id: 1, usage, surfaces, reading }, floor, midnight)
}

test "all of an order's work has to have the highest priority that's open" {
  floor = three_priorities()
  expect is_allowed(floor, [3])
  expect not (is_allowed(floor, [1]) or is_allowed(floor, [2]) or is_allowed(floor, [3, 2]))
}

test "a ready robot may only be idle if no cell is open to it" {
  // The nearest takes 2 moves, 2 mWh of cleaning and the reserve of 5.
  floor = three_priorities()
  expect is_allowed(floor, [], battery_mwh: 8) and not is_allowed(floor, [], battery_mwh: 9)
}

test "a cell isn't open to a robot that lacks the charge or the surface for it" {
  // It takes 6 moves, 2 mWh of cleaning and the reserve of 5.
  floor = three_priorities()
  expect is_allowed(floor, [2], battery_mwh: 12) and not is_allowed(floor, [2], battery_mwh: 13)
  expect is_allowed(floor, [2], surfaces: [:hard]) and not is_allowed(floor, [1], surfaces: [:hard])
}

table Change     | leaves_open: Bool {
  cleaned        | false
  closed         | false
  held_by_other  | false
  held_by_itself | true
}

test "a cell isn't open once it's cleaned, closed or held by another robot" {
  var floor = three_priorities()
  for id in 1..=2 { place(edit floor, id, at(0, 0)) }
  change = each(Change.all)
  match change {
    :cleaned => place(edit floor, 2, at(0, 0), cleaned: [at(3, 0)])
    :closed => shut(edit floor, at(3, 0))
    :held_by_other => floor.give(2, [at(3, 0)], midnight)
    :held_by_itself => floor.give(1, [at(3, 0)], midnight)
  }

  expect is_allowed(floor, [2]) != change.leaves_open
}
