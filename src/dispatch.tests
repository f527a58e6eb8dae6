import ./planner/plan { propose }
import ./robot { Reading, Status }
import ./room { Priority }
import ./samples {
  add_robot_for, add_room, along_top, ask, at, floor_of, midnight, place, reading_of, rectangle,
  running, shut,
}

test "an order leads through the territory to the nearest dock" {
  var floor = running(["D...D"])
  order = ask(edit floor, 1, at(0, 0))
  expect order.action == :clean and order.clean == along_top([1, 2, 3])
  expect order.route == along_top([0, 1, 2, 3, 4])

  shut(edit floor, at(4, 0))
  expect ask(edit floor, 1, at(0, 0)).route == along_top([0, 1, 2, 3, 2, 1, 0])
}

test "a robot with no work is sent to a dock, and told why" {
  home = Order { action: :go_to_dock, route: along_top([2, 1, 0]) }
  var floor = floor_of(["D.."])
  expect ask(edit floor, 1, at(2, 0)) == Order { ..home, reason: :no_shift }

  floor.start_shift(midnight)
  expect ask(edit floor, 1, at(2, 0), battery_mwh: 8) == Order { ..home, reason: :low_battery }
  expect ask(edit floor, 1, at(2, 0), water_ml: 0) == Order { ..home, reason: :no_water }

  place(edit floor, 1, at(2, 0), cleaned: along_top([1, 2]))
  expect ask(edit floor, 1, at(2, 0)) == Order { ..home, reason: :nothing_to_do }
  expect ask(edit floor, 1, at(0, 0)) == Order { action: :wait, reason: :nothing_to_do }
}

test "a robot that can't get to a dock stays where it is" {
  var floor = running(["D..."])
  stay = Order { action: :wait }
  expect ask(edit floor, 1, at(3, 0), status: :stuck) == Order { ..stay, reason: :not_ready }
  expect ask(edit floor, 1, at(3, 0), battery_mwh: 2) == Order { ..stay, reason: :too_flat_to_dock }
  shut(edit floor, at(1, 0))
  expect ask(edit floor, 1, at(3, 0)) == Order { ..stay, reason: :no_route_to_dock }
}

test "a robot drives off a cell that's closed under it, and doesn't come back to it" {
  var floor = running(["D..."])
  shut(edit floor, at(2, 0))
  order = ask(edit floor, 1, at(2, 0))
  expect order.clean == [at(1, 0)] and order.route == along_top([2, 1, 0])
}

test "a cell changes hands only once its holder has checked in and given it up" {
  var floor = running(["D......"])
  expect ask(edit floor, 1, at(0, 0)).territory == along_top([1, 2, 3, 4, 5, 6])
  expect ask(edit floor, 2, at(0, 0)).reason == :nothing_to_do
  expect ask(edit floor, 1, at(0, 0)).territory == along_top([1, 2, 3])
  expect ask(edit floor, 2, at(0, 0)).territory == along_top([4, 5, 6])
}

type Stop = stuck | paused | flat | dry

test "what a robot can't finish goes to another" {
  var floor = running(["D......", "D######"])
  for id in 1..=2 { place(edit floor, id, at(0, 0)) }
  expect ask(edit floor, 1, at(0, 0)).territory == along_top([1, 2, 3])

  match each(Stop.all) {
    :stuck => _ = ask(edit floor, 1, at(0, 1), status: :stuck)
    :paused => _ = ask(edit floor, 1, at(0, 1), status: :paused)
    :flat => _ = ask(edit floor, 1, at(0, 1), battery_mwh: 1)
    :dry => _ = ask(edit floor, 1, at(0, 1), water_ml: 0)
  }

  expect ask(edit floor, 2, at(0, 0)).territory == along_top([1, 2, 3, 4, 5, 6])
}

test "a silent or removed robot's cells are shared out when its order expires, and no sooner" {
  var floor = running(["D..."])
  _ = ask(edit floor, 1, at(0, 0))
  is_removed = each(false, true)
  if is_removed { floor.remove_robot(1, midnight + 1m) }

  silence = each(5m - 1ms, 5m)
  reading = Reading {
    ..reading_of(edit floor, 2, at(0, 0), 99, 99, :ready),
    at: midnight + silence,
  }

  order = check_in(edit floor, 2, CheckIn { reading }, propose).order
  expect order.clean.size == if silence < 5m { 0 } else { 3 }
}

test "a route may cross the cells that a removed robot holds" {
  var floor = running(["D...."])
  expect ask(edit floor, 1, at(0, 0), water_ml: 2).territory == along_top([1, 2])
  floor.remove_robot(1, midnight)
  expect ask(edit floor, 2, at(0, 0)) == out_and_back([3, 4])
}

// An order to clean these cells of the top row, from the dock at its left and back.
fn out_and_back(columns: [Int]) -> Order {
  cells = along_top(columns)
  route = along_top([0, 1, 2, 3, 4, 3, 2, 1, 0])
  Order { action: :clean, territory: cells, clean: cells, route }
}

test "a planner's mistake isn't passed on, and doesn't lose the robot's news" {
  var floor = running(["D.....D", ".######"])
  expect ask(edit floor, 2, at(6, 0), water_ml: 2).territory == along_top([4, 5])

  (sound, in_two_pieces, held) = (out_and_back([2, 3]), out_and_back([1, 3]), out_and_back([3, 4]))
  stranded = Order { ..sound, route: along_top([0, 1, 2, 3]) }
  proposed = each(sound, in_two_pieces, held, stranded)
  reading = reading_of(edit floor, 1, at(0, 0), 99, 99, :ready)
  news = CheckIn { reading, cleaned: [at(1, 0)], obstacles: [at(0, 1)] }

  answer = check_in(edit floor, 1, news, (_, _) => proposed)
  expect answer.order == if proposed == sound { sound } else { stand_by }
  expect not floor.is_dirty(at(1, 0)) and floor.obstacles.has(at(0, 1))
  expect floor.holder(at(4, 0), midnight) == 2
}

test "a robot's reason for being idle leaves out the surfaces that it lacks" {
  var floor = running(["D..."])
  add_room(edit floor, rectangle(1, 0, 2), surface: :carpet)
  add_robot_for(edit floor, 1, :hard)
  expect ask(edit floor, 1, at(0, 0), battery_mwh: 12).reason == :low_battery

  place(edit floor, 1, at(0, 0), cleaned: [at(3, 0)])
  expect ask(edit floor, 1, at(0, 0), battery_mwh: 0, water_ml: 0).reason == :nothing_to_do
}

test "the robot that asks gets the last urgent cell, though a weaker one is ready for it" {
  var floor = running(["D...."])
  add_room(edit floor, rectangle(4, 0), priority: each(Priority.high, :normal))
  add_room(edit floor, rectangle(1, 0, 3), priority: :low)
  place(edit floor, 1, at(0, 0), battery_mwh: 99)
  expect ask(edit floor, 2, at(0, 0)).clean == [at(4, 0)]
  expect ask(edit floor, 1, at(0, 0), battery_mwh: 99).clean == along_top([1, 2, 3])
}

test "the robot that asks only starts nearer than a weaker one if lesser work is open to it too" {
  var floor = running(["D....."])
  add_room(edit floor, rectangle(1, 0, 4), priority: :high)
  has_lesser_work = each(true, false)
  if not has_lesser_work { shut(edit floor, at(5, 0)) }
  place(edit floor, 1, at(0, 0), battery_mwh: 99)
  expect ask(edit floor, 2, at(0, 0)).clean
    == along_top(if has_lesser_work { [1, 2] } else { [3, 4] })
}

test "a robot leaves its own work for a room that has become more urgent" {
  var floor = running(["D....."])
  expect ask(edit floor, 1, at(0, 0), water_ml: 2).clean == along_top([1, 2])
  for x in [3, 5] { add_room(edit floor, rectangle(x, 0), priority: :high) }

  order = ask(edit floor, 1, at(0, 0))
  expect order.clean == along_top([3, 5]) and order.territory == along_top([3, 4, 5])
}

test "an order for the wrong surface, or for lesser work, isn't passed on" {
  var floor = running(["D...."])
  add_room(edit floor, rectangle(1, 0), priority: :high, surface: :carpet)
  add_room(edit floor, rectangle(2, 0), priority: :high)
  add_robot_for(edit floor, 1, :hard)

  x = each(1..=3)
  news = CheckIn { reading: reading_of(edit floor, 1, at(0, 0), 99, 99, :ready) }
  answer = check_in(edit floor, 1, news, (_, _) => out_and_back([x]))
  expect answer.order == if x == 2 { out_and_back([x]) } else { stand_by }
}

test "an order to be idle beside open work is taken for the planner's mistake" {
  var floor = running(["D."])
  status = each(Status.all)
  news = CheckIn { reading: reading_of(edit floor, 1, at(0, 0), 99, 99, status) }
  idle = Order { action: :wait, reason: :nothing_to_do }
  expect check_in(edit floor, 1, news, (_, _) => idle).order
    == if status == :ready { stand_by } else { idle }
}
