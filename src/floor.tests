import ./samples { at, floor_of, midnight, place, shut }

test "a cell is blocked by a wall, a closure, an obstacle or a stuck robot" {
  var floor = floor_of(["D.....#"])
  shut(edit floor, at(1, 0), until: midnight + 10m)
  place(edit floor, 1, at(2, 0), status: :stuck, obstacles: [at(3, 0)])
  place(edit floor, 2, at(4, 0))

  passable_at_first = [true, false, false, false, true, true, false]
  expect floor.passable_cells(midnight).rows[0] == passable_at_first
  expect floor.passable_cells(midnight + 10m).at(at(1, 0))
  expect not marks(floor.passable_cells(midnight), at(each(-1, 7), 0))

  place(edit floor, 1, at(2, 0))
  floor.clear_obstacle(at(3, 0))
  expect floor.passable_cells(midnight).at(at(2, 0)) and floor.passable_cells(midnight).at(at(3, 0))
}

test "a closed dock is no way home" {
  var floor = floor_of(["D...D"])
  expect floor.moves_to_dock(floor.passable_cells(midnight)).at(at(1, 0)) == 1
  shut(edit floor, at(0, 0))
  expect floor.moves_to_dock(floor.passable_cells(midnight)).at(at(1, 0)) == 3
}

test "a new shift forgets the obstacles that haven't been seen for 12 hours" {
  var floor = floor_of(["D.."])
  place(edit floor, 1, at(0, 0), obstacles: [at(2, 0)])
  age = each(0s, 12h - 1ms, 12h)
  floor.start_shift(midnight + age)
  expect floor.obstacles.has(at(2, 0)) == (age < 12h)
}

test "a removal forgets the removed robots whose orders have expired" {
  var floor = floor_of(["D."])
  for id in 1..=3 { place(edit floor, id, at(0, 0)) }
  floor.remove_robot(1, midnight)
  floor.remove_robot(2, midnight + 5m - 1ms)
  expect floor.removed_robots.keys() == [1, 2]
  floor.remove_robot(3, midnight + 5m)
  expect floor.removed_robots.is_empty()
}
