import ../floor { Floor }
import ../samples { add_robot_for, add_room, at, midnight, place, rectangle, running, shut }

// Shows each cell's owner by its id.
fn picture(floor: Floor, now: Moment = midnight) -> List<Text> {
  owners = draw(Survey(floor, now, :overview)).owners
  floor.grid.draw((cell, tile) => {
    if owners.at(cell) is some(id) { Char(u8('0') + u8(id)) } else { tile.symbol }
  })
}

test "robots that share a dock split the floor evenly" {
  var floor = running(["D........"])
  for id in 1..=2 { place(edit floor, id, at(0, 0)) }
  expect picture(floor) == ["D11112222"]
}

test "a territory is as large as its robot's charge and water allow" {
  // Three cells take 6 moves, 6 mWh of cleaning and the reserve of 5.
  var floor = running(["D....."])
  place(edit floor, 1, at(0, 0), battery_mwh: 17)
  expect picture(floor) == ["D111.."]
  place(edit floor, 1, at(0, 0), battery_mwh: 16)
  expect picture(floor) == ["D11..."]
  place(edit floor, 1, at(0, 0), water_ml: 4)
  expect picture(floor) == ["D1111."]
  place(edit floor, 1, at(0, 0), battery_mwh: 8)
  expect picture(floor) == ["D....."]
}

test "a strong robot takes what a weak one can't finish" {
  var floor = running(["D........"])
  place(edit floor, 1, at(0, 0))
  place(edit floor, 2, at(0, 0), water_ml: 2)
  expect picture(floor) == ["D22111111"]
}

test "a robot that stops leaves its share to the others" {
  var floor = running(["D....", "....."])
  place(edit floor, 1, at(0, 0))
  place(edit floor, 2, at(4, 1), status: :paused)
  expect picture(floor) == ["D1111", "11111"]
  place(edit floor, 2, at(4, 1), status: :stuck)
  expect picture(floor) == ["D1111", "1111."]
  expect picture(floor, midnight + 5m) == ["D....", "....."]
}

test "a territory crosses cleaned cells only to reach more work" {
  var floor = running(["D......"])
  place(edit floor, 1, at(0, 0), cleaned: [at(2, 0), at(3, 0), at(5, 0), at(6, 0)])
  expect picture(floor) == ["D1111.."]
}

test "what's behind a closed door is left until it opens" {
  var floor = running(["D....."])
  place(edit floor, 1, at(0, 0))
  shut(edit floor, at(3, 0), until: midnight + 1m)
  expect picture(floor) == ["D11..."]
  expect picture(floor, midnight + 1m) == ["D11111"]
}

test "a territory doesn't cross work that another robot can do" {
  var floor = running(["D........."])
  add_room(edit floor, rectangle(2, 0, 7), surface: :carpet)
  add_robot_for(edit floor, 1, :hard)
  add_robot_for(edit floor, 2, :carpet)
  place(edit floor, 1, at(0, 0))
  expect picture(floor) == ["D111111111"]
  place(edit floor, 2, at(9, 0))
  expect picture(floor) == ["D12222222."]
}

test "the view gives a robot lesser work only if others have all of the more urgent" {
  var floor = running(["D......"])
  add_room(edit floor, rectangle(1, 0, 2), priority: :low)
  add_room(edit floor, rectangle(6, 0), priority: :high)
  place(edit floor, 1, at(0, 0))
  expect picture(floor) == ["D.....1"]
  place(edit floor, 2, at(0, 0))
  expect picture(floor) == ["D..2221"]
}
