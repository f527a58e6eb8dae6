import ../dispatch { preview }
import ../floor { Floor }
import ../samples { along_top, ask, at, midnight, place, running, shut }

// Only the cell at the right end is dirty. A drive of 4 moves takes 9 mWh with the reserve.
fn with_far_work() -> Floor {
  var floor = running(["D...D...D."])
  place(edit floor, 1, at(0, 0), battery_mwh: 9, cleaned: along_top([1, 2, 3, 5, 6, 7]))
  floor
}

const first_drive = Order {
  action: :go_to_dock,
  reason: :low_battery,
  route: along_top([0, 1, 2, 3, 4]),
}

test "a robot isn't sent toward work that another holds, or that the view shows as another's" {
  var floor = with_far_work()
  expect preview(floor, midnight)[0].1 == first_drive

  stay = Order { action: :wait, reason: :low_battery }
  place(edit floor, 2, at(8, 0))
  expect preview(floor, midnight)[0].1 == stay
  expect ask(edit floor, 1, at(0, 0), battery_mwh: 9) == first_drive
  expect ask(edit floor, 2, at(8, 0)).clean == [at(9, 0)]
  expect ask(edit floor, 1, at(0, 0), battery_mwh: 9) == stay
}

test "a robot may be sent from a dock that's closed, but not to one" {
  var floor = with_far_work()
  shut(edit floor, at(0, 0))
  expect ask(edit floor, 1, at(0, 0), battery_mwh: 9) == first_drive
  shut(edit floor, at(4, 0))
  expect ask(edit floor, 1, at(0, 0), battery_mwh: 9).action == :wait
}

test "a robot heads for the same work whatever its charge, so a drive can't turn it back" {
  // The work at the right is nearer, but takes a drive of 6 moves. That at the left takes only 2.
  var floor = running([".D.D.D.D.D.D.D.....D."])
  place(edit floor, 1, at(11, 0), cleaned: along_top(List.filled_by(19, i => i + 1)))
  for battery_mwh in [9, 11] {
    end = ask(edit floor, 1, at(11, 0), battery_mwh).route.last() else panic("it's sent on")
    expect end.x < 11
  }
}
