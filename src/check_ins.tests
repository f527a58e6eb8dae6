import ./samples { at, floor_of, midnight, place }

test "a cell is credited to the first robot that cleans it during the shift" {
  var floor = floor_of(["D.."])
  place(edit floor, 1, at(0, 0), cleaned: [at(1, 0), at(2, 0)])
  floor.start_shift(midnight)
  place(edit floor, 1, at(0, 0))
  place(edit floor, 2, at(1, 0), cleaned: [at(1, 0), at(1, 0)])
  place(edit floor, 1, at(1, 0), cleaned: [at(1, 0)])
  expect floor.shift?.progress.rows == [[:dirty, :cleaned(2), :dirty]]
}

test "the order of a check-in and a shift's start decides what counts, whatever the clock said" {
  var floor = floor_of(["D.."])
  place(edit floor, 1, at(0, 0))
  floor.start_shift(midnight + each(-1h, 0s, 1h))
  for x in 1..=2 { place(edit floor, 1, at(0, 0), cleaned: [at(x, 0)]) }
  expect floor.is_dirty(at(1, 0)) and not floor.is_dirty(at(2, 0))
}

test "a check-in that was saved without `shifts_seen` goes by its time" {
  var floor = floor_of(["D."])
  place(edit floor, 1, at(0, 0))
  floor.robots[1].shifts_seen = none
  started_at = midnight + each(-1ms, 0s, 1ms)
  floor.start_shift(started_at)
  place(edit floor, 1, at(0, 0), cleaned: [at(1, 0)])
  expect floor.is_dirty(at(1, 0)) == (started_at > midnight)
}
