import ./samples { at }

fn passable_cells(lines: [Str]) -> Layer<Bool> {
  Layer { rows: lines.map(line => line.char_list().map(symbol => symbol == '.')) }
}

test "a path goes around walls, and not between corners" {
  moves = distances(passable_cells([".#.#", "...#", "###."]), [at(0, 0)])
  expect moves.at(at(2, 0)) == 4
  expect moves.at(at(1, 0)) is none and moves.at(at(3, 2)) is none
  expect path_to_start(moves, at(2, 0)) == [at(2, 0), at(2, 1), at(1, 1), at(0, 1), at(0, 0)]
}

test "a path leads to the nearest start" {
  moves = distances(passable_cells(["......"]), [at(0, 0), at(5, 0)])
  expect path_to_start(moves, at(3, 0)) == [at(3, 0), at(4, 0), at(5, 0)]
  expect path_to_start(moves, at(0, 0)) == [at(0, 0)]
}

test "a start that isn't passable can be left, but only for a cell that is" {
  moves = distances(passable_cells([".##."]), [at(1, 0)])
  expect moves.at(at(0, 0)) == 1 and moves.at(at(3, 0)) is none
}
