test "a map reads back as it was written" {
  lines: List<Text> = ["D.#", "#.."]
  grid = parse(lines)
  expect grid.lines() == lines
  expect grid.is_dock(Cell { x: 0, y: 0 }) and not grid.is_floor(Cell { x: 0, y: 0 })
  expect grid.is_floor(Cell { x: 2, y: 1 }) and not grid.is_floor(Cell { x: 2, y: 0 })
  expect not grid.is_floor(Cell { x: each(-1, 3), y: 1 })
}

test "a map that makes no sense is refused" {
  expect parse([]) fails :bad_size
  expect parse([""]) fails :bad_size
  expect parse(["D.", "."]) fails :ragged
  expect parse(["D?"]) fails :unknown_symbol
  expect parse(["D..", "é."]) fails :unknown_symbol
  expect parse([".#"]) fails :no_dock
}

test "a map has at most 256 cells on a side" {
  expect parse(List.filled(256, "D".repeat(256))).lines().size == 256
  expect parse(List.filled(257, "D".repeat(256))) fails :bad_size
  expect parse(["D".repeat(257)]) fails :bad_size
}
