test "areas cover just their own cells, even where they overlap" {
  map = grid.parse(["D...", ".#..", "...."])
  is_covered =
    covered(map, [Area { x: 0, y: 0, width: 2, height: 2 }, Area { x: 1, y: 1, width: 3 }])
  expect map.draw((cell, _) => if is_covered.at(cell) { 'x' } else { '.' })
    == ["xx..", "xxxx", "...."]
}
