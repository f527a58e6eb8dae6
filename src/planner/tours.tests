import ../paths
import ../samples { at }

test "a room is swept in rows, with no wasted move" {
  room = Layer { rows: List.filled(3, List.filled(2, true)) }
  expect tour(room, room, at(0, 0)) == [at(0, 0), at(1, 0), at(1, 1), at(0, 1), at(0, 2), at(1, 2)]
}

test "a tour visits all of the work, within two moves for each cell" (
  inside: [[u8; 6]; 6],
  work: [[Bool; 6]; 6],
) {
  start = at(2, 3)
  is_work = Layer { rows: work.map(row => row.map(is_dirty => is_dirty)) }
  is_inside = is_work.map((cell, _) => cell == start or inside[cell.y][cell.x] % 4 != 1)
  moves = paths.distances(is_inside, [start])
  connected = moves.cells_where((_, found) => found is not none)

  walk = tour(is_inside, is_work, start)
  expect walk[0] == start and walk.all(cell => connected.has(cell))
  for i in 1..walk.size { expect walk[i - 1].neighbors().has(walk[i]) }
  for cell in connected { expect walk.has(cell) or not is_work.at(cell) }

  way_back = moves.at(walk[walk.size - 1]) else panic("the walk is connected")
  expect walk.size - 1 + way_back <= 2 * (connected.size - 1)
}
