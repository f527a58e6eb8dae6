// Shortest paths. A robot moves one cell at a time, and never diagonally.
import ./grid { marks, Cell, Layer }

// The fewest moves between each cell and the nearest of some starting cells, or none if there's no
// way through.
pub type Distances = Layer<Int?>

// A start needn't be open, so a robot can drive off a cell that was closed under it.
pub fn distances(is_open: Layer<Bool>, starts: [Cell]) -> Distances {
  var found: Distances = is_open.map((_, _) => none)
  for start in starts { found.set(start, 0) }

  var edge = copy starts, next_edge = List<Cell>(), moves = 0
  while not edge.is_empty() {
    moves += 1
    for cell in edge {
      for next in cell.neighbors() {
        if marks(is_open, next) and found.at(next) is none {
          found.set(next, moves)
          next_edge.push(next)
        }
      }
    }

    swap(edit edge, edit next_edge)
    next_edge.clear()
  }

  found
}

// Returns a shortest path from `from` to the nearest start, with both of its ends.
pub fn path_to_start(moves: Distances, from: Cell) -> List<Cell> {
  length = moves.at(from) else panic("the cell can be reached")
  var path: List<Cell> = [from], cell = from
  for left in reverse 0..length {
    around = cell.neighbors()
    cell = around.first_where(next => moves.has(next) and moves.at(next) == left)
      else panic("a cell that was reached has a neighbor that's nearer")
    path.push(cell)
  }

  path
}
