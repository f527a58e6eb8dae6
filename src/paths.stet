// Shortest paths. A robot moves one cell at a time, and never diagonally.
import ./grid { marks, Cell, Layer }
import ./pieces { is_one_move }

// The fewest moves between each cell and the nearest of some starting cells, or none if there's no
// way through.
pub type Distances = Layer<Int?>

pub spec fn is_within(moves: Distances, cell: Cell, limit: Int) -> Bool {
  moves.has(cell) and moves.at(cell) is some(own) and own <= limit
}

spec fn leads_on(moves: Distances, is_passable: Layer<Bool>, from: Cell, own: Int) -> Bool {
  every to: Cell {
    if is_one_move(from, to) and marks(is_passable, to) { is_within(moves, to, own + 1) }
  }
}

// A passable cell is at most a move further than a neighbor, so no way is shorter than
// `moves` says.
pub spec fn misses_no_way(moves: Distances, is_passable: Layer<Bool>) -> Bool {
  every cell: Cell {
    if moves.has(cell) and moves.at(cell) is some(own) { leads_on(moves, is_passable, cell, own) }
  }
}

// A start needn't be passable, so a robot can drive off a cell that was closed under it.
pub fn distances(is_passable: Layer<Bool>, starts: [Cell]) -> Distances {
  claim every start in starts { is_within(result, start, 0) }
  claim misses_no_way(result, is_passable)

  var found: Distances = is_passable.map((_, _) => none)
  for start in starts {
    invariant every cell: Cell {
      if found.has(cell) and found.at(cell) is some(own) { own == 0 and starts.has(cell) }
    }

    found.set(start, 0)
  }

  var edge = copy starts, next_edge = List<Cell>(), moves = 0
  while not edge.is_empty() {
    // The search has gone on from each cell that it has found, except for those on its edge.
    invariant every cell: Cell {
      if found.has(cell) and found.at(cell) is some(own) {
        own <= moves
          and (leads_on(found, is_passable, cell, own) or (own == moves and edge.has(cell)))
      }
    }

    moves += 1
    for done, cell in edge {
      invariant every other: Cell {
        if found.has(other) and found.at(other) is some(own) {
          own <= moves
            and (leads_on(found, is_passable, other, own)
              or (own == moves - 1 and edge[done..].has(other))
              or (own == moves and next_edge.has(other)))
        }
      }

      spec earlier = found
      spec earlier_edge = next_edge
      around = cell.neighbors()
      for tried, next in around {
        invariant every i in 0..tried {
          if marks(is_passable, around[i]) { is_within(found, around[i], moves) }
        }

        invariant every other in earlier_edge { next_edge.has(other) }
        invariant every other: Cell {
          if found.has(other) {
            found.at(other) == earlier.at(other)
              or (earlier.at(other) is none and found.at(other) == moves and next_edge.has(other))
          }
        }

        if marks(is_passable, next) and found.at(next) is none {
          found.set(next, moves)
          next_edge.push(next)
        }
      }
    }

    swap(edit edge, edit next_edge)
    next_edge.clear()
  }

  found
}

// Returns a shortest path from `from` to the nearest start, with both of its ends.
pub fn path_to_start(moves: Distances, from: Cell) -> List<Cell> {
  length = moves.at(from) else panic("the cell can be reached")
  var path: List<Cell> = [from], cell = from
  for left in reverse 0..length {
    around = cell.neighbors()
    cell = around.first_where(next => moves.has(next) and moves.at(next) == left)
      else panic("a cell that was reached has a neighbor that's nearer")
    path.push(cell)
  }

  path
}

spec fn is_way(route: [Cell], is_passable: Layer<Bool>) -> Bool {
  every i in 1..route.size {
    is_one_move(route[i - 1], route[i]) and marks(is_passable, route[i])
  }
}

pub proof fn bounds_way_there(
  moves: Distances,
  is_passable: Layer<Bool>,
  route: [Cell],
  step: Int,
) {
  require 0 <= step < route.size, is_way(route, is_passable), misses_no_way(moves, is_passable)
  require is_within(moves, route[0], 0)
  claim is_within(moves, route[step], step)

  if step > 0 { bounds_way_there(moves, is_passable, route, step - 1) }
}

pub proof fn bounds_way_back(moves: Distances, is_passable: Layer<Bool>, route: [Cell], step: Int) {
  require 0 <= step < route.size, is_way(route, is_passable), misses_no_way(moves, is_passable)
  require marks(is_passable, route[step]), is_within(moves, route[route.size - 1], 0)
  claim is_within(moves, route[step], route.size - 1 - step)
  decreases route.size - step

  if step < route.size - 1 { bounds_way_back(moves, is_passable, route, step + 1) }
}
