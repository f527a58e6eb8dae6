// A walk over a territory.
import ./grid { Cell, Layer }

// Returns a walk from `start` that visits every cell of work that's connected to it in the
// territory, and ends at the last of them. It's a depth-first search with short cuts on the way
// back. So for a territory of n cells, the walk and the way back to `start` take at most 2(n - 1)
// moves, which is what territories.stet allows for.
pub fn tour(is_inside: Layer<Bool>, is_work: Layer<Bool>, start: Cell) -> List<Cell> {
  var depths: Layer<Int?> = is_inside.map((_, _) => none)
  var trail: List<Cell> = [start], walk: List<Cell> = [start], here = start, useful_size = 1
  depths.set(start, 0)

  while trail.last() is some(fork) {
    around = fork.neighbors()
    unvisited = around.first_where(
      cell => is_inside.has(cell) and is_inside.at(cell) and depths.at(cell) is none
    )

    next = unvisited else {
      _ = trail.pop()
      continue
    }

    while here != fork {
      here = step_back(depths, here, trail.size - 1)
      walk.push(here)
    }

    depths.set(next, trail.size)
    trail.push(next)
    walk.push(next)
    here = next
    if is_work.at(next) { useful_size = walk.size }
  }

  walk.truncate(useful_size)
  walk
}

// Returns the neighbor that's earliest on the way to `here`, without going back past `depth`.
fn step_back(depths: Layer<Int?>, here: Cell, depth: Int) -> Cell {
  around = here.neighbors()
  options = around.filter_map(cell => {
    if depths.has(cell) and depths.at(cell) is some(found) and found >= depth {
      (found, cell)
    } else {
      none
    }
  })

  (_, earliest) = options.min_by(option => option.0) else panic("a cell is beside its parent")
  earliest
}
