// Whether some cells are all joined up, side to side.
import ./grid { Cell }

pub spec fn is_one_move(from: Cell, to: Cell) -> Bool {
  (from.x - to.x).abs() + (from.y - to.y).abs() == 1
}

// None of the cells that are in `group` is beside one that isn't.
spec fn is_cut_off(group: Set<Cell>, cells: [Cell]) -> Bool {
  every from in cells {
    every to in cells {
      if group.has(from) and is_one_move(from, to) { group.has(to) }
    }
  }
}

// The cells can't be split into two groups that don't touch.
pub spec fn is_one_piece(cells: [Cell]) -> Bool {
  opaque

  every group: Set<Cell> {
    if is_cut_off(group, cells) {
      every cell in cells { group.has(cell) } or every cell in cells { not group.has(cell) }
    }
  }
}

pub fn is_connected(cells: [Cell]) -> Bool {
  claim result == is_one_piece(cells)

  start = cells.first() else return true
  var unreached = Set.of(cells), waiting: List<Cell> = [start]
  unreached.swap_remove(start)
  while waiting.pop() is some(cell) {
    invariant not unreached.has(start) and every other in unreached { cells.has(other) }
    invariant every other in waiting { cells.has(other) and not unreached.has(other) }
    invariant are_rest_joined(cells, unreached, start)
    invariant every from in cells {
      every to in cells {
        if unreached.has(from) and is_one_move(from, to) { unreached.has(to) or waiting.has(to) }
      }
    }

    for next in cell.neighbors() {
      if unreached.swap_remove(next) { waiting.push(next) }
    }
  }

  prove is_cut_off(unreached, cells)
  unreached.is_empty()
}

// No cell that has been reached can be cut off from `start`.
spec fn are_rest_joined(cells: [Cell], unreached: Set<Cell>, start: Cell) -> Bool {
  every group: Set<Cell> {
    if is_cut_off(group, cells) {
      every cell in cells { unreached.has(cell) or group.has(cell) == group.has(start) }
    }
  }
}
