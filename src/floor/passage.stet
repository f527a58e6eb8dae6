// Where a robot may drive, and the obstacles that are in its way.
part of floor

pub fn Floor.note_obstacles(edit self, cells: [Cell], seen_at: Moment) {
  claim every cell: Cell {
    @obstacles.get(cell) == if cells.has(cell) { some(seen_at) } else { (old @obstacles).get(cell) }
  }

  for cell in cells { @obstacles[cell] = seen_at }
}

pub fn Floor.clear_obstacle(edit self, cell: Cell) { _ = @obstacles.swap_remove(cell) }

// Whether a robot may drive onto this cell. A wall, an obstacle, a stuck robot or an area that's
// still closed blocks it, and nothing else.
pub spec fn Floor.is_passable(self, cell: Cell, now: Moment) -> Bool {
  (@grid.is_floor(cell) or @grid.is_dock(cell))
    and not @obstacles.has(cell)
    and every _, robot in @robots {
      if robot.reading is some(last) and last.status is :stuck { last.position != cell }
    }
    and not @is_closed(cell, now)
}

pub fn Floor.passable_cells(self, now: Moment) -> Layer<Bool> {
  claim every cell: Cell { marks(result, cell) == @is_passable(cell, now) }

  is_closed = @closed_cells(now)
  var is_passable = @grid.tiles.map((cell, tile) => tile is not :wall and not is_closed.at(cell))
  obstructed = @obstacles.keys() + @robots.filter_map((_, robot) => robot.stuck_at())
  spec unobstructed = is_passable
  for done, blocked in obstructed {
    invariant every cell: Cell {
      marks(is_passable, cell) == (marks(unobstructed, cell) and not obstructed[..done].has(cell))
    }

    is_passable.set(blocked, false)
  }

  is_passable
}

// How far each cell is from the nearest passable dock.
pub fn Floor.moves_to_dock(self, is_passable: Layer<Bool>) -> Distances {
  docks = is_passable.cells_where((cell, passable) => passable and @grid.is_dock(cell))
  paths.distances(is_passable, docks)
}

// The same, if only walls and these cells were in the way.
pub fn Floor.reach(self, is_blocked: fn(Cell) -> Bool) -> Distances {
  @moves_to_dock(@grid.tiles.map((cell, tile) => tile is not :wall and not is_blocked(cell)))
}
