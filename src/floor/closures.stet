// The areas of a floor that people have closed.
part of floor

pub fn Floor.closures_in_force(self, now: Moment) -> Map<Text, Closure> {
  var in_force = @closures
  in_force.retain((_, closure) => closure.is_in_force(now))
  in_force
}

pub fn Floor.close(edit self, id: Str, take closure: Closure, now: Moment) {
  require not @closures.has(id)
  claim @closures.get(id) == old closure

  @closures = @closures_in_force(now)
  @closures[id] = closure
  @note_closed_cells(now)
}

pub fn Floor.reopen(edit self, id: Str) { @closures.retain((other, _) => other != id) }

pub spec fn Floor.is_closed(self, cell: Cell, now: Moment) -> Bool {
  any _, closure in @closures {
    closure.covers(cell) and not (closure.until is some(end) and end <= now)
  }
}

pub fn Floor.closed_cells(self, now: Moment) -> Layer<Bool> {
  claim every cell: Cell {
    if @grid.tiles.has(cell) {
      result.has(cell) and result.at(cell) == @is_closed(cell, now)
    }
  }

  var areas = List<Area>()
  for _, closure in @closures {
    invariant every cell: Cell {
      areas.any(area => area.has(cell)) == any done, earlier in @closures {
        not _rest.has(done) and earlier.is_in_force(now) and earlier.covers(cell)
      }
    }

    if closure.is_in_force(now) { areas.extend(closure.rectangles()) }
  }

  area.covered(@grid, areas)
}
