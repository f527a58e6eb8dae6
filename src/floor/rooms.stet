// The surface and the priority that a floor's rooms give its cells.
part of floor

// Whether this room shares a floor cell with one that has another name.
pub fn Floor.overlaps_other_room(self, name: Str, new: Room) -> Bool {
  claim result == any cell: Cell {
    @grid.is_floor(cell)
      and new.covers(cell)
      and any other_name, other in @rooms { other_name != name and other.covers(cell) }
  }

  in_new = area.covered(@grid, new.areas)
  in_other = room.covered(@grid, @rooms, (other_name, _) => other_name != name)
  not @grid.tiles.all(cell => not (@grid.is_floor(cell) and in_new.at(cell) and in_other.at(cell)))
}

// A cell that's in no room is hard.
pub spec fn Floor.surface(self, cell: Cell) -> Surface {
  is_carpet = any _, room in @rooms { room.surface is :carpet and room.covers(cell) }
  if is_carpet { :carpet } else { :hard }
}

pub fn Floor.surfaces(self) -> Layer<Surface> {
  claim every cell: Cell {
    if @grid.tiles.has(cell) { result.has(cell) and result.at(cell) == @surface(cell) }
  }

  carpeted = room.covered(@grid, @rooms, (_, room) => room.surface is :carpet)
  carpeted.map((_, is_carpet) => if is_carpet { Surface.carpet } else { :hard })
}

// A cell that's in no room is normal.
pub spec fn Floor.priority(self, cell: Cell) -> Priority {
  is_high = any _, room in @rooms { room.priority is :high and room.covers(cell) }
  is_low = any _, room in @rooms { room.priority is :low and room.covers(cell) }
  if is_high { :high } else if is_low { :low } else { :normal }
}

pub fn Floor.priorities(self) -> Layer<Priority> {
  claim every cell: Cell {
    if @grid.tiles.has(cell) { result.has(cell) and result.at(cell) == @priority(cell) }
  }

  high = room.covered(@grid, @rooms, (_, room) => room.priority is :high)
  low = room.covered(@grid, @rooms, (_, room) => room.priority is :low)
  high.map((cell, is_high) => if is_high {
    Priority.high
  } else if low.at(cell) {
    :low
  } else {
    :normal
  })
}
