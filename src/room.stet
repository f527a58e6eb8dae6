// The named parts of a floor.
import ./area { Area, Areas }
import ./grid { Cell, Grid, Layer }

// Planning relies on the most urgent coming first.
pub table Priority | urgency: Int {
  high             | 2
  normal           | 1
  low              | 0
}

pub type Surface = hard | carpet

pub type Surfaces = List<Surface>
  where it.size == 1 or (it.size == 2 and it[0] != it[1]), "must be hard, carpet or both"

// A room is the floor cells of its areas.
pub data Room { areas: Areas, priority: Priority, surface: Surface }

pub fn Room.floor_cells(self, grid: Grid) -> Size {
  area.covered(grid, @areas)
    .cells_where((cell, is_inside) => is_inside and grid.is_floor(cell)).size
}

pub spec fn Room.covers(self, cell: Cell) -> Bool {
  any area in @areas { area.has(cell) }
}

// Which cells are in the areas of the rooms that are wanted.
pub fn covered(
  grid: Grid,
  rooms: Map<Text, Room>,
  is_wanted: fn(Str, Room) -> Bool,
) -> Layer<Bool> {
  claim every cell: Cell {
    if grid.tiles.has(cell) {
      result.has(cell)
        and result.at(cell)
          == any name, room in rooms { is_wanted(name, room) and room.covers(cell) }
    }
  }

  var areas = List<Area>()
  for name, room in rooms {
    invariant every cell: Cell {
      areas.any(area => area.has(cell)) == any done, earlier in rooms {
        not _rest.has(done) and is_wanted(done, earlier) and earlier.covers(cell)
      }
    }

    if is_wanted(name, room) { areas.extend(room.areas) }
  }

  area.covered(grid, areas)
}
