// Rectangles of a map.
import json { Json }
import ./grid { max_side, Cell, Grid, Layer }

pub type Coordinate = Int where 0 <= it < max_side
pub type Length = Int where 1 <= it <= max_side

// A rectangle, whose top left cell is (x, y).
pub data Area is Json { x: Coordinate, y: Coordinate, width: Length = 1, height: Length = 1 }

pub type Areas = List<Area> where 1 <= it.size <= 8, "must be 1 to 8 rectangles"

pub spec fn Area.has(self, cell: Cell) -> Bool {
  0 <= cell.x - @x < @width and 0 <= cell.y - @y < @height
}

pub fn Area.is_on(self, grid: Grid) -> Bool {
  grid.tiles.has(Cell { x: @x + @width - 1, y: @y + @height - 1 })
}

// Gives this value to each of the area's cells, which have to be in the layer.
pub fn Area.paint<T: Copy + Owned>(self, edit layer: Layer<T>, value: T) {
  for y in @y..@y + @height { layer.rows[y][@x..@x + @width].fill(value) }
}

// Which cells are in any of these areas. On a large map, this is far quicker than asking each area
// about each cell.
pub fn covered(grid: Grid, areas: [Area]) -> Layer<Bool> {
  claim every cell: Cell {
    result.has(cell) == grid.tiles.has(cell)
      and if result.has(cell) { result.at(cell) == areas.any(area => area.has(cell)) }
  }

  var layer = grid.tiles.map((_, _) => false)
  for area in areas { area.paint(edit layer, true) }
  layer
}
