// A floor's map, and values that are kept for each of its cells.
import json { Json }

pub const max_side = 256

// x counts columns from the left, and y counts rows from the top. Both start at 0.
pub data Cell is Json { x: Int, y: Int }

// Left and right come first, so that a route which takes the first free neighbor sweeps in rows.
pub fn Cell.neighbors(self) -> [Cell; 4] {
  [
    Cell { x: @x - 1, y: @y },
    Cell { x: @x + 1, y: @y },
    Cell { x: @x, y: @y - 1 },
    Cell { x: @x, y: @y + 1 },
  ]
}

// One value for each cell of a rectangle.
pub data Layer<T> { rows: List<List<T>> }

pub fn Layer.has<T>(self, cell: Cell) -> Bool {
  0 <= cell.y < @rows.size and 0 <= cell.x < @rows[cell.y].size
}

pub fn Layer.at<T: Copy>(self, cell: Cell) -> T {
  require @has(cell)

  @rows[cell.y][cell.x]
}

// Whether the cell is in the layer, and has true.
pub fn marks(layer: Layer<Bool>, cell: Cell) -> Bool { layer.has(cell) and layer.at(cell) }

pub fn Layer.set<T>(edit self, cell: Cell, take value: T) {
  require @has(cell)

  @rows[cell.y][cell.x] = value
}

pub fn Layer.map<T, U: Owned>(self, f: fn(Cell, T) -> U) -> Layer<U> {
  rows = List.filled_by(@rows.size, y => {
    List.filled_by(@rows[y].size, x => f(Cell { x, y }, @rows[y][x]))
  })

  Layer { rows }
}

pub fn Layer.all<T>(self, holds: fn(Cell) -> Bool) -> Bool {
  claim result == every cell: Cell {
    if @has(cell) { holds(cell) }
  }

  for y, row in @rows {
    for x in 0..row.size {
      invariant every cell: Cell {
        is_passed = cell.y < y or (cell.y == y and cell.x < x)
        if @has(cell) and is_passed { holds(cell) }
      }

      if not holds(Cell { x, y }) { return false }
    }
  }

  true
}

// Returns the cells in reading order.
pub fn Layer.cells_where<T>(self, is_wanted: fn(Cell, T) -> Bool) -> List<Cell> {
  claim every cell in result { @has(cell) and is_wanted(cell, @rows[cell.y][cell.x]) }
  claim every cell: Cell {
    if @has(cell) and is_wanted(cell, @rows[cell.y][cell.x]) { result.has(cell) }
  }

  var cells = List<Cell>()
  for y, row in @rows {
    for x, value in row {
      invariant every cell: Cell {
        is_passed = cell.y < y or (cell.y == y and cell.x < x)
        if @has(cell) and is_passed and is_wanted(cell, @rows[cell.y][cell.x]) { cells.has(cell) }
      }

      if is_wanted(Cell { x, y }, value) { cells.push(Cell { x, y }) }
    }
  }

  cells
}

// A dock isn't floor: robots drive over it, but don't clean it.
pub table Tile | symbol: Char {
  wall         | '#'
  floor        | '.'
  dock         | 'D'
}

pub data Grid { tiles: Layer<Tile> }

pub table BadMap | message: Literal {
  bad_size       | "must have 1 to 256 rows, of 1 to 256 cells"
  ragged         | "must have rows of the same length"
  unknown_symbol | "may only have # for a wall, . for floor and D for a dock"
  no_dock        | "must have a dock"
}

spec fn shows(lines: [Text], cell: Cell, symbol: Char) -> Bool {
  lines.get(cell.y) is some(line) and line.char_list().get(cell.x) == symbol
}

pub fn parse(lines: [Text]) -> Grid {
  // The grid's floor and docks are just where the map has them.
  claim if succeeds {
    every cell: Cell {
      result.is_floor(cell) == shows(lines, cell, '.')
        and result.is_dock(cell) == shows(lines, cell, 'D')
    }
  }

  first = lines.first() else fail BadMap.bad_size
  if lines.size > max_side or not 1 <= first.size <= max_side { fail BadMap.bad_size }

  var rows = List<List<Tile>>()
  for line in lines {
    if line.size != first.size { fail BadMap.ragged }
    rows.push(line.char_list().map(symbol => {
      Tile.all.first_where(tile => tile.symbol == symbol) else fail BadMap.unknown_symbol
    }))
  }

  if not rows.any(row => row.has(:dock)) { fail BadMap.no_dock }
  Grid { tiles: Layer { rows } }
}

// Whatever is off the map counts as a wall.
pub fn Grid.is_wall(self, cell: Cell) -> Bool { not @tiles.has(cell) or @tiles.at(cell) is :wall }

pub fn Grid.is_floor(self, cell: Cell) -> Bool { @tiles.has(cell) and @tiles.at(cell) is :floor }

pub fn Grid.is_dock(self, cell: Cell) -> Bool { @tiles.has(cell) and @tiles.at(cell) is :dock }

pub fn Grid.floor_cells(self) -> List<Cell> {
  claim every cell: Cell {
    result.count(other => other == cell) == if @is_floor(cell) { 1 } else { 0 }
  }

  var cells = List<Cell>()
  for y, row in @tiles.rows {
    for x, tile in row {
      invariant every cell: Cell {
        is_passed = cell.y < y or (cell.y == y and cell.x < x)
        cells.count(other => other == cell) == if @is_floor(cell) and is_passed { 1 } else { 0 }
      }

      if tile is :floor { cells.push(Cell { x, y }) }
    }
  }

  cells
}

// Draws the map as a line of text for each row.
pub fn Grid.draw(self, symbol_of: fn(Cell, Tile) -> Char) -> List<Text> {
  var lines = List<Text>()
  for y, row in @tiles.rows {
    var line = ""
    for x, tile in row { line.push_char(symbol_of(Cell { x, y }, tile)) }
    lines.push(line)
  }

  lines
}

pub fn Grid.lines(self) -> List<Text> { @draw((_, tile) => tile.symbol) }
