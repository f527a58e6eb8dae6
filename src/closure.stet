// Areas that robots have to keep out of for a while.
import json { Json }
import ./grid { max_side, Cell }

pub type Coordinate = Int where 0 <= it < max_side
pub type Length = Int where 1 <= it <= max_side

// A rectangle, whose top left cell is (x, y).
pub data Area is Json { x: Coordinate, y: Coordinate, width: Length = 1, height: Length = 1 }

pub fn Area.has(self, cell: Cell) -> Bool {
  @x <= cell.x < @x + @width and @y <= cell.y < @y + @height
}

pub fn Area.bottom_right(self) -> Cell { Cell { x: @x + @width - 1, y: @y + @height - 1 } }

pub type Note = Text where 1 <= it.size <= 200

// A closure with no `until` lasts until someone reopens the area.
pub data Closure { area: Area, note: Note, closed_by: Text, until: Moment? }

pub fn Closure.is_in_force(self, now: Moment) -> Bool {
  if @until is some(end) { now < end } else { true }
}
