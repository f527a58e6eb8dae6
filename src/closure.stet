// Areas that robots have to keep out of for a while.
import ./area { Area, Areas }
import ./grid { Cell }

pub type Note = Text where 1 <= it.size <= 200

// A closure has an `area`, or else a `room` and the `areas` that it had when it was closed. One
// with no `until` lasts until someone reopens it.
pub data Closure {
  area: Area? = none,
  room: Text? = none,
  areas: Areas? = none,
  note: Note,
  closed_by: Text,
  until: Moment?,
}

pub spec fn Closure.covers(self, cell: Cell) -> Bool {
  if @area is some(only) { return only.has(cell) }
  @areas is some(several) and any one in several { one.has(cell) }
}

pub fn Closure.rectangles(self) -> List<Area> {
  claim every cell: Cell { result.any(one => one.has(cell)) == @covers(cell) }

  if @area is some(only) { return [only] }
  @areas else panic("a closure has an area or a room's areas")
}

pub fn Closure.is_in_force(self, now: Moment) -> Bool {
  if @until is some(end) { now < end } else { true }
}
