// Areas that robots have to keep out of for a while.
import ./area { Area }

pub type Note = Text where 1 <= it.size <= 200

// A closure with no `until` lasts until someone reopens the area.
pub data Closure { area: Area, note: Note, closed_by: Text, until: Moment? }

pub fn Closure.is_in_force(self, now: Moment) -> Bool {
  if @until is some(end) { now < end } else { true }
}
