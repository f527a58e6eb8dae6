// Starting and ending a floor's shifts, and what's left to clean.
part of floor

// Most obstacles are gone by the next night, so a new shift forgets those not seen for this long.
const obstacle_memory = 12h

pub fn Floor.start_shift(edit self, now: Moment) {
  require @shift is none

  @obstacles.retain((_, seen_at) => now < seen_at + obstacle_memory)
  @shifts_started += 1
  var crew = @robots
  crew.retain((_, robot) => robot.is_in_contact(now))
  @shift = Shift(@shifts_started, @grid, crew, now)
  @note_closed_cells(now)
}

pub fn Floor.end_shift(edit self) { @shift = none }

// Whether the running shift has yet to clean this cell.
pub fn Floor.is_dirty(self, cell: Cell) -> Bool {
  @shift is some(shift) and @grid.is_floor(cell) and not shift.is_cleaned(cell)
}

// Lets the report say which cells a closure held up, even after it has ended.
fn Floor.note_closed_cells(edit self, now: Moment) {
  if @shift is none { return }
  past_walls = @reach(_ => false)
  is_closed = @closed_cells(now)
  past_closures = @reach(cell => is_closed.at(cell))
  cut_off =
    past_walls.cells_where((cell, moves) => moves is not none and past_closures.at(cell) is none)
  if edit @shift is some(shift) { shift.mark_closed(cut_off) }
}
