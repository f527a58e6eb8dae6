// One night's cleaning of a floor.
import ./grid { Cell, Grid, Layer }
import ./robot { Robot, RobotId }

// A cell that `was_closed` is still dirty, and at some time a closure kept robots from it.
pub type Progress = dirty | was_closed | cleaned(by: RobotId)

// `progress` has every cell of the map, but only means anything for those that are floor.
pub data Shift {
  number: Int,
  started_at: Moment,
  progress: Layer<Progress>,
  crew: Map<RobotId, Robot>,  // each robot that took part, as last heard, even if it's been removed
}

pub fn Shift.new(number: Int, grid: Grid, take crew: Map<RobotId, Robot>, now: Moment) -> Shift {
  Shift { number, started_at: now, progress: grid.tiles.map((_, _) => Progress.dirty), crew }
}

// Times can tie, and clocks can be set back, so they only decide for a check-in that was saved
// before robots had `shifts_seen`.
pub fn Shift.began_after_last_check_in(self, robot: Robot) -> Bool {
  last = robot.reading else return false
  if robot.shifts_seen is some(seen) { seen < @number } else { last.at < @started_at }
}

pub fn Shift.is_cleaned(self, cell: Cell) -> Bool {
  @progress.has(cell) and @progress.at(cell) is :cleaned(_)
}

pub fn Shift.cleaned_by(self, cell: Cell) -> RobotId? {
  if @progress.has(cell) and @progress.at(cell) is :cleaned(by) { by } else { none }
}

// A cell that's cleaned twice stays credited to the first robot.
pub fn Shift.mark_cleaned(edit self, cells: [Cell], by: RobotId) {
  claim every cell: Cell {
    is_new = cells.has(cell) and not (old self).is_cleaned(cell)
    @cleaned_by(cell) == if is_new { some(by) } else { (old self).cleaned_by(cell) }
  }

  for cell in cells {
    if not @is_cleaned(cell) { @progress.set(cell, :cleaned(by)) }
  }
}

pub fn Shift.mark_closed(edit self, cells: [Cell]) {
  claim every cell: Cell { @cleaned_by(cell) == (old self).cleaned_by(cell) }

  for cell in cells {
    if not @is_cleaned(cell) { @progress.set(cell, :was_closed) }
  }
}
