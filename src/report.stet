// The morning report.
import json { Json }
import ./closure { Closure }
import ./floor { Floor }
import ./grid { Cell, Grid, Layer }
import ./reasons { Cause, CellReason }
import ./robot { RobotId }
import ./room { Priority, Room, Surface }
import ./shift { Progress, Shift }

pub table Outcome | symbol: Char {
  cleaned         | '-'
  missed          | '.'
  unreachable     | '!'
}

// `robot` is the one that cleaned the cell, or that the reason is about.
pub data Finding { cell: Cell, outcome: Outcome, reason: CellReason?, robot: RobotId? }

pub data Totals { floor_cells: Size, cleaned: Size, missed: Size, unreachable: Size }
pub data ReasonTotal { reason: CellReason, cells: Size, explanation: Text }
pub data RobotTotal { id: RobotId, name: Text, cleaned: Size }
pub data Summary { totals: Totals, reasons: List<ReasonTotal> }

pub data RoomSummary {
  name: Text,
  priority: Priority,
  surface: Surface,
  totals: Totals,
  reasons: List<ReasonTotal>,
}

pub data Report is Json {
  shift: Int,
  started_at: Moment,
  as_of: Moment,
  is_final: Bool,
  totals: Totals,
  reasons: List<ReasonTotal>,
  // A report that was finished before there were rooms has neither of these, and stays that way.
  rooms: List<RoomSummary>? = none,
  outside_rooms: Summary? = none,
  robots: List<RobotTotal>,
  closures: List<Closure>,  // those still in force
  picture: List<Text>,
  cells: List<Finding>,
}

pub fn Report.new(floor: Floor, shift: Shift, now: Moment, is_final: Bool) -> Report {
  // Every floor cell appears exactly once, and no other cell appears.
  claim every cell: Cell {
    result.cells.count(finding => finding.cell == cell)
      == if floor.grid.is_floor(cell) { 1 } else { 0 }
  }

  // A cell is called cleaned just if the shift has it as cleaned, and every other has a reason.
  claim every finding in result.cells {
    (finding.outcome is :cleaned) == shift.is_cleaned(finding.cell)
      and (finding.outcome is :cleaned) == (finding.reason is none)
  }

  // A cleaned cell is credited to the robot that cleaned it.
  claim every finding in result.cells {
    if finding.outcome is :cleaned { finding.robot == shift.cleaned_by(finding.cell) }
  }

  claim result.accounts_for(floor.grid, shift)
  claim result.rooms is some(rooms)
    and result.outside_rooms is some(outside)
    and adds_up(rooms, outside, result.totals)

  causes = reasons.causes(floor, shift, now)
  floor_cells = floor.grid.floor_cells()
  var cells = List<Finding>()
  for done, cell in floor_cells {
    invariant every wanted: Cell {
      cells.count(finding => finding.cell == wanted)
        == floor_cells[..done].count(other => other == wanted)
    }

    cells.push(finding_for(cell, shift.progress.at(cell), causes.at(cell)))
  }

  (rooms, outside_rooms) = summaries_by_room(cells, floor)
  Report {
    shift: shift.number,
    started_at: shift.started_at,
    as_of: now,
    is_final,
    totals: totals_of(cells),
    reasons: reason_totals(cells),
    rooms,
    outside_rooms,
    robots: robot_totals(cells, shift),
    closures: floor.closures_in_force(now).values(),
    picture: picture_of(cells, floor),
    cells,
  }
}

// Whether this lists the floor's cells, and calls just those cleaned that the shift did.
pub fn Report.accounts_for(self, grid: Grid, shift: Shift) -> Bool {
  @cells.map(finding => finding.cell) == grid.floor_cells()
    and @cells.all(finding => (finding.outcome is :cleaned) == shift.is_cleaned(finding.cell))
}

fn finding_for(cell: Cell, progress: Progress, cause: Cause) -> Finding {
  if progress is :cleaned(by) {
    return Finding { cell, outcome: :cleaned, reason: none, robot: by }
  }

  outcome: Outcome = if cause.reason.is_reachable { :missed } else { :unreachable }
  Finding { cell, outcome, reason: cause.reason, robot: cause.robot }
}

spec fn tally(cells: [Finding], outcome: Outcome) -> Int {
  cells.count(finding => finding.outcome == outcome)
}

fn totals_of(cells: [Finding]) -> Totals {
  claim result.cleaned + result.missed + result.unreachable == result.floor_cells
  claim result.floor_cells == cells.size and result.cleaned == tally(cells, :cleaned)
  claim result.missed == tally(cells, :missed) and result.unreachable == tally(cells, :unreachable)

  Totals {
    floor_cells: cells.size,
    cleaned: cells.count(finding => finding.outcome is :cleaned),
    missed: cells.count(finding => finding.outcome is :missed),
    unreachable: cells.count(finding => finding.outcome is :unreachable),
  }
}

fn reason_totals(cells: [Finding]) -> List<ReasonTotal> {
  CellReason.all.filter_map(reason => {
    count = cells.count(finding => finding.reason == reason)
    if count == 0 { return none }
    ReasonTotal { reason, cells: count, explanation: "{reason.explanation}" }
  })
}

spec fn adds_up(rooms: [RoomSummary], outside: Summary, whole: Totals) -> Bool {
  rooms.sum(room => room.totals.floor_cells) + outside.totals.floor_cells == whole.floor_cells
    and rooms.sum(room => room.totals.cleaned) + outside.totals.cleaned == whole.cleaned
    and rooms.sum(room => room.totals.missed) + outside.totals.missed == whole.missed
    and rooms.sum(room => room.totals.unreachable) + outside.totals.unreachable == whole.unreachable
}

// Sums up each room's cells, in order of name, and then the cells that are in none.
fn summaries_by_room(cells: [Finding], floor: Floor) -> (List<RoomSummary>, Summary) {
  claim adds_up(result.0, result.1, totals_of(cells))

  names = floor.rooms.keys().sorted()
  var places: Layer<u8?> = floor.grid.tiles.map((_, _) => none)
  for place, name in names {
    for area in floor.rooms[name].areas { area.paint(edit places, u8(place)) }
  }

  var inside = List.filled(names.size, List<Finding>()), outside = List<Finding>()
  for done, finding in cells {
    invariant inside.sum(own => own.size) + outside.size == done
    invariant every outcome: Outcome {
      inside.sum(own => tally(own, outcome)) + tally(outside, outcome)
        == tally(cells[..done], outcome)
    }

    if places.at(finding.cell) is some(place) {
      inside[place].push(finding)
    } else {
      outside.push(finding)
    }
  }

  var rooms = List<RoomSummary>()
  for place, own in inside {
    invariant rooms.sum(room => room.totals.floor_cells) == inside[..place].sum(part => part.size)
    invariant rooms.sum(room => room.totals.cleaned)
      == inside[..place].sum(part => tally(part, :cleaned))
    invariant rooms.sum(room => room.totals.missed)
      == inside[..place].sum(part => tally(part, :missed))
    invariant rooms.sum(room => room.totals.unreachable)
      == inside[..place].sum(part => tally(part, :unreachable))

    name = names[place]
    Room { priority, surface, .. } = floor.rooms[name]
    rooms.push(RoomSummary {
      name,
      priority,
      surface,
      totals: totals_of(own),
      reasons: reason_totals(own),
    })
  }

  (rooms, Summary { totals: totals_of(outside), reasons: reason_totals(outside) })
}

fn robot_totals(cells: [Finding], shift: Shift) -> List<RobotTotal> {
  shift.crew.map((id, robot) => {
    cleaned = cells.count(finding => finding.outcome is :cleaned and finding.robot == id)
    RobotTotal { id, name: robot.name, cleaned }
  })
}

fn picture_of(cells: [Finding], floor: Floor) -> List<Text> {
  var symbols = floor.grid.tiles.map((_, tile) => tile.symbol)
  for finding in cells { symbols.set(finding.cell, finding.outcome.symbol) }
  floor.grid.draw((cell, _) => symbols.at(cell))
}
