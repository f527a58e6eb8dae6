// Leads a robot from dock to dock, to work that's too far from its own.
//
// `begin` chooses the next dock for a robot that's at one, and `bound_for` is what's saved of that
// order. If the robot checks in partway, `carry_on` sends it on to the same dock.
import ../grid { marks, Cell, Grid }
import ../order { Order }
import ../paths { Distances }
import ../robot { Robot }
import ../survey { Survey }
import ../worker { Worker }

// A way from `cell` to some work. `charge` is what its hardest trip takes, on top of the reserve.
data Way { charge: Int, moves: Int, cell: Cell }

// This doesn't depend on how much charge the robot has, and each drive ends at a dock with a better
// way than the last. So it can't go in circles, even if it checks in with more at some docks.
fn is_better(a: Way, b: Way) -> Bool {
  (a.charge, a.moves, a.cell.y, a.cell.x) < (b.charge, b.moves, b.cell.y, b.cell.x)
}

// Of the docks that the robot can drive to with its reserve, returns the one with the best way to
// any of this work, supposing that each dock refills it to the charge that it has now.
//
// A drive that crosses from one cell to the next is at least as long as the ways from those two to
// their nearest docks, plus that move, and there's a drive of just that length between those docks.
// So one search of the cells finds every chain of drives, however many docks there are.
pub fn begin(survey: Survey, worker: Worker, approaches: Distances, work: [Cell]) -> Cell? {
  usage = worker.usage
  last_trips =
    work.map(cell => Way { charge: usage.charge_for(2 * to_dock(survey, cell), 1), moves: 0, cell })
  var ways = Heap.of(last_trips, is_better), is_unsearched = copy survey.is_passable
  while ways.pop(is_better) is some(way) {
    if way.charge + usage.reserve_mwh > worker.reading.battery_mwh { break }
    if not is_unsearched.at(way.cell) { continue }
    is_unsearched.set(way.cell, false)

    from_dock = to_dock(survey, way.cell)
    is_in_range = approaches.at(way.cell) is some(moves) and worker.can_afford(moves, 0)
    if from_dock == 0 and is_in_range { return way.cell }

    for cell in way.cell.neighbors() {
      if not marks(is_unsearched, cell) { continue }
      drive = usage.charge_for(from_dock + 1 + to_dock(survey, cell), 0)
      ways.push(Way { charge: max(way.charge, drive), moves: way.moves + 1, cell }, is_better)
    }
  }

  none
}

fn to_dock(survey: Survey, cell: Cell) -> Int {
  survey.moves_to_dock.at(cell) else panic("a cell that leads to work has a route to a dock")
}

// Returns the dock that a robot's new order leads to, if that order begins or carries on a drive.
// Any other order ends the drive.
pub fn bound_for(order: Order, robot: Robot, grid: Grid) -> Cell? {
  if order.action is not :go_to_dock { return none }
  (from, to) = (try robot.reading?.position, try order.route.last())
  if grid.is_dock(from) or to == robot.bound_for { to } else { none }
}

// Returns the dock that a robot is driving to, if it can still get there with its reserve. Without
// this it would go to the nearest, which may be the one that it left.
pub fn carry_on(robot: Robot, worker: Worker, approaches: Distances) -> Cell? {
  dock = try robot.bound_for
  if worker.can_afford(try approaches.at(dock), 0) { dock } else { none }
}
