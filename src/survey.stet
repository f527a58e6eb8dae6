// A floor as it stands at one moment, in the form that the planner and a report's reasons need.
import ./floor { Floor }
import ./grid { Cell, Layer }
import ./paths { Distances }
import ./robot { RobotId }
import ./room { Priority, Surface }
import ./worker { Worker }

// At a check-in, one robot is asking for an order. The view and a report give nothing out.
pub type Purpose = check_in(asking: RobotId) | overview

pub data Survey {
  is_passable: Layer<Bool>,
  is_work: Layer<Bool>,  // whether a cell is dirty, and has a route to a dock
  surfaces: Layer<Surface>,
  priorities: Layer<Priority>,
  moves_to_dock: Distances,
  workers: List<Worker>,  // the robots that are ready
  holders: Layer<RobotId?>,
  purpose: Purpose,
}

pub fn Survey.new(floor: Floor, now: Moment, purpose: Purpose) -> Survey {
  is_passable = floor.passable_cells(now)
  moves_to_dock = floor.moves_to_dock(is_passable)
  is_work = moves_to_dock.map((cell, moves) => moves is not none and floor.is_dirty(cell))
  workers = floor.robots.filter_map((id, robot) => {
    if robot.condition(now) is not :ready { return none }
    Worker { id, usage: robot.usage, surfaces: robot.surfaces, reading: try robot.reading }
  })

  holders = is_passable.map((cell, _) => floor.holder(cell, now))
  (surfaces, priorities) = (floor.surfaces(), floor.priorities())
  Survey { is_passable, is_work, surfaces, priorities, moves_to_dock, workers, holders, purpose }
}

pub fn Survey.is_asking(self, id: RobotId) -> Bool { @purpose == :check_in(id) }

pub fn Survey.is_work_for(self, cell: Cell, worker: Worker) -> Bool {
  @is_work.at(cell) and worker.surfaces.has(@surfaces.at(cell))
}

// Returns the robot that this cell can't be taken from, since it wouldn't hear of that. The asking
// robot will, so its own cells can be shared out again.
pub fn Survey.keeper(self, cell: Cell) -> RobotId? {
  holder = try @holders.at(cell)
  if @is_asking(holder) { none } else { holder }
}

pub fn Survey.is_available(self, cell: Cell, to: RobotId) -> Bool {
  @is_passable.has(cell) and @is_passable.at(cell) and (@keeper(cell) else to) == to
}

pub fn Survey.moves_from(self, cell: Cell) -> Distances { paths.distances(@is_passable, [cell]) }

// The moves that it takes to drive to a cell and on to a dock, given a robot's `moves_from`.
pub fn Survey.trip(self, approaches: Distances, cell: Cell) -> Int? {
  approach = try approaches.at(cell)
  approach + try @moves_to_dock.at(cell)
}

// Whether the robot could be sent to clean this cell now, given its `moves_from`.
pub inline fn Survey.is_open_to(self, worker: Worker, cell: Cell, approaches: Distances) -> Bool {
  @is_work_for(cell, worker)
    and @is_available(cell, worker.id)
    and @trip(approaches, cell) is some(moves)
    and worker.can_afford(moves, 1)
}
