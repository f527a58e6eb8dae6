// The check that no better work is open to a robot than its order gives it. Work of a higher
// priority is better, and any work is better than none. Like `Order.is_safe`, this doesn't trust
// the planner, so it goes by the floor and not by a survey.
import ./floor { Floor }
import ./grid { Cell }
import ./order { is_known_route, Order }
import ./paths { bounds_way_back, bounds_way_there, is_within }
import ./survey
import ./worker { Worker }

// The cell is dirty, on the robot's surfaces and held by no other robot.
spec fn is_free_work(cell: Cell, worker: Worker, floor: Floor, now: Moment) -> Bool {
  floor.is_dirty(cell)
    and worker.surfaces.has(floor.surface(cell))
    and (floor.holder(cell, now) else worker.id) == worker.id
}

// By this route, the robot could get to the cell, clean it and dock with its reserve.
spec fn can_clean_by(route: [Cell], cell: Cell, worker: Worker, floor: Floor, now: Moment) -> Bool {
  Worker { usage, reading, .. } = worker
  is_known_route(route, reading.position, floor, now)
    and route.has(cell)
    and floor.is_passable(cell, now)
    and reading.battery_mwh - (route.size - 1) * usage.drive_mwh - usage.clean_mwh
      >= usage.reserve_mwh
    and usage.water_ml <= reading.water_ml
}

// A ready robot is given no work, and isn't told that the service is at fault.
spec fn leaves_idle(order: Order, worker: Worker) -> Bool {
  order.clean.is_empty() and worker.reading.status is :ready and order.reason != :planning_failed
}

// Cleaning this cell would be better than following the order.
spec fn is_better_work(cell: Cell, order: Order, worker: Worker, floor: Floor) -> Bool {
  leaves_idle(order, worker)
    or any given in order.clean { floor.priority(cell).urgency > floor.priority(given).urgency }
}

// No cell that's open to the robot has a higher priority than one that it's told to clean. If it's
// left idle, no cell is open to it at all.
pub spec fn no_better_work_is_open(
  order: Order,
  worker: Worker,
  floor: Floor,
  now: Moment,
) -> Bool {
  every cell: Cell {
    if is_free_work(cell, worker, floor, now) and is_better_work(cell, order, worker, floor) {
      every route: List<Cell> { not can_clean_by(route, cell, worker, floor, now) }
    }
  }
}

pub fn finds_no_better_work(order: Order, worker: Worker, floor: Floor, now: Moment) -> Bool {
  require order.clean.all(cell => floor.grid.is_floor(cell))
  claim if result { no_better_work_is_open(order, worker, floor, now) }
  claim result or any cell: Cell {
    is_free_work(cell, worker, floor, now) and is_better_work(cell, order, worker, floor)
  }

  (surfaces, priorities) = (floor.surfaces(), floor.priorities())
  lowest = order.clean.map(cell => priorities.at(cell).urgency).min()
  if lowest is none and (worker.reading.status is not :ready or order.reason == :planning_failed) {
    return true
  }

  passed_over = floor.grid.tiles.cells_where((cell, _) => {
    (lowest.map(urgency => priorities.at(cell).urgency > urgency) else true)
      and floor.is_dirty(cell)
      and worker.surfaces.has(surfaces.at(cell))
      and (floor.holder(cell, now) else worker.id) == worker.id
  })

  if passed_over.is_empty() { return true }
  is_passable = floor.passable_cells(now)
  approaches = paths.distances(is_passable, [worker.reading.position])
  moves_to_dock = floor.moves_to_dock(is_passable)
  prove every cell: Cell {
    every route: List<Cell> {
      if can_clean_by(route, cell, worker, floor, now) {
        route.find(cell) is some(step)
          and is_within(approaches, cell, step)
          and is_within(moves_to_dock, cell, route.size - 1 - step)
      }
    }
  } by {
    if can_clean_by(route, cell, worker, floor, now) and route.find(cell) is some(step) {
      bounds_way_there(approaches, is_passable, route, step)
      bounds_way_back(moves_to_dock, is_passable, route, step)
    }
  }

  passed_over.all(cell => {
    there = approaches.at(cell) else return true
    back = moves_to_dock.at(cell) else return true
    not worker.can_afford(there + back, 1)
  })
}
