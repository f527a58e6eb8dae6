// Turns territories into orders. Nothing in this folder is trusted, and dispatch.stet checks each
// order before a robot or the view gets it.
import ../floor { Floor }
import ../grid { Cell }
import ../order { IdleReason, Order }
import ../paths { Distances }
import ../survey { Purpose, Survey }
import ../worker { Worker }
import ./dock_drives
import ./seeds { Seed }
import ./territories { Territories }
import ./tours

// The planner's order for a robot whose check-in has just been recorded.
pub fn propose(floor: Floor, worker: Worker) -> Order {
  Plan(floor, worker.reading.at, :check_in(worker.id)).order_for(worker, floor)
}

// One division of the floor among all the robots that are ready.
pub data Plan { survey: Survey, territories: Territories }

pub fn Plan.new(floor: Floor, now: Moment, purpose: Purpose) -> Plan {
  survey = Survey(floor, now, purpose)
  drawn = territories.draw(survey)
  Plan { survey, territories: drawn }
}

pub fn Plan.order_for(self, worker: Worker, floor: Floor) -> Order {
  // `dispatch.preview` relies on this to keep the view's territories apart.
  claim every cell in result.territory {
    @territories.owners.has(cell) and @territories.owners.at(cell) == worker.id
  }

  if worker.reading.status is not :ready { return Order { action: :wait, reason: :not_ready } }
  match @territories.seeds.first_where(seed => seed.worker.id == worker.id) {
    some(seed) => @work_order(seed)
    none => @idle_order(worker, floor)
  }
}

fn Plan.work_order(self, seed: Seed) -> Order {
  is_inside = @territories.owners.map((_, owner) => owner == seed.worker.id)
  is_work = is_inside.map((cell, inside) => inside and seed.is_to_clean(cell, @survey))
  tour = tours.tour(is_inside, is_work, seed.cell)
  way_back = paths.path_to_start(@survey.moves_to_dock, tour[tour.size - 1])

  var route = paths.path_to_start(@survey.moves_from(seed.worker.reading.position), seed.cell)
  route.reverse()
  route.extend(tour[1..])
  route.extend(way_back[1..])

  territory = @territories.cells_of(seed.worker.id)
  clean = territory.filter(cell => is_work.at(cell))
  Order { action: :clean, territory, clean, route }
}

// Sends a robot that has no work toward work that's too far for it, or else to the nearest dock if
// it can get there.
fn Plan.idle_order(self, worker: Worker, floor: Floor) -> Order {
  moves = @survey.moves_from(worker.reading.position)
  reason = @why_idle(worker, floor, moves)
  is_docked = floor.grid.is_dock(worker.reading.position)
  if reason is :low_battery {
    next_dock = if is_docked {
      dock_drives.begin(@survey, worker, moves, @work_to_head_for(worker))
    } else {
      dock_drives.carry_on(floor.robots[worker.id], worker, moves)
    }

    if next_dock is some(dock) { return drive_to(dock, moves, reason) }
  }

  if is_docked { return Order { action: :wait, reason } }

  docks = moves.cells_where((cell, found) => found is not none and floor.grid.is_dock(cell))
  nearest = docks.min_by(dock => moves.at(dock) else panic("it can be reached"))
    else return Order { action: :wait, reason: :no_route_to_dock }

  home = drive_to(nearest, moves, reason)
  if home.charge_used(worker.usage) > worker.reading.battery_mwh {
    return Order { action: :wait, reason: :too_flat_to_dock }
  }

  home
}

fn drive_to(dock: Cell, moves: Distances, reason: IdleReason) -> Order {
  Order { action: :go_to_dock, reason, route: paths.path_to_start(moves, dock).reversed() }
}

// The work that the robot could be given if it were near enough.
fn Plan.work_to_head_for(self, worker: Worker) -> List<Cell> {
  @territories.owners.cells_where((cell, owner) => {
    // A check-in gives out no other robot's territory, but the view shows each as if it were held.
    is_drawn_as_held = @survey.purpose is :overview and owner is not none
    @survey.is_work_for(cell, worker)
      and @survey.is_available(cell, worker.id)
      and not is_drawn_as_held
  })
}

fn Plan.why_idle(self, worker: Worker, floor: Floor, moves: Distances) -> IdleReason {
  if floor.shift is none { return :no_shift }
  work = @survey.is_work.cells_where((cell, _) => @survey.is_work_for(cell, worker))
  shortest_trip =
    work.filter_map(cell => @survey.trip(moves, cell)).min() else return :nothing_to_do
  if not worker.has_water_for(1) { return :no_water }
  if worker.can_afford(shortest_trip, 1) { :nothing_to_do } else { :low_battery }
}
