// Turns territories into orders.
import ./floor { CheckIn, Floor }
import ./order { is_sound, Order, Reason }
import ./paths
import ./robot { RobotId }
import ./seeds { Seed }
import ./survey { Survey, Worker }
import ./territories { Territories }
import ./tours
import ./grid { Cell }

// Records a robot's check-in, and returns its next order.
pub fn check_in(edit floor: Floor, id: RobotId, news: CheckIn) -> Order {
  require floor.robots.has(id)
  claim if succeeds {
    floor.robots.get(id) is some(robot)
      and is_sound(result, robot.usage, news.reading, floor, news.reading.at)
  }

  // What another robot holds is never given to this one, and stays that robot's.
  claim if succeeds {
    every cell: Cell {
      if (old floor).holder(cell, news.reading.at) is some(other) and other != id {
        not result.territory.has(cell) and floor.holder(cell, news.reading.at) == other
      }
    }
  }

  // This robot now holds all that it's told to clean.
  claim if succeeds {
    result.clean.all(cell => result.territory.has(cell))
      and result.territory.all(cell => floor.holder(cell, news.reading.at) == id)
  }

  now = news.reading.at
  floor.record(id, news)
  robot = floor.robots.get(id) else panic("the robot is on this floor")
  worker = Worker { id, usage: robot.usage, reading: news.reading }
  order = Plan(floor, now, asking: id).order_for(worker, floor, now)

  // allow(slow-guard): this test is what stops a mistake in planning from giving a cell out twice.
  floor.give(id, order.territory, now)
  order
}

// Whether the order that answered the check-in with this sequence can be given again now.
pub fn still_stands(order: Order, floor: Floor, id: RobotId, sequence: Int, now: Moment) -> Bool {
  claim if result {
    floor.robots.get(id) is some(robot)
      and robot.reading is some(last)
      and last.sequence == sequence
      and is_sound(order, robot.usage, last, floor, now)
      and order.territory.all(cell => floor.holder(cell, now) == id)
  }

  robot = floor.robots.get(id) else return false
  last = robot.reading else return false
  last.sequence == sequence
    and robot.is_in_contact(now)
    and order.territory.all(cell => floor.holder(cell, now) == id)
    and order.is_safe(robot.usage, last, floor, now)
}

// Returns an order for each robot that's ready, from one division of the floor as it stands now.
// Nothing is given out.
pub fn preview(floor: Floor, now: Moment) -> List<(Worker, Order)> {
  plan = Plan(floor, now, asking: none)
  plan.survey.workers.map(worker => (worker, plan.order_for(worker, floor, now)))
}

data Plan { survey: Survey, territories: Territories }

fn Plan.new(floor: Floor, now: Moment, asking: RobotId?) -> Plan {
  survey = Survey(floor, now, asking)
  drawn = territories.draw(survey)
  Plan { survey, territories: drawn }
}

fn Plan.order_for(self, worker: Worker, floor: Floor, now: Moment) -> Order {
  claim is_sound(result, worker.usage, worker.reading, floor, now)

  order = @propose(worker, floor)
  if not order.is_safe(worker.usage, worker.reading, floor, now) { panic("an order is unsafe") }
  order
}

fn Plan.propose(self, worker: Worker, floor: Floor) -> Order {
  if worker.reading.status is not :ready { return Order { action: :wait, reason: :not_ready } }
  match @territories.seeds.first_where(seed => seed.worker.id == worker.id) {
    some(seed) => @work_order(seed)
    none => @idle_order(worker, floor)
  }
}

fn Plan.work_order(self, seed: Seed) -> Order {
  is_inside = @territories.owners.map((_, owner) => owner == seed.worker.id)
  tour = tours.tour(is_inside, @survey.is_work, seed.cell)
  way_back = paths.path_to_start(@survey.moves_to_dock, tour[tour.size - 1])

  var route = paths.path_to_start(@survey.moves_from(seed.worker.reading.position), seed.cell)
  route.reverse()
  route.extend(tour[1..])
  route.extend(way_back[1..])

  territory = @territories.cells_of(seed.worker.id)
  clean = territory.filter(cell => @survey.is_work.at(cell))
  Order { action: :clean, territory, clean, route }
}

// Sends a robot that has no work to the nearest dock, if it can get there.
fn Plan.idle_order(self, worker: Worker, floor: Floor) -> Order {
  moves = @survey.moves_from(worker.reading.position)
  reason = @why_idle(worker, floor, moves)
  if floor.grid.is_dock(worker.reading.position) { return Order { action: :wait, reason } }

  docks = moves.cells_where((cell, found) => found is not none and floor.grid.is_dock(cell))
  nearest = docks.min_by(dock => moves.at(dock) else panic("it can be reached"))
    else return Order { action: :wait, reason: :no_route_to_dock }

  route = paths.path_to_start(moves, nearest).reversed()
  home = Order { action: :go_to_dock, reason, route }
  if home.charge_used(worker.usage) > worker.reading.battery_mwh {
    return Order { action: :wait, reason: :too_flat_to_dock }
  }

  home
}

fn Plan.why_idle(self, worker: Worker, floor: Floor, moves: paths.Distances) -> Reason {
  if floor.shift is none { return :no_shift }
  work = @survey.is_work.cells_where((_, is_work) => is_work)
  shortest_trip =
    work.filter_map(cell => @survey.trip(moves, cell)).min() else return :nothing_to_do
  if not worker.has_water_for(1) { return :no_water }
  if worker.can_afford(shortest_trip, 1) { :nothing_to_do } else { :low_battery }
}
