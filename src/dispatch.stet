// Turns territories into orders.
import json { Json }
import ./far_work
import ./floor { counts_strays, is_recorded, is_valid, CheckIn, Floor, Ignored }
import ./order { is_sound, Order, IdleReason }
import ./paths
import ./robot { RobotId }
import ./seeds { Seed }
import ./survey { Survey, Worker }
import ./territories { Territories }
import ./tours
import ./better_work { finds_no_better_work, no_better_work_is_open }
import ./grid { Cell }

pub data Answer is Json {
  shift: Int?,
  valid_until: Moment,
  order: Order,
  // A retry may read an answer that was kept without this, from when strays were refused.
  ignored: Ignored = Ignored { cleaned: 0, obstacles: 0 },
}

// What a robot is told if the planner makes a mistake, so that its news is still kept.
pub const stand_by = Order { action: :wait, reason: :planning_failed }

// Records a robot's check-in, and answers with the order that `plan` proposes, if that's safe and
// no better work is open to the robot, which includes any work at all if it would be left idle.
pub fn check_in(
  edit floor: Floor,
  id: RobotId,
  news: CheckIn,
  plan: fn(Floor, Worker) -> Order,
) -> Answer {
  require floor.robots.has(id)
  claim succeeds == is_valid(news, id, old floor)
  claim if succeeds { is_recorded(news, id, old floor, floor) } else { identical(floor, old floor) }
  claim if succeeds { can_be_followed(result, floor, id, news.reading.at) }
  claim if succeeds { leaves_no_better_work(result, floor, id, news.reading.at) }
  claim if succeeds { lasts_its_minutes(result, floor, id, news.reading.at) }
  claim if succeeds { counts_strays(result.ignored, news, floor.grid) }

  // What another robot holds is never given to this one, and stays that robot's.
  claim if succeeds {
    every cell: Cell {
      if (old floor).holder(cell, news.reading.at) is some(other) and other != id {
        not result.order.territory.has(cell) and floor.holder(cell, news.reading.at) == other
      }
    }
  }

  now = news.reading.at
  ignored = floor.record(id, news)
  robot = floor.robots.get(id) else panic("the robot is on this floor")
  worker = Worker { id, usage: robot.usage, surfaces: robot.surfaces, reading: news.reading }
  safe = checked(plan(floor, worker), worker, floor, now)
  order = if finds_no_better_work(safe, worker, floor, now) { safe } else { stand_by }
  floor.give(id, order.territory, now)
  dock = if order.action is :go_to_dock { order.route.last() } else { none }
  floor.note_drive(id, from: news.reading.position, to: dock)
  valid_until = robot.order_expiry() else panic("it has just checked in")
  Answer { shift: floor.shift?.number, valid_until, order, ignored }
}

// The planner's order for a robot whose check-in has just been recorded.
pub fn propose(floor: Floor, worker: Worker) -> Order {
  Plan(floor, worker.reading.at, asking: worker.id).order_for(worker, floor)
}

fn checked(take order: Order, worker: Worker, floor: Floor, now: Moment) -> Order {
  claim is_sound(result, worker.usage, worker.surfaces, worker.reading, floor, now)
  claim floor.can_give(worker.id, result.territory, now)

  // A good order is never withheld.
  claim if is_sound(old order, worker.usage, worker.surfaces, worker.reading, floor, now) {
    if floor.can_give(worker.id, (old order).territory, now) { result == old order }
  }

  is_safe = order.is_safe(worker.usage, worker.surfaces, worker.reading, floor, now)
  if is_safe and floor.can_give(worker.id, order.territory, now) { order } else { stand_by }
}

// The order is sound by the robot's latest reading, and its cells are the robot's until it expires.
pub spec fn can_be_followed(answer: Answer, floor: Floor, id: RobotId, now: Moment) -> Bool {
  floor.robots.get(id) is some(robot)
    and robot.reading is some(last)
    and is_sound(answer.order, robot.usage, robot.surfaces, last, floor, now)
    and answer.shift == floor.shift?.number
    and every time: Moment {
      if time < answer.valid_until {
        every cell in answer.order.territory { floor.holder(cell, time) == id }
      }
    }
}

// A new answer is valid for its robot's minutes, and the floor has it expire at just that time.
pub spec fn lasts_its_minutes(answer: Answer, floor: Floor, id: RobotId, now: Moment) -> Bool {
  floor.robots.get(id) is some(robot)
    and answer.valid_until == now + 1m * robot.order_minutes
    and floor.order_expiry(id) == answer.valid_until
}

// This only has to hold when the order is first given, and not for a retry.
pub spec fn leaves_no_better_work(answer: Answer, floor: Floor, id: RobotId, now: Moment) -> Bool {
  floor.robots.get(id) is some(robot)
    and robot.reading is some(reading)
    and no_better_work_is_open(
      answer.order,
      Worker { id, usage: robot.usage, surfaces: robot.surfaces, reading },
      floor,
      now,
    )
}

// Whether this answer, to the check-in with this sequence, can be given again now.
pub fn Answer.still_stands(self, floor: Floor, id: RobotId, sequence: Int, now: Moment) -> Bool {
  claim if result { can_be_followed(self, floor, id, now) }

  robot = floor.robots.get(id) else return false
  last = robot.reading else return false
  last.sequence == sequence
    and robot.order_expiry() is some(expiry)
    and now < @valid_until <= expiry
    and @shift == floor.shift?.number
    and @order.territory.all(cell => floor.holder(cell, now) == id)
    and @order.is_safe(robot.usage, robot.surfaces, last, floor, now)
}

// Returns an order for each robot that's ready, from one division of the floor as it stands now.
// Nothing is given out.
pub fn preview(floor: Floor, now: Moment) -> List<(Worker, Order)> {
  claim every (worker, order) in result {
    is_sound(order, worker.usage, worker.surfaces, worker.reading, floor, now)
  }

  // No cell is in two robots' territories.
  claim every (worker, order) in result {
    every (other, others_order) in result {
      every cell in order.territory {
        other.id == worker.id or not others_order.territory.has(cell)
      }
    }
  }

  plan = Plan(floor, now, asking: none)
  plan.survey.workers.map(worker => {
    (worker, checked(plan.order_for(worker, floor), worker, floor, now))
  })
}

data Plan { survey: Survey, territories: Territories }

fn Plan.new(floor: Floor, now: Moment, asking: RobotId?) -> Plan {
  survey = Survey(floor, now, asking)
  drawn = territories.draw(survey)
  Plan { survey, territories: drawn }
}

fn Plan.order_for(self, worker: Worker, floor: Floor) -> Order {
  claim every cell in result.territory {
    @territories.owners.has(cell) and @territories.owners.at(cell) == worker.id
  }

  if worker.reading.status is not :ready { return Order { action: :wait, reason: :not_ready } }
  match @territories.seeds.first_where(seed => seed.worker.id == worker.id) {
    some(seed) => @work_order(seed)
    none => @idle_order(worker, floor)
  }
}

fn Plan.work_order(self, seed: Seed) -> Order {
  is_inside = @territories.owners.map((_, owner) => owner == seed.worker.id)
  is_work = is_inside.map((cell, inside) => inside and seed.is_to_clean(cell, @survey))
  tour = tours.tour(is_inside, is_work, seed.cell)
  way_back = paths.path_to_start(@survey.moves_to_dock, tour[tour.size - 1])

  var route = paths.path_to_start(@survey.moves_from(seed.worker.reading.position), seed.cell)
  route.reverse()
  route.extend(tour[1..])
  route.extend(way_back[1..])

  territory = @territories.cells_of(seed.worker.id)
  clean = territory.filter(cell => is_work.at(cell))
  Order { action: :clean, territory, clean, route }
}

// Sends a robot that has no work toward work that's too far for it, or else to the nearest dock if
// it can get there.
fn Plan.idle_order(self, worker: Worker, floor: Floor) -> Order {
  moves = @survey.moves_from(worker.reading.position)
  reason = @why_idle(worker, floor, moves)
  if reason is :low_battery and @dock_toward_work(worker, floor, moves) is some(dock) {
    return drive_to(dock, moves, reason)
  }

  if floor.grid.is_dock(worker.reading.position) { return Order { action: :wait, reason } }

  docks = moves.cells_where((cell, found) => found is not none and floor.grid.is_dock(cell))
  nearest = docks.min_by(dock => moves.at(dock) else panic("it can be reached"))
    else return Order { action: :wait, reason: :no_route_to_dock }

  home = drive_to(nearest, moves, reason)
  if home.charge_used(worker.usage) > worker.reading.battery_mwh {
    return Order { action: :wait, reason: :too_flat_to_dock }
  }

  home
}

fn drive_to(dock: Cell, moves: paths.Distances, reason: IdleReason) -> Order {
  Order { action: :go_to_dock, reason, route: paths.path_to_start(moves, dock).reversed() }
}

fn Plan.dock_toward_work(self, worker: Worker, floor: Floor, moves: paths.Distances) -> Cell? {
  // One that checks in partway carries on, since the nearest dock may be the one that it left.
  if not floor.grid.is_dock(worker.reading.position) {
    dock = try floor.robots[worker.id].bound_for
    return if worker.can_afford(try moves.at(dock), 0) { dock } else { none }
  }

  // Only the view takes a cell that's drawn as another robot's to be held.
  work = @territories.owners.cells_where((cell, owner) => {
    @survey.is_work_for(cell, worker)
      and @survey.is_available(cell, worker.id)
      and (owner is none or @survey.asking is not none)
  })

  far_work.next_dock(@survey, worker, moves, work)
}

fn Plan.why_idle(self, worker: Worker, floor: Floor, moves: paths.Distances) -> IdleReason {
  if floor.shift is none { return :no_shift }
  work = @survey.is_work.cells_where((cell, _) => @survey.is_work_for(cell, worker))
  shortest_trip =
    work.filter_map(cell => @survey.trip(moves, cell)).min() else return :nothing_to_do
  if not worker.has_water_for(1) { return :no_water }
  if worker.can_afford(shortest_trip, 1) { :nothing_to_do } else { :low_battery }
}
