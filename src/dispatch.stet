// Gives robots their orders. This is where trust ends: the code in planner/ only proposes an order,
// and it's proved here that none is given out unless it passes the checks in order.stet and
// better_work.stet.
import json { Json }
import ./better_work { finds_no_better_work, no_better_work_is_open }
import ./check_ins { counts_strays, is_recorded, is_valid, CheckIn, Ignored }
import ./floor { Floor }
import ./grid { Cell }
import ./order { is_sound, Order }
import ./planner/dock_drives
import ./planner/plan { Plan }
import ./robot { RobotId }
import ./worker { Worker }

pub data Answer is Json {
  shift: Int?,
  valid_until: Moment,
  order: Order,
  // A retry may read an answer that was kept without this, from when strays were refused.
  ignored: Ignored = Ignored { cleaned: 0, obstacles: 0 },
}

// What a robot is told if the planner makes a mistake, so that its news is still kept.
pub const stand_by = Order { action: :wait, reason: :planning_failed }

// Records a robot's check-in, and answers with the order that it gets from `propose`, if that's
// safe and no better work is open to the robot. Any work is better than being left idle.
pub fn check_in(
  edit floor: Floor,
  id: RobotId,
  news: CheckIn,
  propose: fn(Floor, Worker) -> Order,
) -> Answer {
  require floor.robots.has(id)
  claim succeeds == is_valid(news, id, old floor)
  claim if succeeds { is_recorded(news, id, old floor, floor) } else { identical(floor, old floor) }
  claim if succeeds { can_be_followed(result, floor, id, news.reading.at) }
  claim if succeeds { leaves_no_better_work(result, floor, id, news.reading.at) }
  claim if succeeds { lasts_its_minutes(result, floor, id, news.reading.at) }
  claim if succeeds { counts_strays(result.ignored, news, floor.grid) }

  // What another robot holds is never given to this one, and stays that robot's.
  claim if succeeds {
    every cell: Cell {
      if (old floor).holder(cell, news.reading.at) is some(other) and other != id {
        not result.order.territory.has(cell) and floor.holder(cell, news.reading.at) == other
      }
    }
  }

  now = news.reading.at
  ignored = check_ins.record(edit floor, id, news)
  robot = floor.robots.get(id) else panic("the robot is on this floor")
  worker = Worker { id, usage: robot.usage, surfaces: robot.surfaces, reading: news.reading }
  safe = checked(propose(floor, worker), worker, floor, now)
  order = if finds_no_better_work(safe, worker, floor, now) { safe } else { stand_by }
  floor.give(id, order.territory, now)

  // This is only the planner's own note for next time, so it needs no check.
  floor.robots[id].bound_for = dock_drives.bound_for(order, robot, floor.grid)
  valid_until = robot.order_expiry() else panic("it has just checked in")
  Answer { shift: floor.shift?.number, valid_until, order, ignored }
}

fn checked(take order: Order, worker: Worker, floor: Floor, now: Moment) -> Order {
  claim is_sound(result, worker.usage, worker.surfaces, worker.reading, floor, now)
  claim floor.can_give(worker.id, result.territory, now)

  // A good order is never withheld.
  claim if is_sound(old order, worker.usage, worker.surfaces, worker.reading, floor, now) {
    if floor.can_give(worker.id, (old order).territory, now) { result == old order }
  }

  is_safe = order.is_safe(worker.usage, worker.surfaces, worker.reading, floor, now)
  if is_safe and floor.can_give(worker.id, order.territory, now) { order } else { stand_by }
}

// The order is sound by the robot's latest reading, and its cells are the robot's until it expires.
pub spec fn can_be_followed(answer: Answer, floor: Floor, id: RobotId, now: Moment) -> Bool {
  floor.robots.get(id) is some(robot)
    and robot.reading is some(last)
    and is_sound(answer.order, robot.usage, robot.surfaces, last, floor, now)
    and answer.shift == floor.shift?.number
    and every time: Moment {
      if time < answer.valid_until {
        every cell in answer.order.territory { floor.holder(cell, time) == id }
      }
    }
}

// A new answer is valid for its robot's minutes, and the floor has it expire at just that time.
pub spec fn lasts_its_minutes(answer: Answer, floor: Floor, id: RobotId, now: Moment) -> Bool {
  floor.robots.get(id) is some(robot)
    and answer.valid_until == now + 1m * robot.order_minutes
    and floor.order_expiry(id) == answer.valid_until
}

// This only has to hold when the order is first given, and not for a retry.
pub spec fn leaves_no_better_work(answer: Answer, floor: Floor, id: RobotId, now: Moment) -> Bool {
  floor.robots.get(id) is some(robot)
    and robot.reading is some(reading)
    and no_better_work_is_open(
      answer.order,
      Worker { id, usage: robot.usage, surfaces: robot.surfaces, reading },
      floor,
      now,
    )
}

// Whether this answer, to the check-in with this sequence, can be given again now.
pub fn Answer.still_stands(self, floor: Floor, id: RobotId, sequence: Int, now: Moment) -> Bool {
  claim if result { can_be_followed(self, floor, id, now) }

  robot = floor.robots.get(id) else return false
  last = robot.reading else return false
  last.sequence == sequence
    and robot.order_expiry() is some(expiry)
    and now < @valid_until <= expiry
    and @shift == floor.shift?.number
    and @order.territory.all(cell => floor.holder(cell, now) == id)
    and @order.is_safe(robot.usage, robot.surfaces, last, floor, now)
}

// Returns an order for each robot that's ready, from one division of the floor as it stands now.
// Nothing is given out.
pub fn preview(floor: Floor, now: Moment) -> List<(Worker, Order)> {
  claim every (worker, order) in result {
    is_sound(order, worker.usage, worker.surfaces, worker.reading, floor, now)
  }

  // No cell is in two robots' territories.
  claim every (worker, order) in result {
    every (other, others_order) in result {
      every cell in order.territory {
        other.id == worker.id or not others_order.territory.has(cell)
      }
    }
  }

  division = Plan(floor, now, :overview)
  division.survey.workers.map(worker => {
    (worker, checked(division.order_for(worker, floor), worker, floor, now))
  })
}
