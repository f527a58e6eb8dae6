// Why a cell wasn't cleaned.
import json { Json }
import ./floor { Floor }
import ./grid { Cell, Layer }
import ./robot { Condition, RobotId }
import ./shift { Shift }
import ./survey { Survey }
import ./worker { Worker }

// Where several robots could be the reason for a missed cell, the earliest row here wins.
pub table CellReason | is_reachable: Bool | explanation: Literal {
  walled_off         | false              | "The map has no way to it from a dock."
  closed             | false              | "It was in a closed area."
  obstacle           | false              | "An obstacle was on it."
  behind_closure     | false              | "Closed areas cut it off from every dock."
  behind_obstacle    | false              | "Obstacles cut it off from every dock."
  blocked_by_robot   | false              | "A stuck robot was on it, or cut it off from every dock."
  was_closed         | true               | "It was closed or cut off for part of the shift."
  out_of_time        | true               | "A robot could still have cleaned it when the shift ended."
  robot_stuck        | true               | "A robot that could have got to it was stuck."
  robot_removed      | true               | "A robot that could have cleaned it was taken out of service."
  robot_silent       | true               | "A robot that could have cleaned it stopped checking in."
  robot_paused       | true               | "A robot that could have cleaned it was paused."
  no_water           | true               | "The robots lacked the water to clean it."
  low_battery        | true               | "The robots lacked the charge to clean it and get back to a dock."
  wrong_surface      | true               | "The robots that could get to it can't clean its surface."
  no_robot           | true               | "No robot on the shift had a route to it."
}

pub CellReason is Json

// A reason, and the robot that it's about.
pub data Cause { reason: CellReason, robot: RobotId? = none }

// Returns what would explain each cell's not having been cleaned by now.
pub fn causes(floor: Floor, shift: Shift, now: Moment) -> Layer<Cause> {
  survey = Survey(floor, now, :overview)
  is_closed = floor.closed_cells(now)
  past_walls = floor.reach(_ => false)
  past_closures = floor.reach(cell => is_closed.at(cell))
  past_obstacles = floor.reach(cell => is_closed.at(cell) or floor.obstacles.has(cell))
  by_crew = crew_causes(floor, shift, survey, now)

  by_crew.map((cell, cause) => {
    if past_walls.at(cell) is none { return Cause { reason: :walled_off } }
    if is_closed.at(cell) { return Cause { reason: :closed } }
    if floor.obstacles.has(cell) { return Cause { reason: :obstacle } }
    if past_closures.at(cell) is none { return Cause { reason: :behind_closure } }
    if past_obstacles.at(cell) is none { return Cause { reason: :behind_obstacle } }
    if survey.moves_to_dock.at(cell) is none { return Cause { reason: :blocked_by_robot } }

    // A closure that has ended is only blamed if the robots weren't in trouble of their own.
    has_fit_robot = cause.reason is :out_of_time | :robot_paused
    if shift.progress.at(cell) is :was_closed and has_fit_robot {
      return Cause { reason: :was_closed }
    }

    cause
  })
}

// Explains each cell by the last that was heard from the shift's robots.
fn crew_causes(floor: Floor, shift: Shift, survey: Survey, now: Moment) -> Layer<Cause> {
  var found = survey.is_work.map((_, _) => Cause { reason: :no_robot })
  work = survey.is_work.cells_where((_, is_work) => is_work)
  for id, robot in shift.crew {
    reading = robot.reading else panic("a robot joins a shift by checking in")
    worker = Worker { id, usage: robot.usage, surfaces: robot.surfaces, reading }
    (condition, is_removed) = (robot.condition(now), not floor.robots.has(id))
    approaches = survey.moves_from(reading.position)
    for cell in work {
      trip = survey.trip(approaches, cell) else continue
      has_surface = survey.is_work_for(cell, worker)
      reason = robot_reason(
        has_surface,
        condition,
        worker.has_water_for(1),
        worker.can_afford(trip, 1),
        is_removed,
      )
      if Int(reason) < Int(found.at(cell).reason) { found.set(cell, Cause { reason, robot: id }) }
    }
  }

  found
}

table robot_reason(
  has_surface: Bool,
  condition: Condition,
  has_water: Bool,
  can_afford: Bool,
  is_removed: Bool,
) -> CellReason {
  false | _                      | _     | _     | _    => :wrong_surface
  _     | :stuck                 | _     | _     | _    => :robot_stuck
  _     | _                      | false | _     | _    => :no_water
  _     | _                      | _     | false | _    => :low_battery
  _     | _                      | _     | _     | true => :robot_removed
  _     | :silent or :never_seen | _     | _     | _    => :robot_silent
  _     | :paused                | _     | _     | _    => :robot_paused
  _     | :ready                 | _     | _     | _    => :out_of_time
}
