// All that's known about one floor, and the events that change it. Nothing here uses a port.
import ./closure { Closure }
import ./grid { Grid }
import ./robot { Robot, RobotId }

pub const max_robots = 32
pub const max_closures = 200

pub data Floor {
  grid: Grid,
  robots: Map<RobotId, Robot> = Map(),
  closures: Map<Text, Closure> = Map(),  // by id, including some that have run out
}

pub fn Floor.new(take grid: Grid) -> Floor { Floor { grid } }

pub fn Floor.add_robot(edit self, id: RobotId, take robot: Robot) {
  require not @robots.has(id)

  @robots[id] = robot
}

pub fn Floor.remove_robot(edit self, id: RobotId) { @robots.retain((other, _) => other != id) }

pub fn Floor.closures_in_force(self, now: Moment) -> Map<Text, Closure> {
  var in_force = @closures
  in_force.retain((_, closure) => closure.is_in_force(now))
  in_force
}

pub fn Floor.close(edit self, id: Str, take closure: Closure, now: Moment) {
  @closures = @closures_in_force(now)
  @closures[id] = closure
}

pub fn Floor.reopen(edit self, id: Str) { @closures.retain((other, _) => other != id) }
