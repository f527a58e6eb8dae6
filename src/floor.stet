// All that's known about one floor, and the events that change it. Nothing here uses a port.
import ./grid { Grid }
import ./robot { Robot, RobotId }

pub const max_robots = 32

pub data Floor { grid: Grid, robots: Map<RobotId, Robot> = Map() }

pub fn Floor.new(take grid: Grid) -> Floor { Floor { grid } }

pub fn Floor.add_robot(edit self, id: RobotId, take robot: Robot) {
  require not @robots.has(id)

  @robots[id] = robot
}

pub fn Floor.remove_robot(edit self, id: RobotId) { @robots.retain((other, _) => other != id) }
