// The routes for a floor's robots.
import codec
import error
import json { Json }
import server/auth
import server/http { Request, Response }
import server/verbs { Verbs }
import ./access { Person, Supervisor }
import ./floor { max_robots }
import ./robot {
  any_surface, default_order_minutes, Condition, OrderMinutes, Reading, Robot, RobotId, RobotName,
  Usage,
}
import ./room { Surfaces }
import ./state { database, Bearer, Key }

pub fn add_routes(edit router: http.Router<Text>) {
  router.write("POST /floors/:name/robots", add)
  router.read("GET /floors/:name/robots", list)
  router.write("PATCH /floors/:name/robots/:id", change)
  router.write("DELETE /floors/:name/robots/:id", remove)
}

data NewRobot is Json {
  name: RobotName,
  usage: Usage,
  surfaces: Surfaces = any_surface,
  order_minutes: OrderMinutes = default_order_minutes,
}

data RobotView is Json {
  id: RobotId,
  name: Text,
  usage: Usage,
  surfaces: Surfaces,
  order_minutes: OrderMinutes,
  condition: Condition,
  last_check_in: Reading?,
}

fn view(id: RobotId, robot: Robot, now: Moment) -> RobotView {
  Robot { name, usage, surfaces, order_minutes, reading, .. } = robot
  condition = robot.condition(now)
  RobotView { id, name, usage, surfaces, order_minutes, condition, last_check_in: reading }
}

fn add(caller: Supervisor, request: Request, name: Str, new: NewRobot) -> Response {
  robot = Robot {
    name: new.name,
    usage: new.usage,
    surfaces: new.surfaces,
    order_minutes: new.order_minutes,
  }

  token = auth.new_token()
  response = database.write(request, caller, (state, tx) => {
    var floor = state.floor(name)
    if floor.robots.size >= max_robots { fail error.conflict(code: "too_many_robots") }
    if floor.robots.any((_, other) => other.name == new.name) {
      fail error.conflict(code: "name_taken")
    }

    id = RobotId.of(state.last_robot_id + 1) else fail error.conflict(code: "out_of_ids")
    state.last_robot_id = id
    floor.add_robot(id, robot)
    state.floors.put(name, floor)

    bearer = Bearer.robot(name, id)
    state.keys.insert(bearer.caller_id(), Key { bearer, hash: codec.hex(token.hash) })
    http.json_of(201, view(id, robot, tx.now))
  })

  response.with_token("token", token)
}

data RobotList is Json { robots: List<RobotView> }

fn list(_: Person, request: Request, name: Str) -> RobotList {
  now = Clock.now()
  database.read(request, state => {
    RobotList { robots: state.floor(name).robots.map((id, robot) => view(id, robot, now)) }
  })
}

data RobotChange is Json { order_minutes: OrderMinutes }

fn change(
  caller: Supervisor,
  request: Request,
  name: Str,
  id: RobotId,
  new: RobotChange,
) -> Response {
  database.write(request, caller, (state, tx) => {
    var floor = state.floor(name)
    if not floor.robots.has(id) { fail error.not_found() }
    floor.set_order_minutes(id, new.order_minutes)
    shown = view(id, floor.robots[id], tx.now)
    state.floors.put(name, floor)
    http.json_of(200, shown)
  })
}

fn remove(caller: Supervisor, request: Request, name: Str, id: RobotId) -> Response {
  database.write(request, caller, (state, tx) => {
    var floor = state.floor(name)
    if not floor.robots.has(id) { fail error.not_found() }
    floor.remove_robot(id, tx.now)
    state.floors.put(name, floor)
    state.keys.remove(Bearer.robot(name, id).caller_id())
    http.empty(204)
  })
}
