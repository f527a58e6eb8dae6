// The steps that scenes share. Each is about the floor named "ground", unless it's given another.
import json
import server/scenarios { Reply, TestClient, as_user, kill, start }
import ../area { Area }
import ../grid { Cell }
import ../robot { Usage }

pub const supervisor_token = "a-long-token-for-sam"

pub const closures = "/floors/ground/closures"
pub const robot_list = "/floors/ground/robots"
pub const rooms = "/floors/ground/rooms"

// Kills the server, and starts it again on the same data.
pub fn restart() {
  kill()
  start([])
}

// Callers

pub fn supervisor() -> TestClient {
  as_user("sam").with_header("authorization", "Bearer {supervisor_token}")
}

pub fn add_cleaner(name: Str) -> TestClient {
  added = supervisor().post("/cleaners", json.object().put("name", name).finish())
  as_user(name).with_login(added)
}

pub fn with_key(client: TestClient, key: Str) -> TestClient {
  client.with_header("idempotency-key", key)
}

// Requests

pub fn add_floor(name: Str, map: [Text]) -> Reply {
  supervisor().post("/floors", json.object().put("name", name).put("map", map).finish())
}

// Every robot has the usage of README.md's example.
const usage = Usage { drive_mwh: 5, clean_mwh: 10, water_ml: 2, reserve_mwh: 500 }

// In these bodies, a field that's none is left out, so that the server's default applies.
data RobotBody is json.Json {
  name: Text,
  usage: Usage,
  surfaces: List<Text>?,
  order_minutes: json.RawJson?,
}

// Asks to add a robot. Its minutes can be any JSON, so that a scene can send bad ones.
pub fn register(
  name: Str,
  surfaces: List<Text>? = none,
  order_minutes: json.RawJson? = none,
  floor: Str = "ground",
) -> Reply {
  body = RobotBody { name, usage, surfaces, order_minutes }
  supervisor().post("/floors/{floor}/robots", json.encode(body))
}

// Registers a robot, and signs it in.
pub fn add_robot(
  name: Str,
  surfaces: List<Text>? = none,
  order_minutes: Int? = none,
  floor: Str = "ground",
) -> TestClient {
  added = register(name, surfaces, order_minutes.map(minutes => json.encode_raw(minutes)), floor)
  if order_minutes is some(minutes) { expect added.int_at("order_minutes") == minutes }
  as_user("robot {name}").with_login(added)
}

pub fn minutes_body<T: json.Json>(minutes: T) -> Text {
  json.object().put("order_minutes", minutes).finish()
}

pub fn set_minutes(id: Int, minutes: Int) -> Reply {
  supervisor().patch("{robot_list}/{id}", minutes_body(minutes))
}

pub fn remove_robot(id: Int) -> Reply { supervisor().delete("{robot_list}/{id}") }

data RoomBody is json.Json { areas: List<Area>, priority: Text?, surface: Text? }

pub fn room_body(areas: List<Area>, priority: Text? = none, surface: Text? = none) -> Text {
  json.encode(RoomBody { areas, priority, surface })
}

pub fn put_room(
  name: Str,
  areas: List<Area>,
  priority: Text? = none,
  surface: Text? = none,
) -> Reply {
  supervisor().put("{rooms}/{name}", room_body(areas, priority, surface))
}

pub fn start_shift() -> Reply { supervisor().post("/floors/ground/shifts", "") }

// Maps the floor, and starts its first shift.
pub fn start_night(map: [Text]) {
  expect add_floor("ground", map).status() == 201 and start_shift().status() == 201
}

pub fn end_shift(number: Int) -> Reply {
  supervisor().post("/floors/ground/shifts/{number}/end", "")
}

data CheckInBody is json.Json {
  sequence: Int,
  position: Cell,
  battery_mwh: Int,
  water_ml: Int,
  status: Text?,
  cleaned: List<Cell>?,
  obstacles: List<Cell>?,
  shift: Int?,
}

// Unless it says otherwise, the robot is at the top left, with the supplies of README.md's example.
pub fn check_in(
  robot: TestClient,
  sequence: Int,
  position: Cell = Cell { x: 0, y: 0 },
  battery_mwh: Int = 9000,
  water_ml: Int = 800,
  status: Text? = none,
  cleaned: List<Cell>? = none,
  obstacles: List<Cell>? = none,
  shift: Int? = none,
  path: Str = "/check-ins",
) -> Reply {
  body = CheckInBody {
    sequence,
    position,
    battery_mwh,
    water_ml,
    status,
    cleaned,
    obstacles,
    shift,
  }

  robot.post(path, json.encode(body))
}

// Reading replies

pub fn is_conflict(reply: Reply, code: Str) -> Bool {
  reply.status() == 409 and reply.text_at("error") == code
}

fn cells_at(reply: Reply, path: Str) -> List<Cell> { json.decode<List<Cell>>(reply.json_at(path)) }

// The cells that an order says to clean.
pub fn given(answer: Reply) -> List<Cell> { cells_at(answer, "order.clean") }

pub fn route_in(answer: Reply) -> List<Cell> { cells_at(answer, "order.route") }

pub fn territory_in(answer: Reply) -> List<Cell> { cells_at(answer, "order.territory") }

pub fn is_waiting_for(answer: Reply, reason: Str) -> Bool {
  answer.text_at("order.action") == "wait" and answer.text_at("order.reason") == reason
}

// This is in whole milliseconds, since `wait` would drop a fraction of one.
pub fn time_left(answer: Reply) -> Duration {
  json.decode<Moment>(answer.json_at("valid_until")) - Clock.now().round_down(1ms)
}

// Looking at the floor

pub fn cells_left() -> Int { supervisor().get("/floors/ground").int_at("cells_left") }

pub fn condition_of_first_robot() -> Text {
  supervisor().get(robot_list).text_at("robots.0.condition")
}

pub fn listed_obstacles(client: TestClient = supervisor()) -> List<Cell> {
  cells_at(client.get("/floors/ground/obstacles"), "obstacles")
}

pub fn territory_view() -> Reply { supervisor().get("/floors/ground/territories") }

// The top row of the view's picture.
pub fn picture() -> Text { territory_view().text_at("picture.0") }

pub fn latest_report() -> Reply { supervisor().get("/floors/ground/report") }

// The reasons of one part of a report, each written like "2 low_battery".
pub fn reasons_at(report: Reply, part: Str) -> List<Text> {
  List.filled_by(report.int_at("{part}.reasons.size"), i => {
    total = "{part}.reasons.{i}"
    "{report.int_at("{total}.cells")} {report.text_at("{total}.reason")}"
  })
}

pub fn missed_for() -> List<Text> { reasons_at(latest_report(), "outside_rooms") }
