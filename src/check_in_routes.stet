// The route by which robots check in, and those for the obstacles that they find.
import error
import json { Json }
import tasks
import server/http { Request, Response, SignedIn }
import server/saved_state { Tx }
import server/verbs { Verbs }
import ./access { Person }
import ./check_ins { counts_strays, is_recorded, is_valid, BadCheckIn, CheckIn }
import ./dispatch { can_be_followed, lasts_its_minutes, leaves_no_better_work, Answer }
import ./floor { Floor }
import ./grid { Cell }
import ./order { Order }
import ./planner/plan
import ./robot { Amount, Reading, Status }
import ./state { database, State }
import ./survey
import ./worker { Worker }

pub fn add_routes(edit router: http.Router<Text>) {
  // This is room for every cell of the largest floor.
  router.with(http.Options { max_body: 4 << 20 }, group => group.write("POST /check-ins", check_in))
  router.read("GET /floors/:name/obstacles", list_obstacles)
  router.write("DELETE /floors/:name/obstacles/:x/:y", clear_obstacle)
}

pub data NewCheckIn is Json {
  sequence: Int,
  position: Cell,
  battery_mwh: Amount,
  water_ml: Amount,
  status: Status = :ready,
  cleaned: List<Cell> = [],
  shift: Int?,
  obstacles: List<Cell> = [],
}

fn NewCheckIn.received(self, at: Moment) -> CheckIn {
  claim result.cleaned == @cleaned and result.obstacles == @obstacles and result.shift == @shift
  claim result.reading == Reading {
    sequence: @sequence,
    at,
    position: @position,
    battery_mwh: @battery_mwh,
    water_ml: @water_ml,
    status: @status,
  }

  NewCheckIn { sequence, position, battery_mwh, water_ml, status, .. } = self
  reading = Reading { sequence, at, position, battery_mwh, water_ml, status }
  CheckIn { reading, cleaned: @cleaned, shift: @shift, obstacles: @obstacles }
}

fn refusal(bad: BadCheckIn) -> error.Error {
  match bad {
    :out_of_order(last) => error.conflict("sequence must be above {last}", code: "out_of_order")
    :position_in_wall => error.with_field(error.bad_request("must be floor or a dock"), "position")
  }
}

fn check_in(caller: SignedIn<Text>, request: Request, new: NewCheckIn) -> Response {
  check_in_with(caller, request, new, plan.propose)
}

pub fn check_in_with(
  caller: SignedIn<Text>,
  request: Request,
  new: NewCheckIn,
  propose: concurrent fn(Floor, Worker) -> Order,
) -> Response {
  // No answer is sent unless the store has saved a change, or had it already.
  claim if succeeds {
    saved_state.Database.write returned _ or saved_state.Database.change returned _
  }

  // A stored answer is only sent again if its order has just been checked again.
  claim if succeeds and result.is_repeat { can_repeat returned true }

  response = tasks.isolated(limits: planning_limits, () => {
    database.write(
      request,
      caller,
      (state, tx) => record_and_answer(edit state, edit tx, new, propose),
    )
  }) catch tasks.StopReport(_) {
    // A planner that panics or runs away undoes its whole change, so save the news without it.
    database.change(caller, (state, tx) => {
      record_and_answer(edit state, edit tx, new, (_, _) => dispatch.stand_by)
    })
  }

  if response.is_repeat and not can_repeat(caller, request, new.sequence, response) {
    fail error.conflict("it was saved, but its order no longer stands", code: "already_done")
  }

  response
}

// This is less than a request's limit in main.stet, to leave time for saving the news.
const planning_limits = tasks.Limits { cpu: :total(4s) }

fn record_and_answer(
  edit state: State,
  edit tx: Tx,
  new: NewCheckIn,
  propose: fn(Floor, Worker) -> Order,
) -> Response {
  // The news is in the row that's saved, and the reply is an answer that suits that row.
  claim if succeeds {
    state.keys.row(tx.user_id)?.bearer is some(:robot(floor_name, robot_id))
      and (old state).floors.row(floor_name) is some(was)
      and state.floors.row(floor_name) is some(saved)
      and is_recorded(new.received(tx.now), robot_id, was, saved)
      and any sent: Answer {
        can_be_followed(sent, saved, robot_id, tx.now)
          and leaves_no_better_work(sent, saved, robot_id, tx.now)
          and lasts_its_minutes(sent, saved, robot_id, tx.now)
          and counts_strays(sent.ignored, new.received(tx.now), saved.grid)
          and identical(result, http.json_of(200, sent))
      }
  }

  // A valid check-in from one of a floor's robots is never refused.
  claim if access.calling_robot(old state, tx.user_id, tx.role) returns (floor_name, robot_id) {
    if (old state).floors.row(floor_name) is some(was) {
      succeeds == is_valid(new.received(tx.now), robot_id, was)
    }
  }

  (name, id) = access.calling_robot(state, tx.user_id, tx.role)
  var floor = state.floor(name)
  answer = dispatch.check_in(edit floor, id, new.received(tx.now), propose) catch bad {
    fail refusal(bad)
  }

  if answer.order == dispatch.stand_by { tx.log_after_commit("planning failed for robot {id}") }
  state.floors.put(name, floor)
  http.json_of(200, answer)
}

// The store answers a retry with its first response, however the floor has changed since.
fn can_repeat(caller: SignedIn<Text>, request: Request, sequence: Int, stored: Response) -> Bool {
  claim if succeeds and result { Answer.still_stands(sequence: sequence) returned true }

  body = stored.bytes() else panic("a stored response has a body")
  answer = json.decode<Answer>(body) catch _ { panic("a stored answer reads back") }
  now = Clock.now()
  database.read(request, state => {
    (name, id) = access.calling_robot(state, caller.id, caller.role)
    answer.still_stands(state.floor(name), id, sequence, now)
  })
}

data ObstacleList is Json { obstacles: List<Cell> }

fn list_obstacles(_: Person, request: Request, name: Str) -> ObstacleList {
  database.read(request, state => ObstacleList { obstacles: state.floor(name).obstacles.keys() })
}

fn clear_obstacle(person: Person, request: Request, name: Str, x: Int, y: Int) -> Response {
  cell = Cell { x, y }
  database.write(request, person.caller, (state, _) => {
    var floor = state.floor(name)
    if not floor.obstacles.has(cell) { fail error.not_found() }
    floor.clear_obstacle(cell)
    state.floors.put(name, floor)
    http.empty(204)
  })
}
