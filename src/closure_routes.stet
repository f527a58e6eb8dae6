// The routes by which cleaners close and reopen areas.
import error
import json { Json }
import server/http { Created, Reply, Request, Response }
import server/verbs { Verbs }
import ./access { Person }
import ./area { Area, Areas }
import ./closure { Closure, Note }
import ./floor { max_closures, Floor }
import ./state { database }

pub fn add_routes(edit router: http.Router<Text>) {
  router.write("POST /floors/:name/closures", close)
  router.read("GET /floors/:name/closures", list)
  router.write("DELETE /floors/:name/closures/:id", reopen)
}

type Minutes = Int where 1 <= it <= 365 * 24 * 60

data NewClosure is Json { area: Area?, room: Text?, note: Note, minutes: Minutes? }

data ClosureView is Json {
  id: Text,
  area: Area?,
  room: Text?,
  areas: Areas?,
  note: Text,
  closed_by: Text,
  until: Moment?,
}

fn view(id: Str, closure: Closure) -> ClosureView {
  Closure { area, room, areas, note, closed_by, until } = closure
  ClosureView { id, area, room, areas, note, closed_by, until }
}

fn NewClosure.closure_on(self, floor: Floor, closed_by: Str, now: Moment) -> Closure {
  until = @minutes.map(minutes => now + 1m * minutes)
  match (@area, @room) {
    (some(area), none) => {
      if not area.is_on(floor.grid) {
        fail error.with_field(error.bad_request("must be on the map"), "area")
      }

      Closure { area, note: @note, closed_by, until }
    }
    (none, some(name)) => {
      room = floor.rooms.get(name)
        else fail error.with_field(error.bad_request("must be one of the floor's rooms"), "room")
      Closure { room: name, areas: room.areas, note: @note, closed_by, until }
    }
    else => fail error.with_field(error.bad_request("give either this or a room"), "area")
  }
}

fn close(person: Person, request: Request, name: Str, new: NewClosure) -> Response {
  database.write(request, person.caller, (state, tx) => {
    var floor = state.floor(name)
    closure = new.closure_on(floor, tx.user_id, tx.now)
    if floor.closures_in_force(tx.now).size >= max_closures {
      fail error.conflict(code: "too_many_closures")
    }

    id = tx.new_id()
    floor.close(id, closure, tx.now)
    state.floors.put(name, floor)
    Created(view(id, closure)).respond()
  })
}

data ClosureList is Json { closures: List<ClosureView> }

fn list(_: Person, request: Request, name: Str) -> ClosureList {
  now = Clock.now()
  database.read(request, state => {
    in_force = state.floor(name).closures_in_force(now)
    ClosureList { closures: in_force.map((id, closure) => view(id, closure)) }
  })
}

fn reopen(person: Person, request: Request, name: Str, id: Str) -> Response {
  database.write(request, person.caller, (state, tx) => {
    var floor = state.floor(name)
    if not floor.closures_in_force(tx.now).has(id) { fail error.not_found() }
    floor.reopen(id)
    state.floors.put(name, floor)
    http.empty(204)
  })
}
