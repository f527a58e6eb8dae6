// The routes for a floor's rooms.
import error
import json { Json }
import server/http { Request, Response }
import server/verbs { Verbs }
import ./access { Person, Supervisor }
import ./area { Area, Areas }
import ./floor { max_rooms }
import ./grid { Grid }
import ./room { Priority, Room, Surface }
import ./state { database, Slug }

pub fn add_routes(edit router: http.Router<Text>) {
  router.write("PUT /floors/:name/rooms/:room_name", put)
  router.read("GET /floors/:name/rooms", list)
  router.write("DELETE /floors/:name/rooms/:room_name", remove)
}

data NewRoom is Json { areas: Areas, priority: Priority = :normal, surface: Surface = :hard }

data RoomView is Json {
  name: Text,
  areas: List<Area>,
  priority: Priority,
  surface: Surface,
  floor_cells: Size,
}

fn view(name: Str, room: Room, grid: Grid) -> RoomView {
  Room { areas, priority, surface } = room
  RoomView { name, areas, priority, surface, floor_cells: room.floor_cells(grid) }
}

fn put(caller: Supervisor, request: Request, name: Str, room_name: Str, new: NewRoom) -> Response {
  if Slug.of(room_name) is none {
    bad_name = error.bad_request("must be 1 to 40 lower-case letters, digits and hyphens")
    fail error.with_field(bad_name, "name")
  }

  room = Room { areas: new.areas, priority: new.priority, surface: new.surface }
  database.write(request, caller, (state, _) => {
    var floor = state.floor(name)
    if not room.areas.all(area => area.is_on(floor.grid)) {
      fail error.with_field(error.bad_request("must be on the map"), "areas")
    }

    shown = view(room_name, room, floor.grid)
    if shown.floor_cells == 0 {
      fail error.with_field(error.bad_request("must cover some floor"), "areas")
    }

    if floor.overlaps_other_room(room_name, room) { fail error.conflict(code: "rooms_overlap") }
    if floor.rooms.size >= max_rooms and not floor.rooms.has(room_name) {
      fail error.conflict(code: "too_many_rooms")
    }

    floor.rooms[room_name] = room
    state.floors.put(name, floor)
    http.json_of(200, shown)
  })
}

data RoomList is Json { rooms: List<RoomView> }

fn list(_: Person, request: Request, name: Str) -> RoomList {
  database.read(request, state => {
    floor = state.floor(name)
    names = floor.rooms.keys().sorted()
    RoomList { rooms: names.map(room_name => view(room_name, floor.rooms[room_name], floor.grid)) }
  })
}

fn remove(caller: Supervisor, request: Request, name: Str, room_name: Str) -> Response {
  database.write(request, caller, (state, _) => {
    var floor = state.floor(name)
    if floor.rooms.swap_remove(room_name) is none { fail error.not_found() }
    state.floors.put(name, floor)
    http.empty(204)
  })
}
