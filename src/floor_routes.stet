// The routes for floors and their maps.
import error
import json { Json }
import server/http { Created, Reply, Request, Response }
import server/verbs { Verbs }
import ./access { Person, Supervisor }
import ./floor { Floor }
import ./grid
import ./state { database, Slug }

pub fn add_routes(edit router: http.Router<Text>) {
  router.write("POST /floors", add)
  router.read("GET /floors", list)
  router.read("GET /floors/:name", show)
  router.write("DELETE /floors/:name", remove)
}

data NewFloor is Json { name: Slug, map: List<Text> }
data FloorView is Json { name: Text, map: List<Text>, running_shift: Int?, cells_left: Size }

fn view(name: Str, floor: Floor) -> FloorView {
  cells_left = floor.grid.tiles.cells_where((cell, _) => floor.is_dirty(cell)).size
  FloorView { name, map: floor.grid.lines(), running_shift: floor.shift?.number, cells_left }
}

fn add(caller: Supervisor, request: Request, new: NewFloor) -> Response {
  floor = Floor(grid.parse(new.map)) catch bad {
    fail error.with_field(error.bad_request("{bad.message}"), "map")
  }

  database.write(request, caller, (state, _) => {
    if state.floors.has(new.name) { fail error.conflict(code: "name_taken") }

    // A new map under an old name carries on its numbering.
    state.floors.insert(new.name, Floor { ..floor, shifts_started: state.latest_shift(new.name) })
    Created(view(new.name, floor)).respond()
  })
}

data FloorNames is Json { floors: List<Text> }

fn list(_: Person, request: Request) -> FloorNames {
  database.read(request, state => FloorNames { floors: state.floors.all().keys() })
}

fn show(_: Person, request: Request, name: Str) -> FloorView {
  database.read(request, state => view(name, state.floor(name)))
}

fn remove(caller: Supervisor, request: Request, name: Str) -> Response {
  database.write(request, caller, (state, tx) => {
    floor = state.floor(name)
    if floor.shift is not none { fail error.conflict(code: "shift_running") }
    if not floor.robots.is_empty() or floor.has_held_cells(tx.now) {
      fail error.conflict(code: "has_robots")
    }

    state.floors.remove(name)
    http.empty(204)
  })
}
