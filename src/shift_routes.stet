// The routes for shifts.
import error
import json { Json }
import server/http { Created, Reply, Request, Response }
import server/verbs { Verbs }
import ./access { Supervisor }
import ./state { database }

pub fn add_routes(edit router: http.Router<Text>) {
  router.write("POST /floors/:name/shifts", start)
}

data Started is Json { shift: Int, started_at: Moment }

fn start(caller: Supervisor, request: Request, name: Str) -> Response {
  database.write(request, caller, (state, tx) => {
    var floor = state.floor(name)
    if floor.shift is not none { fail error.conflict(code: "shift_running") }
    floor.start_shift(tx.now)
    started = Started { shift: floor.shifts_started, started_at: tx.now }
    state.floors.put(name, floor)
    Created(started).respond()
  })
}
