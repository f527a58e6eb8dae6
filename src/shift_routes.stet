// The routes for shifts.
import error
import json { Json }
import server/http { Created, Reply, Request, Response }
import server/verbs { Verbs }
import ./access { Person, Supervisor }
import ./floor { Floor }
import ./report { Report }
import ./shift { Shift }
import ./state { database, State }

pub fn add_routes(edit router: http.Router<Text>) {
  router.write("POST /floors/:name/shifts", start)
  router.write("POST /floors/:name/shifts/:number/end", end)
  router.read("GET /floors/:name/shifts/:number/report", show_report)
  router.read("GET /floors/:name/report", show_latest_report)
}

data Started is Json { shift: Int, started_at: Moment }

fn start(caller: Supervisor, request: Request, name: Str) -> Response {
  database.write(request, caller, (state, tx) => {
    var floor = state.floor(name)
    if floor.shift is not none { fail error.conflict(code: "shift_running") }
    floor.start_shift(tx.now)
    started = Started { shift: floor.shifts_started, started_at: tx.now }
    state.floors.put(name, floor)
    Created(started).respond()
  })
}

fn running_shift(floor: Floor, number: Int) -> Shift {
  if floor.shift is some(shift) and shift.number == number { return shift }
  fail error.not_found()
}

fn end(caller: Supervisor, request: Request, name: Str, number: Int) -> Response {
  database.write(request, caller, (state, tx) => {
    if state.reports.has((name, number)) { fail error.conflict(code: "shift_ended") }
    var floor = state.floor(name)
    report = Report(floor, running_shift(floor, number), tx.now, is_final: true)
    floor.end_shift()
    state.floors.put(name, floor)
    state.reports.insert((name, number), report)
    http.json_of(200, report)
  })
}

// A shift that's still running is reported as if it ended now.
fn report_on(state: State, name: Str, number: Int, now: Moment) -> Report {
  if state.reports.get((name, number)) is some(report) { return report }
  floor = state.floor(name)
  Report(floor, running_shift(floor, number), now, is_final: false)
}

fn show_report(_: Person, request: Request, name: Str, number: Int) -> Report {
  now = Clock.now()
  database.read(request, state => report_on(state, name, number, now))
}

fn show_latest_report(_: Person, request: Request, name: Str) -> Report {
  now = Clock.now()
  database.read(request, state => report_on(state, name, state.latest_shift(name), now))
}
