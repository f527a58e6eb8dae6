// A service that divides a building's floors among cleaning robots. NOTES.md lists the rules that
// must always hold, and README.md says what checks each of them.

import cores
import settings
import system
import server/config
import server/http
import server/saved_state
import server/saved_state_disk
import ./access
import ./check_in_routes
import ./cleaner_routes
import ./closure_routes
import ./floor_routes
import ./grid { max_side }
import ./robot_routes
import ./room_routes
import ./shift_routes
import ./state { database }
import ./territory_routes

fn add_routes(edit router: http.Router<Text>) {
  check_in_routes.add_routes(edit router)
  cleaner_routes.add_routes(edit router)
  closure_routes.add_routes(edit router)
  floor_routes.add_routes(edit router)
  robot_routes.add_routes(edit router)
  room_routes.add_routes(edit router)
  shift_routes.add_routes(edit router)
  territory_routes.add_routes(edit router)
  router.health("/healthz", () => true)
}

// A retry only gets its first answer if that was kept. A report takes under 100 bytes for each cell
// of the map. An order lists a cell six times at most, on average, at up to 18 bytes a time.
const largest_answer = 128 * max_side * max_side

fn main() {
  system.private_file_modes()  // so that this machine's other users can't read what it saves
  host = settings.host("HOST") else "127.0.0.1"
  port = settings.port("PORT") else 8080
  supervisors = config.tokens_from_env("SUPERVISORS")

  // Planning or reporting on the largest floor takes about a quarter of a second.
  http_config = http.Config {
    max_body: 131_072,
    max_kept_response: largest_answer,
    cpu: 5s,
    staff_role: access.supervisor_role,
  }

  // Check the settings first, since opening the data may upgrade it, and that can't be undone.
  http_config.validate(host)
  with saved_state.Store = saved_state_disk.open(database) {
    cores.each(config.core_count(port), _ => {
      http.serve(
        host,
        port,
        http_config,
        request => access.sign_in(supervisors, request),
        http.coded_errors,
        add_routes,
        store: database.upkeep(),
      )
    })
  }
}
