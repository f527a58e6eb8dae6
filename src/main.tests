// The servers that the tests in scenes/ run, on a simulated network, disk and clock.
import json
import server/scenarios
import server/verbs { Verbs }
import ./check_in_routes { NewCheckIn }
import ./check_ins { CheckIn }
import ./dispatch
import ./order { Order }
import ./planner/plan { propose }
import ./robot { Reading }
import ./scenes/steps { supervisor_token }

const supervisors_setting: Text = "SUPERVISORS=sam:{supervisor_token}"

// The server gets over a mistake in planning, but no scene should cause one.
pub fn with_server(scenario: fn()) {
  scenarios.run(main, settings: [supervisors_setting], () => {
    since = scenarios.checkpoint()
    scenario()
    expect not since.was_logged("planning failed")
  })
}

// A test counts running out of CPU time in a change as two panics.
pub table Bug  | panics: Int {
  unsafe_order | 0
  panic        | 1
  endless_loop | 2
}

fn plan_with(bug: Bug) -> Order {
  match bug {
    :unsafe_order => Order { action: :clean }
    :panic => panic("the planner has a bug")
    :endless_loop => loop {}
  }
}

fn check_in_with_bug(
  caller: http.SignedIn<Text>,
  request: http.Request,
  name: Str,
  new: NewCheckIn,
) -> http.Response {
  bug = Bug.from_name(name) else panic("the test names a bug")
  check_in_routes.check_in_with(caller, request, new, (_, _) => plan_with(bug))
}

// Answers as the server did before its answers had `ignored`.
fn check_in_without_counts(
  caller: http.SignedIn<Text>,
  request: http.Request,
  new: NewCheckIn,
) -> http.Response {
  database.write(request, caller, (state, tx) => {
    var floor = state.floor("ground")
    NewCheckIn { sequence, position, battery_mwh, water_ml, status, .. } = new
    reading = Reading { sequence, at: tx.now, position, battery_mwh, water_ml, status }
    answer = dispatch.check_in(edit floor, 1, CheckIn { reading }, propose) catch _ {
      panic("the test's check-in is valid")
    }

    state.floors.put("ground", floor)
    http.json(200, json.encode(answer).replace(`,"ignored":{"cleaned":0,"obstacles":0}`, ""))
  })
}

type OtherServer = with_bugs | without_counts

fn serve(server: OtherServer) {
  supervisors = config.tokens_from_env("SUPERVISORS")
  with saved_state.Store = saved_state_disk.open(database) {
    http.serve(
      "127.0.0.1",
      scenarios.port,
      http.Config { cpu: 5s, staff_role: access.supervisor_role },
      request => access.sign_in(supervisors, request),
      http.coded_errors,
      router => match server {
        :with_bugs => {
          add_routes(edit router)
          router.write("POST /bugs/:name", check_in_with_bug)
        }
        :without_counts => {
          floor_routes.add_routes(edit router)
          robot_routes.add_routes(edit router)
          shift_routes.add_routes(edit router)
          router.write("POST /check-ins", check_in_without_counts)
        }
      },
      store: database.upkeep(),
    )
  }
}

fn main_with_bugs() -> u8 {
  serve(:with_bugs) catch _ { return 1 }
  0
}

// This has the real routes, and `POST /bugs/:name`, whose check-ins go to a planner with that bug.
pub fn with_buggy_server(scenario: fn()) {
  scenarios.run(main_with_bugs, settings: [supervisors_setting], scenario)
}

fn main_with_upgrade() -> u8 {
  if not Env.args().is_empty() { return main() }
  serve(:without_counts) catch _ { return 1 }
  0
}

// This one's answers have no `ignored`. It's the real server once it's started with an argument.
pub fn with_old_server(scenario: fn()) {
  scenarios.run(main_with_upgrade, settings: [supervisors_setting], scenario)
}
