// These tests run the real server on a simulated network, disk and clock.
import json
import sim
import tasks
import server/scenarios { Reply, TestClient, anonymous, as_user, kill, start, wait }
import server/verbs { Verbs }
import ./check_in_routes { NewCheckIn }
import ./dispatch
import ./floor { CheckIn }
import ./order { Order }
import ./robot { Reading, Usage }
import ./samples { along_top, at, rectangle }
import ./scenes/steps {
  add_cleaner, add_floor, check_in, add_robot, register, minutes_body, set_minutes, cells_left,
  closures, condition_of_first_robot, end_shift, given, is_conflict, restart, start_night,
  territory_view, is_waiting_for, latest_report, listed_obstacles, missed_for, picture, put_room,
  reasons_at, remove_robot, robot_list, room_body, rooms, route_in, start_shift, supervisor,
  supervisor_token, territory_in, time_left, with_key,
}

with scenarios

// The server gets over a mistake in planning, but no scene should cause one.
pub fn with_server(scenario: fn()) {
  scenarios.run(main, settings: ["SUPERVISORS=sam:{supervisor_token}"], () => {
    since = scenarios.checkpoint()
    scenario()
    expect not since.was_logged("planning failed")
  })
}

test "a new cleaner's closure isn't taken for a retry by an earlier one of the same name" {
  with_server(() => {
    _ = add_floor("ground", ["D."])
    wet = `{"area":{"x":1,"y":0},"note":"wet"}`
    earlier = with_key(add_cleaner("cleo"), "1").post(closures, wet)
    _ = supervisor().delete("{closures}/{earlier.text_at("id")}")
    _ = supervisor().delete("/cleaners/cleo")

    cleo = with_key(add_cleaner("cleo"), "1")
    for _ in 0..2 { expect cleo.post(closures, wet).status() == 201 }
    expect supervisor().get(closures).int_at("closures.size") == 1
  })
}

test "a retry isn't answered with cells that have since gone to another robot" {
  with_server(() => {
    start_night(["D......D"])
    (rosie, wall_e) = (add_robot("Rosie"), add_robot("Wall-E"))
    expect territory_in(check_in(with_key(rosie, "first"), 1)).size == 6
    _ = check_in(wall_e, 1, at(7, 0))
    expect territory_in(check_in(rosie, 2)) == along_top([1, 2, 3])
    expect territory_in(check_in(wall_e, 2, at(7, 0))) == along_top([4, 5, 6])

    retry = check_in(with_key(rosie, "first"), 1)
    expect is_conflict(retry, "already_done")
    expect picture() == "DaaabbbD"
  })
}

table Meanwhile     | keeps_order: Bool {
  restart           | true
  newcomer          | true
  closure_elsewhere | true
  closure_on_route  | false
  obstacle_on_route | false
  next_check_in     | false
  expiry            | false
  next_shift        | false
}

test "a retry gets its first answer for just as long as that order stands" {
  meanwhile = each(Meanwhile.all)
  with_server(() => {
    start_night(["D..#."])
    (rosie, wall_e) = (add_robot("Rosie"), add_robot("Wall-E"))
    first = check_in(with_key(rosie, "first"), 1)

    match meanwhile {
      :restart => restart()
      :newcomer => _ = check_in(wall_e, 1)
      :closure_elsewhere => _ = supervisor().post(closures, `{"area":{"x":4,"y":0},"note":"wet"}`)
      :closure_on_route => _ = supervisor().post(closures, `{"area":{"x":2,"y":0},"note":"wet"}`)
      :obstacle_on_route => _ = check_in(wall_e, 1, obstacles: [at(2, 0)])
      :next_check_in => _ = check_in(rosie, 2)
      :expiry => wait(5m)
      :next_shift => _ = (end_shift(1), start_shift())
    }

    retry = check_in(with_key(rosie, "first"), 1)
    if meanwhile.keeps_order {
      expect retry.status() == 200 and retry.body == first.body
    } else {
      expect is_conflict(retry, "already_done")
    }
  })
}

test "a retry gets its first answer on a large floor too" {
  with_server(() => {
    start_night(["D" + ".".repeat(149)] + List.filled(149, ".".repeat(150)))
    rosie = with_key(add_robot("Rosie"), "first")

    first = check_in(rosie, 1, battery_mwh: 990_000, water_ml: 99_000)
    retry = check_in(rosie, 1, battery_mwh: 990_000, water_ml: 99_000)
    expect given(first).size == 150 * 150 - 1
    expect retry.status() == 200 and retry.body == first.body
  })
}

test "a retry is spoiled by a room's new surface, but not by its priority, and no hold is undone" {
  priority: Text? = each(none, "high")
  with_server(() => {
    start_night(["D...."])
    (s, v) = (add_robot("S", surfaces: ["hard"]), add_robot("V", surfaces: ["carpet"]))
    first = check_in(with_key(s, "first"), 1)
    expect given(first) == along_top([1, 2, 3, 4])

    _ = put_room("office", [rectangle(3, 0, 2)], priority: "high", surface: "hard")
    expect check_in(with_key(s, "first"), 1).body == first.body
    _ = put_room("office", [rectangle(3, 0, 2)], priority, surface: "carpet")
    retry = check_in(with_key(s, "first"), 1)
    expect is_conflict(retry, "already_done")

    expect is_waiting_for(check_in(v, 1), "nothing_to_do")
    expect given(check_in(s, 2)) == along_top([1, 2])
    expect given(check_in(v, 2)) == along_top([3, 4])
  })
}

test "a retry is answered for its robot's minutes" {
  with_server(() => {
    start_night(["D...."])
    a = with_key(add_robot("A", order_minutes: 20), "first")
    first = check_in(a, 1)

    wait(10m)
    retry = check_in(a, 1)
    expect retry.status() == 200 and retry.body == first.body
    wait(10m)
    late = check_in(a, 1)
    expect is_conflict(late, "already_done")
  })
}

// A test counts running out of CPU time in a change as two panics.
table Bug      | panics: Int {
  unsafe_order | 0
  panic        | 1
  endless_loop | 2
}

fn plan_with(bug: Bug) -> Order {
  match bug {
    :unsafe_order => Order { action: :clean }
    :panic => panic("the planner has a bug")
    :endless_loop => loop {}
  }
}

fn check_in_with_bug(
  caller: http.SignedIn<Text>,
  request: http.Request,
  name: Str,
  new: NewCheckIn,
) -> http.Response {
  bug = Bug.from_name(name) else panic("the test names a bug")
  check_in_routes.check_in_with(caller, request, new, (_, _) => plan_with(bug))
}

// Answers as the server did before its answers had `ignored`.
fn check_in_without_counts(
  caller: http.SignedIn<Text>,
  request: http.Request,
  new: NewCheckIn,
) -> http.Response {
  database.write(request, caller, (state, tx) => {
    var floor = state.floor("ground")
    NewCheckIn { sequence, position, battery_mwh, water_ml, status, .. } = new
    reading = Reading { sequence, at: tx.now, position, battery_mwh, water_ml, status }
    answer = dispatch.check_in(edit floor, 1, CheckIn { reading }, dispatch.propose) catch _ {
      panic("the test's check-in is valid")
    }

    state.floors.put("ground", floor)
    http.json(200, json.encode(answer).replace(`,"ignored":{"cleaned":0,"obstacles":0}`, ""))
  })
}

// A server with bugs has the real routes, and one more, whose check-ins go to a planner that has
// the named bug.
type OtherServer = with_bugs | without_counts

fn serve(server: OtherServer) {
  supervisors = config.tokens_from_env("SUPERVISORS")
  with saved_state.Store = saved_state_disk.open(database) {
    http.serve(
      "127.0.0.1",
      scenarios.port,
      http.Config { cpu: 5s, staff_role: access.supervisor_role },
      request => access.sign_in(supervisors, request),
      http.coded_errors,
      router => match server {
        :with_bugs => {
          add_routes(edit router)
          router.write("POST /bugs/:name", check_in_with_bug)
        }
        :without_counts => {
          floor_routes.add_routes(edit router)
          robot_routes.add_routes(edit router)
          shift_routes.add_routes(edit router)
          router.write("POST /check-ins", check_in_without_counts)
        }
      },
      store: database.upkeep(),
    )
  }
}

fn main_with_bugs() -> u8 {
  serve(:with_bugs) catch _ { return 1 }
  0
}

test "a bug in the planner is logged, and the robot's news is still saved" {
  bug = each(Bug.all)
  sim.allow_panics(bug.panics)
  scenarios.run(main_with_bugs, settings: ["SUPERVISORS=sam:{supervisor_token}"], () => {
    start_night(["D..."])
    rosie = add_robot("Rosie")

    since = scenarios.checkpoint()
    (cleaned, obstacles, path) = (along_top([0, 1]), along_top([3]), "/bugs/{bug.name}")
    answer = check_in(
      with_key(rosie, "first"),
      1,
      at(1, 0),
      cleaned: cleaned,
      obstacles: obstacles,
      path: path,
    )
    expect is_waiting_for(answer, "planning_failed")
    expect answer.json_at("ignored") == `{"cleaned":1,"obstacles":0}`
    expect since.log_lines().count(line => line.contains("planning failed")) == 1

    restart()

    // Where the first write was undone, so was its key, and the retry is known by its sequence.
    retry = check_in(
      with_key(rosie, "first"),
      1,
      at(1, 0),
      cleaned: cleaned,
      obstacles: obstacles,
      path: path,
    )
    expect if bug == :unsafe_order {
      retry.body == answer.body
    } else {
      is_conflict(retry, "out_of_order")
    }

    expect given(check_in(rosie, 2, at(1, 0))) == [at(2, 0)]
  })
}

// This is the real server once it's started with an argument.
fn main_with_upgrade() -> u8 {
  if not Env.args().is_empty() { return main() }
  serve(:without_counts) catch _ { return 1 }
  0
}

test "an answer that was kept before answers had counts can still be retried" {
  scenarios.run(main_with_upgrade, settings: ["SUPERVISORS=sam:{supervisor_token}"], () => {
    start_night(["D.."])
    rosie = with_key(add_robot("Rosie"), "first")
    first = check_in(rosie, 1)
    expect first.text_at("order.action") == "clean" and not first.contains("ignored")

    kill()
    start(["--upgraded"])
    retry = check_in(rosie, 1)
    expect retry.status() == 200 and retry.body == first.body
    expect check_in(with_key(rosie, "second"), 2).contains("ignored")
    expect is_conflict(check_in(rosie, 1), "already_done")
  })
}

test "whatever fails, a check-in that's retried is saved and answered" {
  with_server(() => {
    start_night(["D..."])
    rosie = with_key(add_robot("Rosie"), "first")

    (cleaned, obstacles) = (along_top([1]), along_top([3]))
    first = simulate(() => check_in(rosie, 1, at(1, 0), cleaned: cleaned, obstacles: obstacles))
    retry = check_in(rosie, 1, at(1, 0), cleaned: cleaned, obstacles: obstacles)
    expect given(retry) == [at(2, 0)]
    if first.end is :status(200) { expect retry.body == first.body }

    scenarios.power_loss()
    start([])
    expect picture() == "D-a!"
  })
}
