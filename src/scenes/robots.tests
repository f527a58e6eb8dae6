// Adding, listing and removing robots.
import tasks
import server/scenarios { wait }
import ../main { with_server }
import ../samples { along_top, at }
import ./steps {
  add_floor, add_robot, check_in, condition_of_first_robot, end_shift, is_conflict, is_waiting_for,
  latest_report, register, remove_robot, restart, robot_list, start_night, start_shift, supervisor,
  territory_in, territory_view, time_left,
}

with scenarios

test "a floor has at most 32 robots" {
  with_server(() => {
    _ = add_floor("ground", ["D.."])
    for i in 0..32 { expect register("robot {i}").status() == 201 }
    expect is_conflict(register("one more"), "too_many_robots")
  })
}

test "a robot has one surface or both" {
  with_server(() => {
    _ = add_floor("ground", ["D."])
    bad: List<List<Text>> = [[], ["wood"], ["hard", "hard"], ["hard", "carpet", "hard"]]
    for surfaces in bad { expect register("A", surfaces).status() == 400 }

    _ = (
      add_robot("A"),
      add_robot("V", surfaces: ["carpet"]),
      register("B", surfaces: ["carpet", "hard"]),
    )
    listed = supervisor().get(robot_list)
    expect List.filled_by(3, i => listed.json_at("robots.{i}.surfaces"))
      == [`["hard","carpet"]`, `["carpet"]`, `["carpet","hard"]`]
  })
}

test "a robot's condition follows its check-ins, and their absence" {
  with_server(() => {
    _ = add_floor("ground", ["D.."])
    rosie = add_robot("Rosie")
    expect condition_of_first_robot() == "never_seen"
    _ = check_in(rosie, 1)
    expect condition_of_first_robot() == "ready"
    _ = check_in(rosie, 2, status: "paused")
    expect condition_of_first_robot() == "paused"
    wait(5m)
    expect condition_of_first_robot() == "silent"
    _ = check_in(rosie, 3, at(1, 0), status: "stuck")
    wait(5m)
    expect condition_of_first_robot() == "stuck"
  })
}

test "a removed robot's cells are held until its order expires, across a restart or a new shift" {
  has_new_shift = each(false, true)
  with_server(() => {
    start_night(["D....D"])
    (a, b) = (add_robot("A"), add_robot("B"))
    last_answer = check_in(a, 1)
    expect territory_in(last_answer) == along_top([1, 2, 3, 4])
    expect remove_robot(1).status() == 204
    expect check_in(a, 2).status() == 401

    idle = check_in(b, 1, at(5, 0))
    expect is_waiting_for(idle, "nothing_to_do")
    view = territory_view()
    expect view.json_at("picture") == `["D....D"]` and view.int_at("unassigned") == 4

    if has_new_shift {
      expect end_shift(1).status() == 200 and start_shift().status() == 201
    }

    restart()
    wait(time_left(last_answer) - 1s)
    expect is_waiting_for(check_in(b, 2, at(5, 0)), "nothing_to_do")
    wait(time_left(last_answer))
    expect territory_in(check_in(b, 3, at(5, 0))) == along_top([1, 2, 3, 4])
  })
}

test "a removed robot whose last order had no territory holds nothing, and blocks nothing" {
  with_server(() => {
    start_night(["D....D"])
    (a, b) = (add_robot("A"), add_robot("B"))
    _ = check_in(a, 1)
    _ = check_in(a, 2, at(2, 0), status: "stuck")
    _ = remove_robot(1)
    expect territory_in(check_in(b, 1, at(5, 0))) == along_top([1, 2, 3, 4])

    _ = end_shift(1)
    _ = check_in(b, 2, at(5, 0))
    _ = remove_robot(2)
    expect supervisor().delete("/floors/ground").status() == 204
  })
}

test "a removed robot gives up its name and its place at once, though it still holds cells" {
  with_server(() => {
    start_night(["D.."])
    _ = check_in(add_robot("Rosie"), 1)
    for i in 1..32 { _ = register("robot {i}") }

    _ = remove_robot(1)
    expect not supervisor().get(robot_list).contains("Rosie")
    expect latest_report().text_at("cells.0.reason") == "robot_removed"
    expect is_waiting_for(check_in(add_robot("Rosie"), 1), "nothing_to_do")
    expect latest_report().text_at("cells.0.reason") == "out_of_time"
  })
}

test "a robot that's removed as it and another check in shares no cell with the other" {
  with_server(() => {
    start_night(["D....D"])
    (rosie, wall_e) = (add_robot("Rosie"), add_robot("Wall-E"))
    first = check_in(rosie, 1)

    replies = simulate(only: [], () => tasks.map_index(3, i => match i {
      0 => check_in(rosie, 2)
      1 => remove_robot(1)
      else => check_in(wall_e, 1, at(5, 0))
    }))

    held = territory_in(if replies[0].status() == 401 { first } else { replies[0] })
    expect replies[1].status() == 204 and not territory_in(replies[2]).any(cell => held.has(cell))
    expect territory_in(check_in(wall_e, 2, at(5, 0)))
      == along_top([1, 2, 3, 4]).filter(cell => not held.has(cell))
  })
}
