// Which check-ins are accepted, and what's saved of their news.
import tasks
import server/scenarios
import ../grid { Cell }
import ../main { with_server }
import ../samples { along_top, at, rectangle }
import ./steps {
  add_cleaner, add_floor, add_robot, cells_left, check_in, closures, condition_of_first_robot,
  end_shift, given, is_conflict, is_waiting_for, latest_report, listed_obstacles, picture, put_room,
  restart, robot_list, start_night, start_shift, supervisor, with_key,
}

with scenarios

test "a check-in that's late, off the floor, malformed or not from a robot is refused" {
  with_server(() => {
    _ = add_floor("ground", ["D.#"])
    rosie = add_robot("Rosie")
    _ = check_in(rosie, 7, at(1, 0))
    expect is_conflict(check_in(rosie, 7), "out_of_order")
    for x in [-1, 2, 3, Int.max_value()] {
      expect check_in(rosie, 8, at(x, 0)).text_at("field") == "position"
    }

    // `check_in` can't send a cell that's malformed.
    lacks_y = """
      \{"sequence": 8, "position": \{"x": 0, "y": 0}, "battery_mwh": 9000, "water_ml": 800,
        "obstacles": [\{"x": 2}]}
      """
    expect rosie.post("/check-ins", lacks_y).status() == 400
    expect check_in(supervisor(), 8).status() == 403
    expect check_in(add_cleaner("cleo"), 8).status() == 403
    expect supervisor().get(robot_list).int_at("robots.0.last_check_in.position.x") == 1
  })
}

test "a position in a wall refuses the whole check-in" {
  with_server(() => {
    start_night(["D..#", "...."])
    a = add_robot("A")
    expect check_in(a, 1, at(3, 0), cleaned: [at(1, 0)]).status() == 400

    answer = check_in(a, 1)
    expect given(answer).size == 6
    expect answer.json_at("ignored") == `{"cleaned":0,"obstacles":0}`
  })
}

test "a check-in's stray cells are ignored, and the rest of it is saved" {
  with_server(() => {
    start_night(["D..#", "...."])
    a = with_key(add_robot("A"), "first")

    cleaned: List<Cell> = [at(0, 0), at(1, 0), at(9, 9), at(0, 0)]
    obstacles: List<Cell> = [at(3, 0), at(3, 1), at(-1, 0)]
    answer = check_in(a, 1, at(2, 0), status: "stuck", cleaned: cleaned, obstacles: obstacles)
    expect answer.status() == 200
    expect is_waiting_for(answer, "not_ready")
    expect answer.json_at("ignored") == `{"cleaned":3,"obstacles":2}`
    expect condition_of_first_robot() == "stuck"
    expect listed_obstacles() == [at(3, 1)]

    report = latest_report()
    expect report.int_at("cells.size") == 6 and report.int_at("totals.cleaned") == 1
    expect report.json_at("cells.0") == `{"cell":{"x":1,"y":0},"outcome":"cleaned","robot":1}`
    expect check_in(a, 1, at(2, 0), status: "stuck", cleaned: cleaned, obstacles: obstacles).body
      == answer.body
  })
}

test "just the strays are counted, whichever shift is running or named" {
  has_shift = each(false, true)
  named: Int? = each(none, 1, 7)
  with_server(() => {
    _ = add_floor("ground", ["D.#D"])
    if has_shift { _ = start_shift() }

    cells = [at(1, 0), at(1, 0), at(2, 0), at(2, 0), at(3, 0), at(Int.min_value(), Int.max_value())]
    answer = check_in(add_robot("Rosie"), 1, cleaned: cells, obstacles: cells, shift: named)
    expect answer.json_at("ignored") == `{"cleaned":4,"obstacles":3}`
    expect listed_obstacles() == along_top([1, 3])
  })
}

test "a shift counts the floor cells that were cleaned for it" {
  with_server(() => {
    _ = add_floor("ground", ["D..."])
    rosie = add_robot("Rosie")
    expect start_shift().int_at("shift") == 1
    expect start_shift().status() == 409

    expect check_in(rosie, 1, at(1, 0), cleaned: [at(0, 0)]).status() == 200
    _ = check_in(rosie, 2, at(1, 0), cleaned: [at(1, 0)], shift: 0)
    expect cells_left() == 3
    _ = check_in(rosie, 3, at(1, 0), cleaned: [at(1, 0)], shift: 1)
    _ = check_in(rosie, 4, at(2, 0), cleaned: [at(2, 0)])
    expect cells_left() == 1
  })
}

test "cleaning that names no shift doesn't count if its robot was last heard before this one" {
  with_server(() => {
    start_night(["D...."])
    a = add_robot("A")
    expect given(check_in(a, 1)) == along_top([1, 2, 3, 4])
    _ = (end_shift(1), start_shift())
    restart()

    late = check_in(a, 2, cleaned: along_top([1, 2, 3, 4]))
    expect given(late) == along_top([1, 2, 3, 4])
    expect late.json_at("ignored") == `{"cleaned":0,"obstacles":0}`
    expect latest_report().int_at("totals.cleaned") == 0

    _ = check_in(a, 3, cleaned: along_top([1, 2, 3, 4]))
    expect latest_report().int_at("totals.cleaned") == 4
  })
}

test "a first check-in's cleaning counts, as do obstacles and cleaning that names the shift" {
  with_server(() => {
    _ = add_floor("ground", ["D...."])
    (a, b) = (add_robot("A"), add_robot("B"))
    _ = (check_in(a, 1), check_in(b, 1), start_shift())
    c = add_robot("C")

    _ = check_in(a, 2, cleaned: [at(1, 0)], obstacles: [at(4, 0)])
    _ = check_in(b, 2, cleaned: [at(2, 0)], shift: 1)
    _ = check_in(c, 1, cleaned: [at(3, 0)])
    report = latest_report()
    expect List.filled_by(4, i => report.text_at("cells.{i}.outcome"))
      == ["missed", "cleaned", "cleaned", "unreachable"]
    expect report.text_at("cells.3.reason") == "obstacle"
  })
}

test "a robot that cleans a surface that it lacks still gets the credit" {
  with_server(() => {
    start_night(["D."])
    _ = put_room("office", [rectangle(1, 0)], surface: "carpet")
    _ = check_in(add_robot("S", surfaces: ["hard"]), 1, cleaned: [at(1, 0)])
    expect latest_report().json_at("robots") == `[{"id":1,"name":"S","cleaned":1}]`
  })
}

test "a check-in, a closure, a reopening and a clearing at the same time all take effect" {
  with_server(() => {
    start_night(["D.......", "DDDDDDDD"])
    (rosie, cleo) = (add_robot("Rosie"), add_cleaner("cleo"))
    _ = check_in(rosie, 1, obstacles: [at(4, 0), at(5, 0)])
    wet = cleo.post(closures, `{"area":{"x":6,"y":0},"note":"wet"}`).text_at("id")
    _ = cleo.post(closures, `{"area":{"x":7,"y":0},"note":"wet"}`)

    _ = simulate(only: [], () => tasks.map_index(4, i => match i {
      0 => check_in(rosie, 2, status: "paused", cleaned: [at(1, 0)], obstacles: [at(2, 0)])
      1 => cleo.post(closures, `{"area":{"x":3,"y":0},"note":"wet"}`)
      2 => cleo.delete("/floors/ground/obstacles/4/0")
      else => cleo.delete("{closures}/{wet}")
    }))

    expect picture() == "D-!!.!.!"
  })
}
