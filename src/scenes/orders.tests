// Which work a robot is given.
import tasks
import server/scenarios
import ../main { with_server }
import ../samples { along_top, at, rectangle }
import ./steps {
  add_floor, add_robot, cells_left, check_in, closures, given, is_waiting_for, latest_report,
  put_room, reasons_at, start_night, start_shift, supervisor, territory_in, territory_view,
}

with scenarios

test "a check-in is answered with an order, which a closure changes" {
  with_server(() => {
    _ = add_floor("ground", ["D..."])
    rosie = add_robot("Rosie")
    expect is_waiting_for(check_in(rosie, 1), "no_shift")

    _ = start_shift()
    answer = check_in(rosie, 2)
    expect answer.int_at("shift") == 1 and answer.is_time_near("valid_until", 5m)
    expect answer.text_at("order.action") == "clean" and given(answer).size == 3

    _ = supervisor().post(closures, `{"area":{"x":2,"y":0},"note":"door shut"}`)
    expect territory_in(check_in(rosie, 3)) == [at(1, 0)]
  })
}

test "an order fits the charge and the water that were sent, on the robot's own floor" {
  // Three cells take 30 mWh of driving, 30 of cleaning, the reserve of 500 and 6 ml.
  (battery_mwh, water_ml, cells) = each((560, 6, 3), (559, 800, 2), (9000, 5, 2))
  with_server(() => {
    _ = add_floor("attic", ["D."])
    _ = add_robot("Rosie", floor: "attic")
    start_night(["D....."])

    answer = check_in(add_robot("Rosie"), 1, battery_mwh: battery_mwh, water_ml: water_ml)
    expect given(answer).size == cells

    view = territory_view()
    expect view.int_at("territories.0.robot") == 2 and view.int_at("unassigned") == 5 - cells
    expect view.int_at("territories.0.cells.size") == cells
    expect view.int_at("territories.0.cells_to_clean") == cells
    expect view.int_at("territories.0.estimated_mwh") == 20 * cells
  })
}

test "a robot is given the most urgent room first, and then the rest" {
  with_server(() => {
    start_night(["D..#..", "......"])
    _ = put_room("lobby", [rectangle(3, 0, 3, 1), rectangle(4, 0, 2, 2)], priority: "high")
    _ = put_room("hall", [rectangle(2, 0, 2, 2)])
    (a, lobby) = (add_robot("A"), [at(4, 0), at(5, 0), at(4, 1), at(5, 1)])
    expect given(check_in(a, 1)) == lobby
    expect territory_view().json_at("picture") == `["D..#aa","....aa"]`

    expect given(check_in(a, 2, at(4, 1), cleaned: lobby))
      == [at(1, 0), at(2, 0), at(0, 1), at(1, 1), at(2, 1), at(3, 1)]

    report = latest_report()
    expect report.int_at("rooms.size") == 2
    expect report.text_at("rooms.0.name") == "hall"
      and reasons_at(report, "rooms.0") == ["3 out_of_time"]
    expect report.int_at("rooms.0.totals.missed") == 3
    expect report.json_at("rooms.1")
      == `{"name":"lobby","priority":"high","surface":"hard",`
        + `"totals":{"floor_cells":4,"cleaned":4,"missed":0,"unreachable":0},"reasons":[]}`
    expect report.int_at("outside_rooms.totals.missed") == 3
    expect reasons_at(report, "outside_rooms") == ["3 out_of_time"]
  })
}

test "an urgent cell only comes first for a robot that has the charge for it" {
  with_server(() => {
    start_night(["D......"])
    _ = put_room("lobby", [rectangle(6, 0)], priority: "high")
    a = add_robot("A")
    lesser = given(check_in(a, 1, battery_mwh: 569))
    expect not lesser.is_empty() and not lesser.has(at(6, 0))
    expect given(check_in(a, 2, battery_mwh: 570)) == [at(6, 0)]
  })
}

test "a robot takes the next priority while another holds the urgent work" {
  with_server(() => {
    start_night(["D......D"])
    _ = put_room("lobby", [rectangle(1, 0)], priority: "high")
    _ = put_room("store", [rectangle(5, 0, 2)], priority: "low")
    (a, b) = (add_robot("A"), add_robot("B"))
    expect given(check_in(a, 1)) == [at(1, 0)]
    expect given(check_in(b, 1, at(7, 0))) == along_top([2, 3, 4])
  })
}

test "robots whose charges overtake each other don't each leave the last cell to the other" {
  with_server(() => {
    _ = add_floor("ground", ["D."])
    (a, b) = (add_robot("A"), add_robot("B"))
    _ = (check_in(a, 1, battery_mwh: 2000), check_in(b, 1, battery_mwh: 2020), start_shift())
    expect given(check_in(a, 2, battery_mwh: 2040)) == [at(1, 0)]
    expect is_waiting_for(check_in(b, 2, battery_mwh: 2060), "nothing_to_do")
  })
}

test "no cell is left for a robot that has died holding nothing" {
  with_server(() => {
    _ = add_floor("ground", ["D...."])
    (a, b) = (add_robot("A"), add_robot("B"))
    _ = (check_in(a, 1, battery_mwh: 8000), start_shift())

    var work = given(check_in(b, 1)), sequence = 1
    expect work.size < 4  // It's still shared out.
    while not work.is_empty() {
      sequence += 1
      work = given(check_in(b, sequence, cleaned: work))
    }

    expect cells_left() == 0
  })
}

// `simulate` runs this many times. With `only: []`, just the order of the server's tasks changes.
test "robots that check in at the same time are never given the same cell" {
  with_server(() => {
    start_night(["D........."])
    robots = List.filled_by(3, i => add_robot("robot {i}"))

    answers = simulate(only: [], () => tasks.map_index(3, i => {
      _ = check_in(robots[i], 1)
      check_in(robots[i], 2)
    }))

    shares = answers.map(answer => Set.of(territory_in(answer)))
    expect shares.any(cells => not cells.is_empty())
    for i in 0..3 {
      for j in 0..i { expect not shares[i].has_any(shares[j]) }
    }
  })
}
