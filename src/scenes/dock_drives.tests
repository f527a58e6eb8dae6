// Driving from dock to dock, toward work that's out of range.
import server/scenarios { Reply, TestClient }
import ../main { with_server }
import ../samples { along_top, at }
import ./steps {
  add_robot, check_in, closures, end_shift, given, is_waiting_for, latest_report, missed_for,
  restart, route_in, start_night, supervisor, territory_view,
}

with scenarios

fn is_sent_along(answer: Reply, columns: [Int], reason: Str = "low_battery") -> Bool {
  answer.text_at("order.action") == "go_to_dock"
    and answer.text_at("order.reason") == reason
    and route_in(answer) == along_top(columns)
}

test "a robot is sent from dock to dock to reach far work, if it has the supplies for that" {
  with_server(() => {
    start_night(["D...D...D."])
    a = add_robot("A")
    short = check_in(a, 1, battery_mwh: 519, cleaned: along_top([1, 2, 3, 5, 6, 7]))
    expect is_waiting_for(short, "low_battery")
    dry = check_in(a, 2, battery_mwh: 520, water_ml: 0)
    expect is_waiting_for(dry, "no_water")

    expect is_sent_along(check_in(a, 3, battery_mwh: 520), [0, 1, 2, 3, 4])
    expect missed_for() == ["1 low_battery"]
    expect is_sent_along(check_in(a, 4, at(4, 0), battery_mwh: 520), [4, 5, 6, 7, 8])
    expect given(check_in(a, 5, at(8, 0), battery_mwh: 520)) == [at(9, 0)]
  })
}

// Starts a night in which only (9, 0) is left, and returns a robot that's been sent to (4, 0).
fn set_off() -> TestClient {
  start_night(["D...D...D."])
  a = add_robot("A")
  answer = check_in(a, 1, battery_mwh: 520, cleaned: along_top([1, 2, 3, 5, 6, 7]))
  expect is_sent_along(answer, [0, 1, 2, 3, 4])
  a
}

test "a robot that checks in between two docks drives on, as long as it keeps its reserve" {
  with_server(() => {
    a = set_off()
    restart()
    expect is_sent_along(check_in(a, 2, at(1, 0), battery_mwh: 515), [1, 2, 3, 4])
    expect is_sent_along(check_in(a, 3, at(1, 0), battery_mwh: 515), [1, 2, 3, 4])
    expect is_sent_along(check_in(a, 4, at(1, 0), battery_mwh: 514), [1, 0])

    // It's no longer on that drive, so it goes to the nearest dock like any other robot.
    expect is_sent_along(check_in(a, 5, at(1, 0), battery_mwh: 515), [1, 0])
    expect is_sent_along(check_in(a, 6, at(3, 0), battery_mwh: 515), [3, 4])
  })
}

test "the view shows what's left of a drive, and no cells for its robot" {
  with_server(() => {
    a = set_off()
    view = territory_view()
    expect view.json_at("picture") == `["D---D---D."]` and view.int_at("unassigned") == 1
    expect view.json_at("territories")
      == `[{"robot":1,"symbol":"a","action":"go_to_dock","reason":"low_battery",`
        + `"cells_to_clean":0,"estimated_mwh":20,"cells":[]}]`

    expect is_sent_along(check_in(a, 2, at(1, 0), battery_mwh: 515), [1, 2, 3, 4])
    expect territory_view().int_at("territories.0.estimated_mwh") == 15
  })
}

test "a pause ends a drive" {
  with_server(() => {
    a = set_off()
    expect is_waiting_for(check_in(a, 2, at(1, 0), battery_mwh: 515, status: "paused"), "not_ready")
    expect is_sent_along(check_in(a, 3, at(1, 0), battery_mwh: 515), [1, 0])
  })
}

test "a robot turns back if the dock that it's bound for is closed" {
  with_server(() => {
    a = set_off()
    _ = supervisor().post(closures, `{"area":{"x":4,"y":0},"note":"wet"}`)
    expect is_sent_along(check_in(a, 2, at(3, 0), battery_mwh: 515), [3, 2, 1, 0], "nothing_to_do")
  })
}

test "the end of the shift ends a drive" {
  with_server(() => {
    a = set_off()
    _ = end_shift(1)
    expect is_sent_along(check_in(a, 2, at(1, 0), battery_mwh: 515), [1, 0], "no_shift")
  })
}

test "a robot isn't sent on while another holds the work that's in its range" {
  with_server(() => {
    start_night(["D...D...D."])
    (a, b) = (add_robot("A"), add_robot("B"))
    expect given(check_in(b, 1, water_ml: 2, cleaned: along_top([2, 3, 5, 6, 7]))) == [at(1, 0)]
    expect is_waiting_for(check_in(a, 1, battery_mwh: 520), "nothing_to_do")

    _ = check_in(b, 2, status: "paused", cleaned: [at(1, 0)])
    expect is_sent_along(check_in(a, 2, battery_mwh: 520), [0, 1, 2, 3, 4])
  })
}

test "a robot that's always recharged cleans the whole of a long corridor of docks" {
  stretches = each(8, 16)
  with_server(() => {
    start_night(["D.........".repeat(stretches) + "D"])
    a = add_robot("A")
    var answer = check_in(a, 1, at(5 * stretches, 0), battery_mwh: 700), sequence = 1
    while route_in(answer).last() is some(end) {
      sequence += 1
      expect sequence < 100
      answer = check_in(a, sequence, end, battery_mwh: 700, cleaned: given(answer), obstacles: [])
    }

    expect is_waiting_for(answer, "nothing_to_do")
      and latest_report().int_at("totals.cleaned") == 9 * stretches
  })
}
