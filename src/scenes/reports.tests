// A shift's report.
import tasks
import server/scenarios { wait }
import ../main { with_server }
import ../samples { along_top, at, rectangle }
import ./steps {
  add_floor, add_robot, cells_left, check_in, closures, end_shift, given, is_waiting_for,
  latest_report, missed_for, put_room, reasons_at, restart, rooms, start_night, start_shift,
  supervisor,
}

with scenarios

test "the morning report accounts for every floor cell, and stays as it was" {
  with_server(() => {
    _ = add_floor("ground", ["D....#."])
    rosie = add_robot("Rosie")
    expect latest_report().status() == 404

    _ = start_shift()
    _ = supervisor().post(closures, `{"area":{"x":3,"y":0},"note":"door shut"}`)
    _ = check_in(rosie, 1, at(1, 0), cleaned: [at(1, 0)])
    expect latest_report().json_at("is_final") == "false"
    expect end_shift(2).status() == 404

    report = end_shift(1)
    expect report.text_at("picture.0") == "D-.!!#!" and report.json_at("is_final") == "true"
    expect report.json_at("totals") == `{"floor_cells":5,"cleaned":1,"missed":1,"unreachable":3}`
    expect report.json_at("robots") == `[{"id":1,"name":"Rosie","cleaned":1}]`
    expect report.json_at("cells.0") == `{"cell":{"x":1,"y":0},"outcome":"cleaned","robot":1}`
    expect report.json_at("cells.3")
      == `{"cell":{"x":4,"y":0},"outcome":"unreachable","reason":"behind_closure"}`
    expect List.filled_by(4, i => report.text_at("reasons.{i}.reason"))
      == ["walled_off", "closed", "behind_closure", "out_of_time"]
    expect report.text_at("closures.0.note") == "door shut"

    expect end_shift(1).status() == 409
    expect check_in(rosie, 2, at(2, 0), cleaned: [at(2, 0)]).text_at("order.reason") == "no_shift"
    expect latest_report().body == report.body
    expect start_shift().int_at("shift") == 2 and cells_left() == 5
    restart()
    expect supervisor().get("/floors/ground/shifts/1/report").body == report.body
  })
}

type FloorEvent = add | remove | start_shift | end_shift

test "the latest report is the last shift's, whatever becomes of the floor" (
  events: [FloorEvent; 12],
) {
  with_server(() => {
    var shifts = 0
    for event in events {
      match event {
        :add => _ = add_floor("ground", ["D."])
        :remove => _ = supervisor().delete("/floors/ground")
        :start_shift => if start_shift().status() == 201 { shifts += 1 }
        :end_shift => _ = end_shift(shifts)
      }

      latest = latest_report()
      expect latest.status() == if shifts == 0 { 404 } else { 200 }
      expect shifts == 0 or latest.int_at("shift") == shifts
      for number in 1..=shifts {
        expect supervisor().get("/floors/ground/shifts/{number}/report").int_at("shift") == number
      }
    }
  })
}

test "carpet is left for a robot that can clean it, and a finished report keeps its rooms" {
  with_server(() => {
    start_night(["D......"])
    _ = put_room("office", [rectangle(3, 0, 2)], surface: "carpet")
    (s, v, hard) = (
      add_robot("S", surfaces: ["hard"]),
      add_robot("V", surfaces: ["carpet"]),
      along_top([1, 2, 5, 6]),
    )
    expect given(check_in(s, 1)) == hard
    expect is_waiting_for(check_in(s, 2, cleaned: hard), "nothing_to_do")
    report = latest_report()
    expect report.int_at("rooms.0.totals.missed") == 2
      and reasons_at(report, "rooms.0") == ["2 wrong_surface"]
    expect report.int_at("outside_rooms.totals.cleaned") == 4

    expect given(check_in(v, 1)) == along_top([3, 4])
    expect reasons_at(latest_report(), "rooms.0") == ["2 out_of_time"]

    finished = end_shift(1)
    expect finished.text_at("rooms.0.name") == "office"
    expect supervisor().delete("{rooms}/office").status() == 204
    expect supervisor().delete("{rooms}/office").status() == 404
    restart()
    expect latest_report().body == finished.body
  })
}

test "a report calls a robot silent after its own minutes" {
  with_server(() => {
    start_night(["D...."])
    answer = check_in(add_robot("A", order_minutes: 1), 1)
    expect given(answer) == along_top([1, 2, 3, 4])

    wait(59s)
    expect missed_for() == ["4 out_of_time"]
    wait(1s)
    expect missed_for() == ["4 robot_silent"]
  })
}

test "a shift starts with the robots that were heard from within their own minutes" {
  minutes = each(5, 20)
  with_server(() => {
    _ = add_floor("ground", ["D...."])
    idle = check_in(add_robot("A", order_minutes: minutes), 1)
    expect is_waiting_for(idle, "no_shift")

    wait(10m)
    _ = start_shift()
    expect missed_for() == [if minutes == 20 { "4 out_of_time" } else { "4 no_robot" }]
  })
}

test "a check-in that races the end of a shift is in the report just if it came first" {
  with_server(() => {
    start_night(["D.."])
    rosie = add_robot("Rosie")

    replies = simulate(only: [], () => tasks.map_index(2, i => {
      if i == 0 { check_in(rosie, 1, at(1, 0), cleaned: [at(1, 0)]) } else { end_shift(1) }
    }))

    came_first = replies[0].text_at("order.action") == "clean"
    expect replies[1].int_at("totals.cleaned") == if came_first { 1 } else { 0 }
  })
}

// This runs many times, each with a different crash, power loss or disk fault.
test "whatever fails, what was acknowledged is in the report" {
  with_server(() => {
    start_night(["D..."])
    rosie = add_robot("Rosie")

    (checked_in, closed, ended) = simulate(
      () => (
        check_in(rosie, 1, at(1, 0), cleaned: [at(1, 0)]),
        supervisor().post(closures, `{"area":{"x":3,"y":0},"note":"wet"}`),
        end_shift(1),
      )
    )

    report = supervisor().get("/floors/ground/shifts/1/report")
    expect report.int_at("cells.size") == 3
    if checked_in.end is :status(200) { expect report.text_at("cells.0.outcome") == "cleaned" }
    if closed.end is :status(201) { expect report.text_at("cells.2.reason") == "closed" }
    if ended.end is :status(200) { expect report.body == ended.body }
  })
}
