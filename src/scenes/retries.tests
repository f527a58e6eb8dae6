// Writes that are sent again under the same `idempotency-key`.
import server/scenarios { kill, start, wait }
import ../main { with_old_server, with_server }
import ../samples { along_top, at, rectangle }
import ./steps {
  add_cleaner, add_floor, add_robot, check_in, closures, end_shift, given, is_conflict,
  is_waiting_for, picture, put_room, restart, start_night, start_shift, supervisor, territory_in,
  with_key,
}

with scenarios

table Meanwhile     | keeps_order: Bool {
  restart           | true
  newcomer          | true
  closure_elsewhere | true
  closure_on_route  | false
  obstacle_on_route | false
  next_check_in     | false
  expiry            | false
  next_shift        | false
}

test "a retry gets its first answer for just as long as that order stands" {
  meanwhile = each(Meanwhile.all)
  with_server(() => {
    start_night(["D..#."])
    (rosie, wall_e) = (add_robot("Rosie"), add_robot("Wall-E"))
    first = check_in(with_key(rosie, "first"), 1)

    match meanwhile {
      :restart => restart()
      :newcomer => _ = check_in(wall_e, 1)
      :closure_elsewhere => _ = supervisor().post(closures, `{"area":{"x":4,"y":0},"note":"wet"}`)
      :closure_on_route => _ = supervisor().post(closures, `{"area":{"x":2,"y":0},"note":"wet"}`)
      :obstacle_on_route => _ = check_in(wall_e, 1, obstacles: [at(2, 0)])
      :next_check_in => _ = check_in(rosie, 2)
      :expiry => wait(5m)
      :next_shift => _ = (end_shift(1), start_shift())
    }

    retry = check_in(with_key(rosie, "first"), 1)
    if meanwhile.keeps_order {
      expect retry.status() == 200 and retry.body == first.body
    } else {
      expect is_conflict(retry, "already_done")
    }
  })
}

test "a retry isn't answered with cells that have since gone to another robot" {
  with_server(() => {
    start_night(["D......D"])
    (rosie, wall_e) = (add_robot("Rosie"), add_robot("Wall-E"))
    expect territory_in(check_in(with_key(rosie, "first"), 1)).size == 6
    _ = check_in(wall_e, 1, at(7, 0))
    expect territory_in(check_in(rosie, 2)) == along_top([1, 2, 3])
    expect territory_in(check_in(wall_e, 2, at(7, 0))) == along_top([4, 5, 6])

    retry = check_in(with_key(rosie, "first"), 1)
    expect is_conflict(retry, "already_done")
    expect picture() == "DaaabbbD"
  })
}

test "a retry is spoiled by a room's new surface, but not by its priority, and no hold is undone" {
  priority: Text? = each(none, "high")
  with_server(() => {
    start_night(["D...."])
    (s, v) = (add_robot("S", surfaces: ["hard"]), add_robot("V", surfaces: ["carpet"]))
    first = check_in(with_key(s, "first"), 1)
    expect given(first) == along_top([1, 2, 3, 4])

    _ = put_room("office", [rectangle(3, 0, 2)], priority: "high", surface: "hard")
    expect check_in(with_key(s, "first"), 1).body == first.body
    _ = put_room("office", [rectangle(3, 0, 2)], priority, surface: "carpet")
    retry = check_in(with_key(s, "first"), 1)
    expect is_conflict(retry, "already_done")

    expect is_waiting_for(check_in(v, 1), "nothing_to_do")
    expect given(check_in(s, 2)) == along_top([1, 2])
    expect given(check_in(v, 2)) == along_top([3, 4])
  })
}

test "a retry of an idle answer gets that answer, even if work has opened since" {
  with_server(() => {
    start_night(["D...."])
    (a, b) = (add_robot("A"), add_robot("B"))
    expect given(check_in(a, 1)) == along_top([1, 2, 3, 4])
    first = check_in(with_key(b, "first"), 1)
    expect is_waiting_for(first, "nothing_to_do")

    _ = check_in(a, 2, status: "paused")
    expect check_in(with_key(b, "first"), 1).body == first.body
    expect given(check_in(b, 2)) == along_top([1, 2, 3, 4])
  })
}

test "a no_shift answer stands whenever no shift is running" {
  with_server(() => {
    _ = add_floor("ground", ["D...."])
    a = with_key(add_robot("A"), "first")
    first = check_in(a, 1)
    expect is_waiting_for(first, "no_shift")

    _ = start_shift()
    expect is_conflict(check_in(a, 1), "already_done")
    _ = end_shift(1)
    expect check_in(a, 1).body == first.body
  })
}

test "a retry is answered for its robot's minutes" {
  with_server(() => {
    start_night(["D...."])
    a = with_key(add_robot("A", order_minutes: 20), "first")
    first = check_in(a, 1)

    wait(10m)
    retry = check_in(a, 1)
    expect retry.status() == 200 and retry.body == first.body
    wait(10m)
    late = check_in(a, 1)
    expect is_conflict(late, "already_done")
  })
}

test "a retry gets its first answer on a large floor too" {
  with_server(() => {
    start_night(["D" + ".".repeat(149)] + List.filled(149, ".".repeat(150)))
    rosie = with_key(add_robot("Rosie"), "first")

    first = check_in(rosie, 1, battery_mwh: 990_000, water_ml: 99_000)
    retry = check_in(rosie, 1, battery_mwh: 990_000, water_ml: 99_000)
    expect given(first).size == 150 * 150 - 1
    expect retry.status() == 200 and retry.body == first.body
  })
}

test "an answer that was kept before answers had counts can still be retried" {
  with_old_server(() => {
    start_night(["D.."])
    rosie = with_key(add_robot("Rosie"), "first")
    first = check_in(rosie, 1)
    expect first.text_at("order.action") == "clean" and not first.contains("ignored")

    kill()
    start(["--upgraded"])
    retry = check_in(rosie, 1)
    expect retry.status() == 200 and retry.body == first.body
    expect check_in(with_key(rosie, "second"), 2).contains("ignored")
    expect is_conflict(check_in(rosie, 1), "already_done")
  })
}

test "whatever fails, a check-in that's retried is saved and answered" {
  with_server(() => {
    start_night(["D..."])
    rosie = with_key(add_robot("Rosie"), "first")

    (cleaned, obstacles) = (along_top([1]), along_top([3]))
    first = simulate(() => check_in(rosie, 1, at(1, 0), cleaned: cleaned, obstacles: obstacles))
    retry = check_in(rosie, 1, at(1, 0), cleaned: cleaned, obstacles: obstacles)
    expect given(retry) == [at(2, 0)]
    if first.end is :status(200) { expect retry.body == first.body }

    scenarios.power_loss()
    start([])
    expect picture() == "D-a!"
  })
}

test "a new cleaner's closure isn't taken for a retry by an earlier one of the same name" {
  with_server(() => {
    _ = add_floor("ground", ["D."])
    wet = `{"area":{"x":1,"y":0},"note":"wet"}`
    earlier = with_key(add_cleaner("cleo"), "1").post(closures, wet)
    _ = supervisor().delete("{closures}/{earlier.text_at("id")}")
    _ = supervisor().delete("/cleaners/cleo")

    cleo = with_key(add_cleaner("cleo"), "1")
    for _ in 0..2 { expect cleo.post(closures, wet).status() == 201 }
    expect supervisor().get(closures).int_at("closures.size") == 1
  })
}
