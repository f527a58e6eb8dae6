// How long a robot's orders last, and changing that.
import json
import tasks
import server/scenarios { Reply, TestClient, start, wait }
import ../main { with_server }
import ../samples { along_top }
import ./steps {
  add_cleaner, add_floor, add_robot, check_in, condition_of_first_robot, given, is_conflict,
  is_waiting_for, minutes_body, missed_for, register, remove_robot, restart, robot_list,
  set_minutes, start_night, supervisor, time_left, with_key,
}

with scenarios

fn bad_minutes() -> List<json.RawJson> {
  json.decode<List<json.RawJson>>(`[0, 61, 2.5, -5, null, "5"]`)
}

fn listed_minutes(client: TestClient) -> List<Int> {
  listed = client.get(robot_list)
  List.filled_by(listed.int_at("robots.size"), i => listed.int_at("robots.{i}.order_minutes"))
}

// How long this answer lasts, from the last check-in of the robot at this place in the list.
fn lifetime_of(answer: Reply, place: Int = 0) -> Duration {
  checked_in_at = supervisor().get(robot_list).json_at("robots.{place}.last_check_in.at")
  json.decode<Moment>(answer.json_at("valid_until")) - json.decode<Moment>(checked_in_at)
}

test "an answer is valid for its robot's minutes, which are 5 unless they're given" {
  with_server(() => {
    start_night(["D...."])
    for bad in bad_minutes() { expect register("A", order_minutes: bad).status() == 400 }
    (a, b) = (add_robot("A"), add_robot("B", order_minutes: 20))
    expect listed_minutes(add_cleaner("cleo")) == [5, 20]

    working = check_in(a, 1)
    expect given(working) == along_top([1, 2, 3, 4]) and lifetime_of(working) == 5m
    idle = check_in(b, 1)
    expect is_waiting_for(idle, "nothing_to_do") and lifetime_of(idle, place: 1) == 20m
  })
}

test "a robot is silent, and its work goes to another, after its own minutes" {
  with_server(() => {
    start_night(["D...."])
    (a, b) = (add_robot("A", order_minutes: 20), add_robot("B", order_minutes: 5))
    expect given(check_in(a, 1)) == along_top([1, 2, 3, 4])

    wait(19m)
    expect condition_of_first_robot() == "ready" and is_waiting_for(check_in(b, 1), "nothing_to_do")
    wait(1m)
    expect condition_of_first_robot() == "silent"
    expect given(check_in(b, 2)) == along_top([1, 2, 3, 4])
  })
}

test "a robot's minutes can be changed, and it keeps its id and its token" {
  with_server(() => {
    start_night(["D...."])
    a = add_robot("A")
    changed = set_minutes(1, 30)
    expect changed.status() == 200 and changed.int_at("id") == 1
    expect changed.int_at("order_minutes") == 30 and changed.text_at("condition") == "never_seen"

    restart()
    expect supervisor().get(robot_list).json_at("robots") == "[{changed.body}]"
    expect lifetime_of(check_in(a, 1)) == 30m
  })
}

test "a change of minutes needs a supervisor, 1 to 60 and nothing else, and a robot of that floor" {
  with_server(() => {
    start_night(["D...."])
    _ = add_floor("attic", ["D."])
    (a, path) = (add_robot("A"), "{robot_list}/1")
    others: List<Text> = ["\{}", `{"order_minutes":20,"name":"B"}`]
    for bad in bad_minutes().map(minutes => minutes_body(minutes)) + others {
      expect supervisor().patch(path, bad).status() == 400
    }

    for caller in [add_cleaner("cleo"), a] {
      expect caller.patch(path, minutes_body(20)).status() == 403
    }

    _ = (register("removed"), remove_robot(2), register("upstairs", floor: "attic"))
    for id in 2..=4 { expect set_minutes(id, 20).status() == 404 }
    expect listed_minutes(supervisor()) == [5]
    expect supervisor().get("/floors/attic/robots").int_at("robots.0.order_minutes") == 5

    for minutes in [1, 60] {
      expect set_minutes(1, minutes).int_at("order_minutes") == minutes
    }
  })
}

test "an order that's been given ends at its valid_until, whatever its robot's minutes become" {
  (minutes, is_removed) = (each(1, 60), each(false, true))
  with_server(() => {
    start_night(["D...."])
    (a, b) = (with_key(add_robot("A", order_minutes: 20), "first"), add_robot("B"))
    first = check_in(a, 1)
    expect set_minutes(1, minutes).status() == 200
    if is_removed { _ = remove_robot(1) }
    restart()

    wait(time_left(first) - 1s)
    if not is_removed {
      expect condition_of_first_robot() == "ready" and missed_for() == ["4 out_of_time"]
      expect check_in(a, 1).body == first.body
    }

    expect is_waiting_for(check_in(b, 1), "nothing_to_do")
    wait(time_left(first))
    if not is_removed {
      expect condition_of_first_robot() == "silent"
      expect is_conflict(check_in(a, 1), "already_done")
    }

    expect given(check_in(b, 2)) == along_top([1, 2, 3, 4])
  })
}

test "more minutes don't bring back an order that has expired" {
  with_server(() => {
    start_night(["D...."])
    (a, b) = (with_key(add_robot("A"), "first"), add_robot("B"))
    _ = check_in(a, 1)
    wait(5m)

    expect set_minutes(1, 60).text_at("condition") == "silent"
    expect is_conflict(check_in(a, 1), "already_done")
    expect given(check_in(b, 1)) == along_top([1, 2, 3, 4])
  })
}

test "a check-in that races a change of minutes is held for as long as it was told" {
  with_server(() => {
    start_night(["D...."])
    (a, b) = (add_robot("A", order_minutes: 20), add_robot("B"))
    replies = simulate(only: [], () => tasks.map_index(2, i => {
      if i == 0 { check_in(a, 1) } else { set_minutes(1, 2) }
    }))

    came_first = replies[1].text_at("condition") == "ready"
    expect lifetime_of(replies[0]) == if came_first { 20m } else { 2m }
    wait(time_left(replies[0]) - 1s)
    expect is_waiting_for(check_in(b, 1), "nothing_to_do")
    wait(time_left(replies[0]))
    expect given(check_in(b, 2)) == along_top([1, 2, 3, 4])
    expect lifetime_of(check_in(a, 2)) == 2m
  })
}

test "whatever fails, a change of minutes that was acknowledged is kept" {
  with_server(() => {
    start_night(["D...."])
    a = add_robot("A")
    (changed, _) = simulate(() => (set_minutes(1, 30), check_in(a, 1)))

    scenarios.power_loss()
    start([])
    if changed.end is :status(200) {
      expect listed_minutes(supervisor()) == [30] and lifetime_of(check_in(a, 2)) == 30m
    }
  })
}
