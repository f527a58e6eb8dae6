// Finding and clearing obstacles.
import server/scenarios
import ../main { with_server }
import ../samples { along_top, at }
import ./steps {
  add_cleaner, add_floor, add_robot, check_in, end_shift, given, is_conflict, is_waiting_for,
  listed_obstacles, picture, restart, start_night, start_shift, territory_view, with_key,
}

with scenarios

test "an obstacle is known until someone clears it" {
  with_server(() => {
    _ = add_floor("ground", ["D.."])
    _ = check_in(add_robot("Rosie"), 1, obstacles: [at(2, 0)])
    cleo = add_cleaner("cleo")
    expect listed_obstacles(cleo) == [at(2, 0)]
    expect cleo.delete("/floors/ground/obstacles/2/0").status() == 204
    expect cleo.delete("/floors/ground/obstacles/2/0").status() == 404
  })
}

test "an obstacle that was cleared comes back if it's repeated, and outlasts the shift" {
  with_server(() => {
    start_night(["D...."])
    a = add_robot("A")
    expect given(check_in(a, 1, obstacles: [at(3, 0)])) == along_top([1, 2])
    expect add_cleaner("cleo").delete("/floors/ground/obstacles/3/0").status() == 204
    expect given(check_in(a, 2)) == along_top([1, 2, 3, 4])

    expect given(check_in(a, 3, obstacles: [at(3, 0)])) == along_top([1, 2])
    expect picture() == "Daa!." and territory_view().int_at("unassigned") == 2
    _ = end_shift(1)
    expect picture() == "D..!." and territory_view().int_at("unassigned") == 0
  })
}

test "a check-in from a dock clears its obstacle for good, in or out of a shift" {
  has_shift = each(true, false)
  with_server(() => {
    _ = add_floor("ground", ["D...."])
    if has_shift { _ = start_shift() }
    (a, b) = (add_robot("A"), add_robot("B"))
    expect is_waiting_for(check_in(a, 1, at(1, 0), obstacles: [at(0, 0)]), "no_route_to_dock")

    answer = check_in(b, 1)
    expect if has_shift { not given(answer).is_empty() } else { is_waiting_for(answer, "no_shift") }
    expect listed_obstacles().is_empty()
    restart()
    expect listed_obstacles().is_empty()
  })
}

test "a robot clears just the obstacle under it, and not if it's stuck or lists that cell" {
  with_server(() => {
    start_night(["D...."])
    a = add_robot("A")
    _ = check_in(a, 1, obstacles: along_top([1, 3]))
    _ = check_in(a, 2, at(1, 0), status: "stuck")
    expect listed_obstacles() == along_top([1, 3])
    _ = check_in(a, 3, at(1, 0), obstacles: [at(1, 0)])
    expect listed_obstacles() == along_top([1, 3])

    expect given(check_in(a, 4, at(1, 0), cleaned: [at(3, 0)])) == along_top([1, 2])
    expect listed_obstacles() == [at(3, 0)]
  })
}

test "a retry or a refused check-in clears no obstacle" {
  with_server(() => {
    _ = add_floor("ground", ["D...."])
    (a, b) = (add_robot("A"), add_robot("B"))
    first = check_in(with_key(a, "first"), 1)
    _ = check_in(b, 1, at(1, 0), obstacles: [at(0, 0)])

    expect check_in(with_key(a, "first"), 1).body == first.body
    expect is_conflict(check_in(a, 1), "out_of_order")
    expect listed_obstacles() == [at(0, 0)]
  })
}
