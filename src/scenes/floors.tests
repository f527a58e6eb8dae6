// Adding and removing floors.
import server/scenarios { anonymous, wait }
import ../main { with_server }
import ./steps {
  add_floor, add_robot, check_in, end_shift, is_conflict, latest_report, register, remove_robot,
  restart, start_night, start_shift, supervisor, time_left,
}

with scenarios

test "a floor survives a crash, and its name can't be used again" {
  with_server(() => {
    expect add_floor("ground", ["D.."]).text_at("map.0") == "D.."
    restart()
    expect add_floor("ground", ["D."]).status() == 409
    expect supervisor().get("/floors").json_at("floors") == `["ground"]`
    expect supervisor().get("/floors/ground").json_at("map") == `["D.."]`
    expect supervisor().get("/floors/attic").status() == 404
  })
}

test "a floor needs a supervisor, a plain name and a valid map" {
  with_server(() => {
    expect anonymous().post("/floors", `{"name":"ground","map":["D."]}`).status() == 401
    expect add_floor("Ground floor", ["D."]).text_at("field") == "name"
    expect add_floor("ground", [".."]).text_at("message") == "map: must have a dock"
  })
}

test "a floor that's out of use can be removed and mapped again, and keeps its reports" {
  with_server(() => {
    start_night(["D."])
    _ = register("Rosie")
    expect is_conflict(supervisor().delete("/floors/ground"), "shift_running")
    _ = end_shift(1)
    expect is_conflict(supervisor().delete("/floors/ground"), "has_robots")
    _ = remove_robot(1)
    expect supervisor().delete("/floors/ground").status() == 204
    expect latest_report().status() == 200

    _ = add_floor("ground", ["D.."])
    expect start_shift().int_at("shift") == 2
    expect supervisor().get("/floors/ground/shifts/1/report").int_at("totals.floor_cells") == 1
  })
}

test "a floor can't be removed while a removed robot holds cells on it" {
  with_server(() => {
    start_night(["D....D"])
    last_answer = check_in(add_robot("A"), 1)
    _ = (remove_robot(1), end_shift(1))

    refused = supervisor().delete("/floors/ground")
    expect is_conflict(refused, "has_robots")
    wait(time_left(last_answer) - 1s)
    expect supervisor().delete("/floors/ground").status() == 409
    wait(time_left(last_answer))
    expect supervisor().delete("/floors/ground").status() == 204
  })
}
