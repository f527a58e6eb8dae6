// The view of the territories.
import server/scenarios { wait }
import ../main { with_server }
import ../samples { along_top, at, rectangle }
import ./steps {
  add_floor, add_robot, check_in, closures, given, picture, put_room, start_night, start_shift,
  supervisor, territory_view,
}

with scenarios

test "the territories are redrawn as doors close and robots stop" {
  with_server(() => {
    _ = add_floor("ground", ["D........D"])
    (rosie, wall_e) = (add_robot("Rosie"), add_robot("Wall-E"))
    _ = check_in(rosie, 1)
    _ = check_in(wall_e, 1, at(9, 0))
    expect picture() == "D........D"

    _ = start_shift()
    expect picture() == "DaaaabbbbD"
    _ = supervisor().post(closures, `{"area":{"x":3,"y":0},"note":"door shut","minutes":1}`)
    expect picture() == "Daa!bbbbbD"
    _ = check_in(wall_e, 2, at(7, 0), status: "stuck", cleaned: [at(8, 0)], shift: 1)
    expect picture() == "Daa!...!-D"
    expect territory_view().int_at("unassigned") == 5
    wait(1m)
    expect picture() == "Daaaaaa!-D"
  })
}

test "the view counts cells that a territory only crosses as unassigned" {
  with_server(() => {
    start_night(["D...."])
    _ = put_room("office", [rectangle(2, 0, 2)], surface: "carpet")
    expect given(check_in(add_robot("S", surfaces: ["hard"]), 1)) == along_top([1, 4])

    view = territory_view()
    expect view.json_at("picture") == `["Daaaa"]` and view.int_at("unassigned") == 2
  })
}
