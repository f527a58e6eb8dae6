// Closing and reopening areas and rooms.
import server/scenarios { wait }
import ../main { with_server }
import ../samples { along_top, rectangle }
import ./steps {
  add_cleaner, add_floor, add_robot, check_in, closures, given, is_conflict, latest_report, picture,
  put_room, rooms, start_night, supervisor,
}

with scenarios

test "a closure lasts for its minutes, or until someone reopens it" {
  with_server(() => {
    _ = add_floor("ground", ["D..", "..."])
    cleo = add_cleaner("cleo")
    wet = cleo.post(
      closures,
      `{"area":{"x":1,"y":0,"width":2,"height":2},"note":"wet","minutes":20}`,
    )
    locked = cleo.post(closures, `{"area":{"x":2,"y":1},"note":"locked"}`)
    expect wet.text_at("closed_by") == "cleaner:cleo" and wet.is_time_near("until", 20m)
    expect cleo.get(closures).json_at("closures.0.area") == `{"x":1,"y":0,"width":2,"height":2}`

    wait(19m)
    expect cleo.get(closures).int_at("closures.size") == 2
    wait(1m)
    expect cleo.get(closures).text_at("closures.0.note") == "locked"
    expect cleo.delete("{closures}/{wet.text_at("id")}").status() == 404
    expect supervisor().delete("{closures}/{locked.text_at("id")}").status() == 204
    expect cleo.get(closures).int_at("closures.size") == 0
  })
}

test "a closure has to be on the map, and at most 200 are in force" {
  with_server(() => {
    _ = add_floor("ground", ["D.."])
    too_wide = `{"area":{"x":1,"y":0,"width":3},"note":"wet"}`
    expect supervisor().post(closures, too_wide).text_at("field") == "area"

    brief = `{"area":{"x":1,"y":0},"note":"wet","minutes":10}`
    for _ in 0..200 { expect supervisor().post(closures, brief).status() == 201 }
    expect is_conflict(supervisor().post(closures, brief), "too_many_closures")
    wait(10m)
    expect supervisor().post(closures, brief).status() == 201
  })
}

test "a closure of a room closes it as it was then" {
  with_server(() => {
    start_night(["D...."])
    _ = put_room("washroom", [rectangle(3, 0)])
    cleo = add_cleaner("cleo")
    both = `{"room":"washroom","area":{"x":3,"y":0},"note":"wet"}`
    for bad in [both, `{"note":"wet"}`, `{"room":"attic","note":"wet"}`] {
      expect cleo.post(closures, bad).status() == 400
    }

    closed = cleo.post(closures, `{"room":"washroom","note":"wet"}`)
    expect closed.status() == 201
    _ = put_room("washroom", [rectangle(1, 0)])
    expect given(check_in(add_robot("A"), 1)) == along_top([1, 2])

    shown = `"room":"washroom","areas":[{"x":3,"y":0,"width":1,"height":1}],`
      + `"note":"wet","closed_by":"cleaner:cleo"`
    expect closed.body == "\{\"id\":{closed.json_at("id")},{shown}}"
    expect cleo.get(closures).json_at("closures") == "[{closed.body}]"
    report = latest_report()
    expect report.json_at("closures") == "[\{{shown}}]"
    expect report.text_at("cells.2.reason") == "closed"
    expect report.text_at("cells.3.reason") == "behind_closure"
  })
}

test "a room's closure takes in its docks, counts as one, and outlasts the room" {
  with_server(() => {
    _ = (add_floor("ground", ["D..D..."]), put_room("bay", [rectangle(2, 0, 2), rectangle(6, 0)]))
    bay = `{"room":"bay","note":"wet"}`
    for _ in 0..200 { expect supervisor().post(closures, bay).status() == 201 }
    expect is_conflict(supervisor().post(closures, bay), "too_many_closures")
    _ = supervisor().delete("{rooms}/bay")
    expect picture() == "D.!!..!"
  })
}
