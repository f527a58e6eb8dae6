// Making, replacing and removing rooms.
import tasks
import server/scenarios { TestClient }
import ../main { with_server }
import ../samples { rectangle }
import ./steps {
  add_cleaner, add_floor, end_shift, is_conflict, put_room, restart, room_body, rooms, start_night,
  start_shift, supervisor,
}

with scenarios

fn room_names(client: TestClient) -> List<Text> {
  listed = client.get(rooms)
  List.filled_by(listed.int_at("rooms.size"), i => listed.text_at("rooms.{i}.name"))
}

test "a room is the floor cells of its rectangles, and shares none with another" {
  with_server(() => {
    start_night(["D..#..", "......"])
    lobby = put_room("lobby", [rectangle(3, 0, 3, 1), rectangle(4, 0, 2, 2)], priority: "high")
    expect lobby.status() == 200 and lobby.text_at("name") == "lobby"
    expect lobby.int_at("floor_cells") == 4 and lobby.int_at("areas.size") == 2
    expect lobby.text_at("priority") == "high" and lobby.text_at("surface") == "hard"

    overlapping = put_room("hall", [rectangle(2, 1, 3, 1)])
    expect is_conflict(overlapping, "rooms_overlap")
    expect put_room("hall", [rectangle(3, 0)]).status() == 400
    hall = put_room("hall", [rectangle(2, 0, 2, 2)])
    expect hall.int_at("floor_cells") == 3 and hall.text_at("priority") == "normal"

    cleo = add_cleaner("cleo")
    expect cleo.put("{rooms}/store", room_body([rectangle(0, 1)])).status() == 403
    expect room_names(cleo) == ["hall", "lobby"]
    expect cleo.get(rooms).json_at("rooms.1") == lobby.body
  })
}

test "a room needs a plain name, and one to eight rectangles on the map" {
  with_server(() => {
    expect put_room("hall", [rectangle(1, 0)]).status() == 404
    _ = add_floor("ground", ["D.#"])
    for name in ["Hall", "a".repeat(41)] {
      expect put_room(name, [rectangle(1, 0)]).text_at("field") == "name"
    }

    for areas in [
      [],
      List.filled(9, rectangle(1, 0)),
      [rectangle(0, 0)],
      [rectangle(1, 0), rectangle(2, 0, 2)],
      [rectangle(1, 0, 1, 2)],
    ] {
      expect put_room("hall", areas).text_at("field") == "areas"
    }

    expect put_room("hall", [rectangle(1, 0)], priority: "urgent").status() == 400
    expect put_room("hall", [rectangle(1, 0)], surface: "wood").status() == 400
    expect room_names(supervisor()).is_empty()
    expect put_room("hall", List.filled(7, rectangle(1, 0)) + [rectangle(2, 0)])
        .int_at("floor_cells")
      == 1
  })
}

test "a floor has at most 200 rooms, and each can still be replaced" {
  with_server(() => {
    _ = add_floor("ground", ["D" + ".".repeat(201)])
    for x in 1..=200 {
      expect put_room("{x}", [rectangle(x, 0)], priority: "low").status() == 200
    }

    refused = put_room("201", [rectangle(201, 0)])
    expect is_conflict(refused, "too_many_rooms")

    replaced = put_room("200", [rectangle(200, 0, 2)])
    expect replaced.int_at("floor_cells") == 2 and replaced.text_at("priority") == "normal"
  })
}

test "rooms outlast shifts and restarts, and go with their floor" {
  with_server(() => {
    _ = add_floor("ground", ["D.."])
    _ = (put_room("hall", [rectangle(1, 0)]), put_room("store", [rectangle(2, 0)]))
    expect supervisor().delete("{rooms}/hall").status() == 204
    expect supervisor().delete("{rooms}/hall").status() == 404

    _ = (start_shift(), end_shift(1))
    restart()
    expect room_names(supervisor()) == ["store"]
    _ = (supervisor().delete("/floors/ground"), add_floor("ground", ["D.."]))
    expect room_names(supervisor()).is_empty()
  })
}

test "of the rooms that are made on one cell at the same time, just one is kept" {
  with_server(() => {
    _ = add_floor("ground", ["D..."])
    replies =
      simulate(only: [], () => tasks.map_index(3, i => put_room("{i}", [rectangle(1, 0, i + 1)])))
    expect replies.map(reply => reply.status()).sorted() == [200, 409, 409]
    expect room_names(supervisor()).size == 1
  })
}
