// Keys, and what each kind of caller may do.
import tasks
import server/access_test { Customer }
import server/request_search
import server/scenarios { anonymous, wait }
import ../main { with_server }
import ../samples { at, rectangle }
import ./steps {
  add_cleaner, add_floor, add_robot, check_in, closures, is_conflict, minutes_body, register,
  remove_robot, robot_list, room_body, supervisor, with_key,
}

with scenarios

test "a cleaner can read maps until their key is revoked, but can't add floors or keys" {
  with_server(() => {
    cleo = add_cleaner("cleo")
    expect supervisor().post("/cleaners", `{"name":"cleo"}`).status() == 409
    expect supervisor().get("/cleaners").json_at("cleaners") == `["cleo"]`
    expect cleo.get("/floors").status() == 200
    expect cleo.post("/floors", `{"name":"ground","map":["D."]}`).status() == 403
    expect cleo.post("/cleaners", `{"name":"pal"}`).status() == 403

    expect supervisor().delete("/cleaners/cleo").status() == 204
    expect supervisor().delete("/cleaners/cleo").status() == 404
    _ = add_cleaner("cleo")
    expect cleo.get("/floors").status() == 401
  })
}

test "a robot's key opens none of the people's routes, and ends when the robot is removed" {
  with_server(() => {
    _ = add_floor("ground", ["D.."])
    rosie = add_robot("Rosie")
    expect register("Rosie").status() == 409
    expect register("Rosie", floor: "attic").status() == 404
    expect supervisor().get(robot_list).text_at("robots.0.name") == "Rosie"
    expect rosie.get("/floors/ground").status() == 403

    expect remove_robot(1).status() == 204
    expect remove_robot(1).status() == 404
    expect register("Rosie").int_at("id") == 2
    expect rosie.get("/floors/ground").status() == 401
  })
}

test "a write is refused if it signed in while its key was being revoked" {
  with_server(() => {
    _ = add_floor("ground", ["D."])
    cleo = add_cleaner("cleo")
    scenarios.set_disk_fault(:slow(2s))
    (_, closed) = tasks.all(
      () => supervisor().delete("/cleaners/cleo"),
      () => {
        wait(1s)
        cleo.post(closures, `{"area":{"x":1,"y":0},"note":"wet"}`)
      },
    )

    expect closed.status() == 401 and closed.text_at("error") == "key_revoked"
  })
}

test "a token is shown once, and is never saved or logged" {
  with_server(() => {
    since = scenarios.checkpoint()
    _ = add_floor("ground", ["D."])
    sam = with_key(supervisor(), "1")
    for added in [register("Rosie"), sam.post("/cleaners", `{"name":"cleo"}`)] {
      token = added.text_at("token")
      expect check_in(anonymous().with_login(added), 1).status() != 401
      for path in ["/cleaners", robot_list] { expect not supervisor().get(path).contains(token) }

      expect scenarios.count_writes_containing(added.text_at("name")) > 0
      expect scenarios.count_writes_containing(token) == 0
        and since.places_reached(token).is_empty()
    }

    expect is_conflict(sam.post("/cleaners", `{"name":"cleo"}`), "already_done")
  })
}

// Everyone on a server works together, so what's kept apart is the roles. This passes through every
// route once, to give the next two tests requests that work.
fn set_up_team(name: Str) -> Customer {
  (sam, floor) = (supervisor(), "/floors/{name}")
  _ = add_floor(name, ["D...", "...D"])
  (cleaner, robot) = (add_cleaner(name), add_robot(name, floor: name))
  dismissed = add_cleaner("{name}-spare")
  _ = sam.delete("/cleaners/{name}-spare")
  spare = register("{name} spare", surfaces: ["hard", "carpet"], floor: name)
  _ = sam.patch("{floor}/robots/{spare.int_at("id")}", minutes_body(20))
  _ = sam.delete("{floor}/robots/{spare.int_at("id")}")
  _ = add_floor("{name}-spare", ["D."])
  _ = sam.delete("/floors/{name}-spare")

  _ = sam.put("{floor}/rooms/lobby", room_body([rectangle(1, 0, 2)], priority: "high"))
  _ = sam.put("{floor}/rooms/office", room_body([rectangle(0, 1, 2)], surface: "carpet"))
  _ = sam.put("{floor}/rooms/spare", room_body([rectangle(3, 0)]))
  _ = sam.delete("{floor}/rooms/spare")

  _ = sam.post("{floor}/shifts", "")
  _ = sam.post("{floor}/shifts/1/end", "")
  _ = sam.post("{floor}/shifts", "")
  wet = `{"area":{"x":1,"y":1},"note":"wet","minutes":20}`
  _ = cleaner.post("{floor}/closures", wet)
  _ = cleaner.post("{floor}/closures", `{"room":"office","note":"locked"}`)
  _ = cleaner.delete("{floor}/closures/{cleaner.post("{floor}/closures", wet).text_at("id")}")
  _ = check_in(robot, 1, at(1, 0), cleaned: [at(1, 0)], obstacles: [at(2, 0), at(0, 1)])
  _ = cleaner.delete("{floor}/obstacles/2/0")
  _ = check_in(robot, 2, at(1, 0), status: "paused")
  _ = check_in(robot, 3, at(1, 0), status: "stuck")
  _ = check_in(robot, 4, at(1, 0), status: "ready", obstacles: [at(2, 0)], shift: 2)

  Customer {
    people: [sam, cleaner, robot],
    refused: [
      (
        cleaner,
        "POST PUT PATCH DELETE /* except /floors/:name/closures/* /floors/:name/obstacles/*",
      ),
      (robot, "/* except /check-ins /healthz"),
      (dismissed, "/* except /healthz"),
    ],
  }
}

test "each route refuses those whose role it isn't for" {
  set_time_limit(5m)
  access_test.run(with_server, set_up_team, [:shared("/*")])
}

test "no sequence of requests breaks a rule or causes a panic" (seed: request_search.Seed) {
  set_time_limit(5m)
  request_search.run(with_server, seed, set_up_team)
}
