#!/usr/bin/env python3
"""Runs the built server at its limits: 256 by 256 cells, 32 robots, 200 closures, 200 rooms and any
number of docks."""
import json
import os
import subprocess
import time
import urllib.error
import urllib.request
import uuid
from concurrent.futures import ThreadPoolExecutor

SIDE, ROBOTS, CLOSURES, ROOMS, STRAYS = 256, 32, 200, 200, 30_000
SUPERVISOR = "a-token-for-this-test-only"
USAGE = {"drive_mwh": 1, "clean_mwh": 2, "water_ml": 1, "reserve_mwh": 100}

opener = urllib.request.build_opener(urllib.request.ProxyHandler({}))
slowest = {}


def start():
    settings = dict(os.environ, SUPERVISORS=f"sam:{SUPERVISOR}")
    server = subprocess.Popen([os.environ["PROGRAM"]], env=settings, stdout=subprocess.PIPE)
    assert server.stdout.readline(), "the server didn't start"
    return server


def send(request):
    try:
        with opener.open(request, timeout=120) as response:
            return response.read()
    except urllib.error.HTTPError as error:
        raise SystemExit(f"{request.method} {request.selector}: {error.code} {error.read()}")


def call(label, method, path, body=None, token=SUPERVISOR):
    headers = {"authorization": f"Bearer {token}", "content-type": "application/json"}
    if method == "POST":
        headers["idempotency-key"] = str(uuid.uuid4())
    data = None if body is None else json.dumps(body).encode()
    request = urllib.request.Request(os.environ["URL"] + path, data, headers, method=method)
    began = time.monotonic()
    reply = send(request)
    slowest[label] = max(slowest.get(label, 0), time.monotonic() - began)
    assert b"planning_failed" not in reply

    # Every write is retried, and gets its first answer. Only a token isn't shown twice.
    if method == "POST" and b'"token"' not in reply:
        assert send(request) == reply
    return json.loads(reply) if reply else None


def check_in(token, sequence, label="check-in", **more):
    body = {"sequence": sequence, "position": {"x": 0, "y": 0}, "battery_mwh": 10**9, "water_ml": 10**9}
    return call(label, "POST", "/check-ins", body | more, token)


def cells_of(cells):
    return {(cell["x"], cell["y"]) for cell in cells}


def run_night():
    rows = ["D" + "." * (SIDE - 1)] + ["." * SIDE] * (SIDE - 1)
    call("add floor", "POST", "/floors", {"name": "hall", "map": rows})
    tokens = [
        call("add robot", "POST", "/floors/hall/robots", {"name": f"r{i}", "usage": USAGE})["token"]
        for i in range(ROBOTS)
    ]
    for i in range(CLOSURES - 1):
        call("close", "POST", "/floors/hall/closures", {"area": {"x": i + 9, "y": 99}, "note": "wet"})

    call("start shift", "POST", "/floors/hall/shifts")
    call("close", "POST", "/floors/hall/closures", {"area": {"x": 9, "y": 9}, "note": "wet"})
    passable_cells = SIDE * SIDE - 1 - CLOSURES

    # One robot is given the whole floor, and gives most of it up once the others have arrived.
    assert len(check_in(tokens[0], 1)["order"]["clean"]) == passable_cells
    for token in tokens[1:]:
        assert check_in(token, 1)["order"]["reason"] == "nothing_to_do"
    assert len(check_in(tokens[0], 2)["order"]["clean"]) < passable_cells / 8

    with ThreadPoolExecutor(ROBOTS) as pool:
        answers = list(pool.map(lambda token: check_in(token, 3, "32 check-ins at once"), tokens))
    territories = [cells_of(answer["order"]["territory"]) for answer in answers]
    assert all(territories) and len(set().union(*territories)) == sum(map(len, territories))

    # The robots' minutes can change while they hold the whole floor.
    for robot_id in range(1, ROBOTS + 1):
        change = {"order_minutes": 61 - robot_id}
        robot = call("change minutes", "PATCH", f"/floors/hall/robots/{robot_id}", change)
        assert robot["order_minutes"] == change["order_minutes"] and robot["condition"] == "ready"
    assert len(call("territories", "GET", "/floors/hall/territories")["territories"]) == ROBOTS
    assert call("report", "GET", "/floors/hall/report")["totals"]["missed"] == passable_cells

    # The one robot that's left gets none of the cells that the others still hold.
    for robot_id in range(2, ROBOTS + 1):
        call("remove robot", "DELETE", f"/floors/hall/robots/{robot_id}")
    territory = cells_of(check_in(tokens[0], 4)["order"]["territory"])
    assert territory and territory.isdisjoint(set().union(*territories[1:]))
    call("end shift", "POST", "/floors/hall/shifts/1/end")

    # A check-in with every floor cell, and enough strays to bring it near the limit of 4 MiB.
    call("start shift", "POST", "/floors/hall/shifts")
    everything = [{"x": x, "y": y} for y in range(SIDE) for x in range(SIDE)][1:]
    everything += [{"x": -1, "y": y} for y in range(STRAYS)]
    answer = check_in(tokens[0], 5, "largest check-in", shift=2, cleaned=everything, obstacles=everything)
    assert answer["ignored"] == {"cleaned": STRAYS, "obstacles": STRAYS}
    return call("end shift", "POST", "/floors/hall/shifts/2/end")


def area(x, y, width=1, height=1):
    return {"x": x, "y": y, "width": width, "height": height}


def run_night_with_rooms():
    """Every room and closure has eight rectangles. Just one cell is high and one is normal, so the
    planner has to try nearly every robot in all three priorities."""
    floor = "/floors/offices"
    rows = ["D" + "." * (SIDE - 1)] + ["." * SIDE] * (SIDE - 1)
    call("add floor", "POST", "/floors", {"name": "offices", "map": rows})
    rooms = [{"areas": [area(0, 1)] * 8, "priority": "high"}, {"areas": [area(0, 3, 1, SIDE - 3)] * 8}]
    rooms += [{"areas": [area(x, 0, 1, SIDE)] * 8} for x in range(1, ROOMS - 2)]
    rooms += [{"areas": [area(ROOMS - 2, 0, SIDE - ROOMS + 2, SIDE)] * 8}]
    for i, room in enumerate(rooms):
        rest = {"priority": "low", "surface": "carpet" if i % 2 else "hard"}
        call("put room", "PUT", f"{floor}/rooms/{i:03}", rest | room)
    assert len(call("list rooms", "GET", f"{floor}/rooms")["rooms"]) == ROOMS

    surfaces = [["hard", "carpet"], ["hard"], ["hard"], ["carpet"]]
    robots = [{"name": f"r{i}", "usage": USAGE, "surfaces": surfaces[i % 4]} for i in range(ROBOTS)]
    tokens = [call("add robot", "POST", f"{floor}/robots", robot)["token"] for robot in robots]
    for token in tokens:
        check_in(token, 1)
    for _ in range(CLOSURES - 1):
        call("close room", "POST", f"{floor}/closures", {"room": "001", "note": "wet"})
    call("start shift", "POST", f"{floor}/shifts")
    call("close room", "POST", f"{floor}/closures", {"room": "001", "note": "wet"})

    given = [cells_of(check_in(token, 2, "check-in with rooms")["order"]["clean"]) for token in tokens[:4]]
    assert given[:2] == [{(0, 1)}, {(0, 2)}] and all(given)
    assert {x % 2 for x, _ in given[2]} == {1} and {x % 2 for x, _ in given[3]} == {0}
    view = call("territories with rooms", "GET", f"{floor}/territories")
    assert [territory["action"] for territory in view["territories"]] == ["clean"] * ROBOTS

    report = call("end shift with rooms", "POST", f"{floor}/shifts/1/end")
    for name, total in report["totals"].items():
        assert sum(part["totals"][name] for part in report["rooms"] + [report["outside_rooms"]]) == total


def run_night_with_docks(name, symbol_at):
    """Only the far corner is dirty, so the planner has to search the whole floor for each robot."""
    floor, corner = f"/floors/{name}", (SIDE - 1, SIDE - 1)
    rows = ["".join("." if (x, y) == corner else symbol_at(x, y) for x in range(SIDE)) for y in range(SIDE)]
    call("add floor", "POST", "/floors", {"name": name, "map": rows})
    robots = [{"name": f"r{i}", "usage": USAGE} for i in range(ROBOTS)]
    tokens = [call("add robot", "POST", f"{floor}/robots", robot)["token"] for robot in robots]
    call("start shift", "POST", f"{floor}/shifts")

    label, charge = "check-in with many docks", {"battery_mwh": USAGE["reserve_mwh"] + 60}
    rest = [{"x": x, "y": y} for y in range(SIDE) for x in range(SIDE) if (x, y) != corner]
    check_in(tokens[0], 0, label, cleaned=rest, **charge)
    for token in tokens:
        order = check_in(token, 1, label, **charge)["order"]
        assert (order["action"], order["reason"]) == ("go_to_dock", "low_battery")
    view = call("territories with many docks", "GET", f"{floor}/territories")
    assert [territory["action"] for territory in view["territories"]] == ["go_to_dock"] * ROBOTS

    for sequence in range(2, 20):
        if order["action"] == "go_to_dock":
            order = check_in(tokens[0], sequence, label, position=order["route"][-1], **charge)["order"]
    assert cells_of(order["clean"]) == {corner}


server = start()
try:
    report = run_night()
    run_night_with_rooms()
    run_night_with_docks("all-docks", lambda x, y: "D")
    run_night_with_docks("dock-grid", lambda x, y: "D" if x % 5 == y % 5 == 0 else ".")
    assert report["totals"]["cleaned"] == len(report["cells"]) == SIDE * SIDE - 1
    server.kill()
    server.wait()
    server = start()
    assert call("report", "GET", "/floors/hall/report") == report
    server.terminate()
    assert server.wait(30) == 0
finally:
    server.kill()

for label, seconds in slowest.items():
    print(f"{label}: {seconds:.2f} s at most")
