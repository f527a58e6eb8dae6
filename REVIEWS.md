# Reviews

## 2027-01-08, at 2e5c803

One small bug, which is harmless. No panic, lost data, shared cell or unsafe order was seen.

### What was tried
All of it was on the built server.
- Odd bodies, ids, names and notes, and strangers and the wrong roles.
- Orders of 1 and 2 minutes, just before and after they expire, with a `PATCH`, a removal and a
  restart in between. Also 16 robots that check in, retry and have their minutes changed at once.
- Killing the server as it writes, which lost nothing that was acknowledged. Cutting saved data
  short, after which it refuses to start. Opening the data of three earlier versions.
- 1,217 random nights against a separate model, with rooms, closures, obstacles and stuck robots.
  Their 230,000 orders, 23,000 views and the reports' outcomes were right, and each night cleaned
  all that its robots could.
- Five kinds of 256 by 256 floor, one with 200 rooms, 200 closures and 14,000 obstacles. The slowest
  check-in, view or report took about 0.2 s.

A full disk and a change of the server's clock weren't tried.

### Bug
**A retry gets its first answer after a whole shift has come and gone.**
- Input: on `["D...."]` with no shift, a robot checks in under an `idempotency-key`, and gets `wait`
  for `no_shift`. A shift is started and ended. The robot retries before its `valid_until`.
- Right answer: 409 `already_done`. README.md gives the first answer only if "no shift has ended or
  begun".
- What it did: 200 with the first answer, though the same retry got 409 while the shift ran. Waiting
  is still the right order, so the README's sentence may be the thing to change.

### For the owner to decide
Each of these was seen, and follows from README.md or NOTES.md, but could hurt a user. The map is
`["D...."]` unless another is named.
1. **Should repeats be harmless, as README.md says they are?** They aren't in two cases.
   - A robot repeats last shift's four `cleaned` cells in a new shift, and leaves out the optional
     `shift`. The new report has all four cleaned, and the robot is told `nothing_to_do`.
   - A cleaner clears the obstacle at (1,0), and the robot repeats it under a new sequence, as it
     might after a lost answer. It's back, and all four cells are `unreachable`.
2. **Should a cleaner be told that a robot may still drive into an area that they close?** A robot
   with 60 minutes is given all four cells, and a cleaner closes (2,0). They get a plain 201, and the
   view shows the robot stopping at (1,0). But its real order crosses (2,0), and is good for an hour.
3. **Should ending a shift warn of orders that are still out?** A robot with 60 minutes is given all
   four cells. The shift is ended, and then the robot reports them, naming that shift. It gets 200
   with nothing ignored, and the report has them missed for `out_of_time` for good. Up to an hour's
   work can now go unrecorded in this way, where it used to be five minutes'.
4. **Should a supervisor be able to free a dead robot's work?** Lowering its minutes or removing it
   doesn't, as NOTES.md says. It can also keep others from a cell that it doesn't hold. A, with 60
   minutes and 8000 mWh, checks in before the shift and then dies. B, with 9000 mWh, cleans three
   cells, and is then told `nothing_to_do`, since A would start at (1,0). The report says
   `out_of_time`. By NOTES.md's rules, that lasts until A's hour is up or A is removed.
5. **Should one report of an obstacle on a dock stop a floor?** A robot reports (0,0), as it might on
   seeing another parked there. The next robot is told to wait for `no_route_to_dock`, and only a
   person can clear the obstacle during the shift. One stays even when a robot checks in from that
   cell and reports it cleaned.
6. **Should a closure wait behind other floors' check-ins?** With 256 check-ins sent at once on eight
   of the largest floors, a closure on a small ninth floor took 21 s.
7. **Should a shift always be able to end?** After 8,000 robots had been replaced in one shift on
   the largest floor, ending it got 422 `over_cpu`. Starting another, or removing the floor, then
   got 409 `shift_running`. It would take a runaway script to get there.

## 2027-01-08, again, at 89395bf

One small bug, which needs an unusual state. No panic, lost data or unsafe order was seen. The
code is the same as above, so that review's bug and questions still stand.

### What was tried
Every robot has the usage of README.md's example. Those in the bug and the questions have 800 ml.
- On the built server, 3,362 random nights in which robots drive a few cells between check-ins and
  charge at docks. Each cell's reason matched a separate model, as did the rooms' reasons and the
  robots' totals. Every reason came up but `robot_silent`.
- A whole night on the largest floor with 32 robots. It cleaned every cell in 3,264 check-ins of at
  most 0.24 s, with 85 MB of memory and 221 MB of disk, and restarted in 0.14 s. That floor also
  worked with `STET_MEMORY=96M`.
- Robots that hang up in mid-request and retry, keys shared by two robots or reused with another
  body, retries of added robots and cleaners, and SIGTERM during 120 check-ins.
- A second server on the same data, directly and through a link, which won't start. The data folder
  replaced or removed while in use, after which writes get 503. Floors whose names begin alike,
  removed and mapped again.
- In simulated scenes, and not on the built server: a full disk, where writes get 507 until there's
  room, and the clock stepped by 30 seconds and by hours.

### Bug
**Robots that are charging can each leave the last cells to the other, so that none cleans them.**
- Input: on `["D."]`, A checks in at (0,0) with 2000 mWh, and B with 2020. A shift starts. They
  then take turns to check in there, `ready`, each with 20 mWh more than the other last had: A with
  2040, B with 2060, and so on.
- Right answer: one of them is given (1,0) by its first or second check-in. Either can afford it,
  nobody holds it, and README.md says that all that the robots have the supplies for is cleaned.
  NOTES.md lets a robot be idle where another would start, but here the other never starts.
- What it did: 324 answers in a row were `wait`, for `nothing_to_do`, which is 81 minutes if each
  checks in every half minute. The view showed the cell as the other robot's each time that it was
  looked at, and the report said `out_of_time`. The cell was given out at 8520 mWh. Nine such
  robots on `["D........"]` were given none of its eight cells in 306 check-ins.
- It was only seen with fewer cells than robots, and charges that keep overtaking each other. None
  of the random nights stalled in this way.

### For the owner to decide
Each of these was seen, and could hurt a user. The numbers go on from the list above.

8. **Should a robot be sent to another dock, to reach work that's too far from its own?** A corridor
   of 81 cells has a dock at every tenth, and one robot that's always recharged to 700 mWh. It starts
   in the middle and is led to the left end. There it's told `low_battery` on a full battery, and 36
   cells are missed for that reason. From the next dock, ten moves away, it would be given work.
9. **Should a robot be let out of a room that's closed around it?** On `["D....."]`, a cleaner closes
   a room of the last three cells, and gets a plain 201. A robot at (4,0) is told to wait for
   `no_route_to_dock`, as NOTES.md implies. The list of robots calls it `ready`, and the two open
   cells are missed for `no_robot`. Only the view of the territories says that it needs fetching.
10. **Should a robot's sequence be its clock, as README.md suggests?** If that clock is an hour fast
    and is put right, its check-ins get 409 `out_of_order` for an hour. One that said it was stuck
    and had cleaned a cell was refused, and it stayed listed as `ready`. A supervisor can only
    remove it and add it again, with a new token.
11. **Should the view count cells that a robot only crosses as `unassigned`?** On `["D...."]`, with
    carpet at (2,0) and (3,0) and one robot for hard floors, it shows `Daaaa` and `unassigned: 0`.
    The floor looks covered, though no robot will clean those two cells.
12. **Should `/healthz` fail when nothing can be saved?** It answers 200 with the disk full or the
    data folder replaced, while check-ins or closures are refused.
13. **Should a hold outlast a correction of the server's clock?** With the clock an hour fast, a
    robot with 5 minutes is given every cell. The clock is put right, and the robot says no more.
    Ten minutes later it's still `ready`, and another is told `nothing_to_do`, since the hold runs to
    the `valid_until` that's now an hour further off.
