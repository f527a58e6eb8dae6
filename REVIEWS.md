# Reviews

## 2027-01-08, at 2e5c803

One small bug, which is harmless. No panic, lost data, shared cell or unsafe order was seen.

### What was tried
All of it was on the built server.
- Odd bodies, ids, names and notes, and strangers and the wrong roles.
- Orders of 1 and 2 minutes, just before and after they expire, with a `PATCH`, a removal and a
  restart in between. Also 16 robots that check in, retry and have their minutes changed at once.
- Killing the server as it writes, which lost nothing that was acknowledged. Cutting saved data
  short, after which it refuses to start. Opening the data of three earlier versions.
- 1,217 random nights against a separate model, with rooms, closures, obstacles and stuck robots.
  Their 230,000 orders, 23,000 views and the reports' outcomes were right, and each night cleaned
  all that its robots could.
- Five kinds of 256 by 256 floor, one with 200 rooms, 200 closures and 14,000 obstacles. The slowest
  check-in, view or report took about 0.2 s.

A full disk and a change of the server's clock weren't tried.

### Bug
**A retry gets its first answer after a whole shift has come and gone.**
- Input: on `["D...."]` with no shift, a robot checks in under an `idempotency-key`, and gets `wait`
  for `no_shift`. A shift is started and ended. The robot retries before its `valid_until`.
- Right answer: 409 `already_done`. README.md gives the first answer only if "no shift has ended or
  begun".
- What it did: 200 with the first answer, though the same retry got 409 while the shift ran. Waiting
  is still the right order, so the README's sentence may be the thing to change.

### For the owner to decide
Each of these was seen, and follows from README.md or NOTES.md, but could hurt a user. The map is
`["D...."]` unless another is named.
1. **Should repeats be harmless, as README.md says they are?** They aren't in two cases.
   - A robot repeats last shift's four `cleaned` cells in a new shift, and leaves out the optional
     `shift`. The new report has all four cleaned, and the robot is told `nothing_to_do`.
   - A cleaner clears the obstacle at (1,0), and the robot repeats it under a new sequence, as it
     might after a lost answer. It's back, and all four cells are `unreachable`.
2. **Should a cleaner be told that a robot may still drive into an area that they close?** A robot
   with 60 minutes is given all four cells, and a cleaner closes (2,0). They get a plain 201, and the
   view shows the robot stopping at (1,0). But its real order crosses (2,0), and is good for an hour.
3. **Should ending a shift warn of orders that are still out?** A robot with 60 minutes is given all
   four cells. The shift is ended, and then the robot reports them, naming that shift. It gets 200
   with nothing ignored, and the report has them missed for `out_of_time` for good. Up to an hour's
   work can now go unrecorded in this way, where it used to be five minutes'.
4. **Should a supervisor be able to free a dead robot's work?** Lowering its minutes or removing it
   doesn't, as NOTES.md says. It can also keep others from a cell that it doesn't hold. A, with 60
   minutes and 8000 mWh, checks in before the shift and then dies. B, with 9000 mWh, cleans three
   cells, and is then told `nothing_to_do`, since A would start at (1,0). The report says
   `out_of_time`. By NOTES.md's rules, that lasts until A's hour is up or A is removed.
5. **Should one report of an obstacle on a dock stop a floor?** A robot reports (0,0), as it might on
   seeing another parked there. The next robot is told to wait for `no_route_to_dock`, and only a
   person can clear the obstacle during the shift. One stays even when a robot checks in from that
   cell and reports it cleaned.
6. **Should a closure wait behind other floors' check-ins?** With 256 check-ins sent at once on eight
   of the largest floors, a closure on a small ninth floor took 21 s.
7. **Should a shift always be able to end?** After 8,000 robots had been replaced in one shift on
   the largest floor, ending it got 422 `over_cpu`. Starting another, or removing the floor, then
   got 409 `shift_running`. It would take a runaway script to get there.
