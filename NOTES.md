# Notes

## What must always hold
Rules 1 to 5 also hold for the answer to a retry.

1. No cell is in the territories of two robots' latest, unexpired orders, even if one of those
   robots has been removed.
2. A robot is only given work that it has the water for, and that leaves it enough estimated charge
   to reach a dock by a known route. One that's sent from one dock to another arrives with its
   reserve.
3. No order sends a robot through a wall, a known obstacle or a closed area.
4. A territory is in one piece, and has no cell that's blocked when it's given.
5. No order tells a robot to clean a surface that it lacks.
6. While any cell is open to a ready robot, it's given work, and all of that work has the highest
   priority that's open to it. A cell is open to a robot if it's dirty, on its surfaces and held by
   no other robot, and the robot has the water and charge to get there, clean it and dock with its
   reserve. A retry isn't judged by this again, and nor is `planning_failed`, which is what keeps
   the rules above if the planner slips.
7. Each new answer's `valid_until` is its robot's `order_minutes` after the check-in. Those minutes
   make no difference to how much work it's given, and no change of them shortens, extends or
   revives an order that was already given.
8. A check-in with a new sequence and a good position is never refused for the cells that it lists,
   and an ignored entry changes nothing but its count.
9. A check-in clears no obstacle but the one at its own position.
10. Every floor cell appears exactly once in the morning report, and is only called cleaned if a
    robot said that it cleaned it. Cleaning that names no shift doesn't count if its robot's
    previous check-in came before the running shift began.
11. No floor cell is in two rooms, and the totals of a report's rooms and `outside_rooms` add up to
    its own.
12. A check-in, a closure or a change of minutes that was acknowledged is never lost, and a finished
    report never changes. A check-in's cleaned cells and obstacles are part of it, and no slip in
    planning loses them.
13. Only a robot can check in as itself, and only a supervisor can run shifts, hand out keys, or
    change rooms or a robot's minutes.

## Other rules
- Supervisors, cleaners and robots each have a token. One server serves one organization, so every
  supervisor and cleaner sees every floor.
- Robots don't use lifts. Each floor has its own map, docks and robots.
- Robots move up, down, left and right. Docks are driven over, but aren't cleaned or reported.
- A territory says who cleans a cell, and doesn't keep other robots out. Routes may cross it, and
  robots avoid each other and share docks by themselves.
- A robot only hears of changes when it checks in. So a cell stays with the robot that was last told
  of it, until that robot checks in or its order expires, even across a restart or a new shift.
- Removing a robot frees its name and its place among the 32 at once. The cells that it still holds
  make no difference to the report's reasons.
- A territory is sized for two moves a cell, which is the most that a tour of it can take. Charge
  that turns out to be spare is used at the next check-in.
- A robot that arrives while others hold every cell gets work after one of them has checked in, or
  its order has expired.
- The view of the territories is a fresh division. A robot's next order may differ from it, since a
  robot's own cells are shared out again when it checks in.
- In that view, a cell that's drawn as one robot's counts as held by it. So if two robots have the
  same last `high` cell open to them, one is shown with it, and the other with the next priority.
- A territory only crosses dirty cells that its robot isn't to clean once the other robots have had
  their share. It then holds them like its other cells.
- An idle robot that's away from the docks is sent to the nearest, unless it's carrying on a drive
  between two. It may spend its reserve on that. If it would run flat even so, it's told to wait.
- A robot that's sent from dock to dock is led to the work that needs the least charge, whatever its
  priority, and then to the nearest. So its course doesn't change with the charge that it reports.
  That work isn't held for it, and other robots may be sent toward it too.
- A robot may drive off a cell that's closed under it, but not across other closed cells.
- A stuck robot blocks its cell until it checks in as something else, or is removed. A flat or
  silent robot doesn't block its cell.
- An obstacle is known until a person or a check-in clears it, or a shift starts 12 hours or more
  after it was last reported.
- A cell that a robot reports during a shift counts as cleaned, even if it's outside its territory
  or closed later. The first robot to report it gets the credit. Outside a shift it isn't recorded.
- Whether a check-in came before a shift began goes by the order in which they were saved, and not
  by the clock, unless the check-in was saved by a version that didn't record that order.
- Cleaning that's reported after its shift has ended doesn't count, though the check-in gets 200.
- A check-in is refused whole if its position is in a wall or off the map, its sequence is old, or
  its body is malformed or over 4 MiB, which is room to list every cell of the largest map twice.
- Any other check-in is saved, even if the planner panics, takes over 4 seconds or proposes an
  unsafe order. The robot is then told to wait. After the first two, a retry gets 409
  `out_of_order`.
- A retry of a check-in gets 409 if its order no longer stands. A new order would be planned from an
  old position and charge, so the robot has to check in anew.
- A kept answer that has no `ignored` is repeated just as it was first sent.
- Any cleaner may reopen any closure. A timed one lasts a year at most, and closures outlast shifts.
- Removing a floor drops its rooms, closures and obstacles, so they have to be entered again for a
  new map.
- A shift runs until a supervisor ends it. Its report's reasons go by how things stood then, and by
  each robot's last check-in.
- A closure that has ended is only given as the reason in place of `out_of_time` or `robot_paused`,
  and only if closures alone cut the cell off. An obstacle that was cleared is never given.
- Reach is measured from the docks. A cell that has a way to a dock, but is shut off from every
  robot, is `missed` for `no_robot`, and not `unreachable`.
- A robot gives `wrong_surface` for a cell that it has a route to, whatever its charge and water.
- Floors, check-ins a minute and robots replaced in a shift have no quota. README.md says what they
  cost.
- A cleaner who is given an earlier one's name starts with no idempotency keys in use.
- Floors', rooms' and cleaners' names are up to 40 lower-case letters, digits and hyphens. A `PUT`
  of a room with any other name gets 400.
- A room's rectangles have to cover some floor between them, so one of several may be all wall.
- Replacing a room resets a `priority` or a `surface` that's left out. A 201st room that also
  overlaps gets `rooms_overlap`.
- A robot's `surfaces` can't name one twice, and can't be changed once the robot is added.
