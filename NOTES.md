# Notes

## What must always hold
Rules 1 to 5 also hold for the answer to a retry.

1. No cell is in the territories of two robots' latest, unexpired orders, even if one of those
   robots has been removed.
2. A robot is only given work that it has the water for, and that leaves it enough estimated charge
   to reach a dock by a known route. One that's sent from one dock to another arrives with its
   reserve.
3. No order sends a robot through a wall, a known obstacle or a closed area.
4. A territory is in one piece, and has no cell that's blocked when it's given.
5. No order tells a robot to clean a surface that it lacks.
6. While any cell is open to a ready robot, it's given work, and all of that work has the highest
   priority that's open to it. A cell is open to a robot if it's dirty, on its surfaces and held by
   no other robot, and the robot has the water and charge to get there, clean it and dock with its
   reserve. A retry isn't judged by this again, and nor is `planning_failed`, which is what keeps
   the rules above if the planner slips.
7. Each new answer's `valid_until` is its robot's `order_minutes` after the check-in. Those minutes
   make no difference to how much work it's given, and no change of them shortens, extends or
   revives an order that was already given.
8. A check-in with a new sequence and a good position is never refused for the cells that it lists,
   and an ignored entry changes nothing but its count.
9. A check-in clears no obstacle but the one at its own position.
10. Every floor cell appears exactly once in the morning report, and is only called cleaned if a
    robot said that it cleaned it. Cleaning that names no shift doesn't count if its robot's
    previous check-in came before the running shift began.
11. No floor cell is in two rooms, and the totals of a report's rooms and `outside_rooms` add up to
    its own.
12. A check-in, a closure or a change of minutes that was acknowledged is never lost, and a finished
    report never changes. A check-in's cleaned cells and obstacles are part of it, and no slip in
    planning loses them.
13. Only a robot can check in as itself, and only a supervisor can run shifts, hand out keys, or
    change rooms or a robot's minutes.

## Other rules
These are the ones that neither SPEC.md nor README.md gives.

### People, floors and rooms
- One server serves one organization, so every supervisor and cleaner sees every floor.
- A cleaner who is given an earlier one's name starts with no idempotency keys in use.
- Floors', rooms' and cleaners' names are up to 40 lower-case letters, digits and hyphens. A `PUT`
  of a room with any other name gets 400.
- Floors, check-ins a minute and robots replaced in a shift have no quota.
- Removing a floor drops its rooms, closures and obstacles, so they have to be entered again for a
  new map.
- A room's rectangles only have to cover some floor between them, so one of several may be all wall.
- Replacing a room resets a `priority` or a `surface` that's left out. A 201st room that also
  overlaps gets `rooms_overlap`.

### Robots
- Robots don't use lifts. Each floor has its own map, docks and robots.
- Docks are driven over, but aren't cleaned or reported.
- A robot's `surfaces` can't name one twice, and can't be changed once the robot is added.
- Removing a robot frees its name and its place among the 32 at once. The cells that it still holds
  make no difference to the report's reasons.

### Territories and routes
- A hold lasts across a restart or a new shift. So a robot that arrives while others hold every cell
  gets work after one of them has checked in, or its order has expired.
- A territory is sized for two moves a cell, which is the most that a tour of it can take. Charge
  that turns out to be spare is used at the next check-in.
- A territory only crosses dirty cells that its robot isn't to clean once the other robots have had
  their share. It then holds them like its other cells.
- The view of the territories is a fresh division. A robot's next order may differ from it, since a
  robot's own cells are shared out again when it checks in.
- An idle robot that's away from the docks is sent to the nearest, unless it's carrying on a drive
  between two. It may spend its reserve on that. If it would run flat even so, it's told to wait.
- A robot that's sent from dock to dock is led to the work that needs the least charge, whatever its
  priority, and then to the nearest. So its course doesn't change with the charge that it reports.
  That work isn't held for it, and other robots may be sent toward it too.
- Any order that doesn't carry on such a drive ends it, even one to wait while the robot is paused.

### What's in the way
- A robot may drive off a cell that's closed under it, but not across other closed cells.
- Any cleaner may reopen any closure. A timed one lasts a year at most, and closures outlast shifts.
- A stuck robot blocks its cell until it checks in as something else, or is removed. A flat or
  silent robot doesn't block its cell.
- A shift's start forgets each obstacle that was last reported 12 hours or more before.

### Check-ins
- A cell that a robot reports during a shift counts as cleaned, even if it's outside its territory
  or closed later. Cleaning that's reported outside a shift, or after its own has ended, doesn't
  count, though the check-in gets 200.
- Whether a check-in came before a shift began goes by the order in which they were saved, and not
  by the clock, unless the check-in was saved by a version that didn't record that order.
- A check-in gets `planning_failed` if the planner panics, takes over 4 seconds or proposes an order
  that fails the check. After the first two, a retry gets 409 `out_of_order`.
- A kept answer that has no `ignored` is repeated just as it was first sent.

### Reports
- A shift runs until a supervisor ends it. Its report's reasons go by how things stood then, and by
  each robot's last check-in.
- A closure that has ended is only given as the reason in place of `out_of_time` or `robot_paused`,
  and only if closures alone cut the cell off. An obstacle that was cleared is never given.
- Reach is measured from the docks. A cell that has a way to a dock, but is shut off from every
  robot, is `missed` for `no_robot`, and not `unreachable`.
- A robot gives `wrong_surface` for a cell that it has a route to, whatever its charge and water.
