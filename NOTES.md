# Notes

## Open questions
SPEC.md is a brief, so these were decided without the owner.
- **Who may call?** Supervisors, cleaners and robots each have a token. One server serves one
  organization, so every supervisor and cleaner sees every floor.
- **When may a cell change hands?** A robot only hears of changes when it checks in. So a cell stays
  with the robot that was last told of it, until that robot checks in, is removed, or its order
  expires.
- **Do robots use lifts?** No. Each floor has its own map, docks and robots.

## What must always hold
1. No cell belongs to two robots' territories at once.
2. A robot is only given work that leaves it enough estimated charge to reach a dock by a known
   route, and that it has the water for.
3. A robot is never sent through a wall, a known obstacle or a closed area.
4. A territory is in one piece.
5. Every floor cell appears exactly once in the morning report, and is only called cleaned if a
   robot said that it cleaned it.
6. A check-in or a closure that was acknowledged is never lost, and a finished report never changes.
7. Only a robot can check in as itself, and only a supervisor can run shifts or hand out keys.
