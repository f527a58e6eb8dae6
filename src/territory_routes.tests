import ./room { Priority, Surface }
import ./samples { add_robot_for, add_room, at, midnight, place, rectangle, running, shut }

type Condition = dirty | cleaned | closed
data Patch { priority: Priority, surface: Surface, condition: Condition }

type Column = Int where 0 <= it <= 8
type Charge = Int where 0 <= it <= 60
data Machine { surface: Surface, x: Column, battery_mwh: Charge }

test "each dirty cell is either to be cleaned by a robot in the view, or counted as unassigned" (
  patches: [Patch; 8],
  machines: [Machine; 2],
) {
  var floor = running(["D........"])
  for i, patch in patches {
    add_room(edit floor, rectangle(i + 1, 0), patch.priority, patch.surface)
    match patch.condition {
      :dirty => {}
      :cleaned => place(edit floor, 9, at(0, 0), status: :paused, cleaned: [at(i + 1, 0)])
      :closed => shut(edit floor, at(i + 1, 0))
    }
  }

  for i, machine in machines {
    add_robot_for(edit floor, i + 1, machine.surface)
    place(edit floor, i + 1, at(machine.x, 0), machine.battery_mwh)
  }

  shown = view(floor, midnight)
  expect shown.unassigned + shown.territories.sum(territory => territory.cells_to_clean)
    == patches.count(patch => patch.condition != :cleaned)
}
