// A robot as its last check-in left it, and what it has the supplies for.
import ./robot { Reading, RobotId, Usage }
import ./room { Surfaces }

pub data Worker { id: RobotId, usage: Usage, surfaces: Surfaces, reading: Reading }

pub fn Worker.has_water_for(self, cells: Int) -> Bool {
  @usage.water_needed(cells) <= @reading.water_ml
}

pub fn Worker.can_afford(self, moves: Int, cells: Int) -> Bool {
  @usage.charge_for(moves, cells) + @usage.reserve_mwh <= @reading.battery_mwh
    and @has_water_for(cells)
}

// About how many cells it could clean if they were right beside a dock.
pub fn Worker.capacity(self) -> Int {
  spare = max(@reading.battery_mwh - @usage.reserve_mwh, 0)
  by_charge = spare / (2 * @usage.drive_mwh + @usage.clean_mwh)
  if @usage.water_ml == 0 { by_charge } else { min(by_charge, @reading.water_ml / @usage.water_ml) }
}
