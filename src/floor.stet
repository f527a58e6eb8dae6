// All that's known about one floor, and the events that change it. Nothing here uses a port.
import ./grid { Grid }

pub data Floor { grid: Grid }

pub fn Floor.new(take grid: Grid) -> Floor { Floor { grid } }
