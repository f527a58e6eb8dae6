// Which robot may be cleaning each cell. A robot holds its last order's territory until that order
// expires or it checks in again.
part of floor

pub fn Floor.order_expiry(self, id: RobotId) -> Moment? {
  @robots.get(id)?.order_expiry() else @removed_robots.get(id)
}

// Returns the robot that may be cleaning this cell, on an order that's still good.
pub fn Floor.holder(self, cell: Cell, now: Moment) -> RobotId? {
  if not @given_to.has(cell) { return none }
  id = try @given_to.at(cell)
  if @order_expiry(id) is some(expiry) and now < expiry { id } else { none }
}

pub fn Floor.has_held_cells(self, now: Moment) -> Bool {
  claim result == any cell: Cell { @holder(cell, now) is not none }

  not @given_to.all(cell => @holder(cell, now) is none)
}

// Whether these cells are on the map, and no other robot holds any of them.
pub fn Floor.can_give(self, id: RobotId, territory: [Cell], now: Moment) -> Bool {
  territory.all(cell => @given_to.has(cell) and (@holder(cell, now) else id) == id)
}

// Replaces the cells that a robot holds.
pub fn Floor.give(edit self, id: RobotId, territory: [Cell], now: Moment) {
  proved require @can_give(id, territory, now)
  claim identical(self, Floor { ..old self, given_to: @given_to })
  claim every cell in territory { @given_to.has(cell) and @given_to.at(cell) == id }
  claim every cell: Cell {
    if (old self).holder(cell, now) is some(other) and other != id {
      not territory.has(cell) and @holder(cell, now) == other
    }
  }

  cells = Set.of(territory)
  @given_to = @given_to.map((cell, earlier) => {
    if cells.has(cell) { id } else if earlier == id { none } else { earlier }
  })
}
