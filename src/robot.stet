// A robot, and what its work costs it.
import json { Json }
import ./grid { Cell }
import ./room { Surfaces }

// How long a robot's orders last. One that hasn't checked in for this long has to stop working.
pub type OrderMinutes = Int where 1 <= it <= 60
pub const default_order_minutes: OrderMinutes = 5

pub type RobotId = Int where 1 <= it <= 1_000_000_000
pub type RobotName = Text where 1 <= it.size <= 100

// A quantity of charge or of water.
pub type Amount = Int where 0 <= it <= 1_000_000_000
pub type PositiveAmount = Int where 1 <= it <= 1_000_000_000

// The figures that a robot's work is estimated from.
pub data Usage is Json {
  drive_mwh: PositiveAmount,  // to move by one cell
  clean_mwh: Amount,          // to clean one cell, on top of driving to it
  water_ml: Amount,           // to clean one cell, which is 0 for a dry machine
  reserve_mwh: Amount,        // what has to be left when it gets back to a dock
}

pub fn Usage.charge_for(self, moves: Int, cells: Int) -> Int {
  moves * @drive_mwh + cells * @clean_mwh
}

pub fn Usage.water_needed(self, cells: Int) -> Int { cells * @water_ml }

// A robot says that it's paused while it doesn't want work, as when it's charging.
pub type Status = ready | paused | stuck

// What a robot said of itself when it checked in.
pub data Reading is Json {
  sequence: Int,
  at: Moment,
  position: Cell,
  battery_mwh: Amount,
  water_ml: Amount,
  status: Status,
}

pub const any_surface: Surfaces = [:hard, :carpet]

pub data Robot {
  name: RobotName,
  usage: Usage,
  surfaces: Surfaces = any_surface,                     // those that it can clean
  order_minutes: OrderMinutes = default_order_minutes,  // for the orders that it's yet to be given
  reading: Reading? = none,
  // how long its last order was given for, since it can't hear of a change until it checks in
  last_order_minutes: OrderMinutes = default_order_minutes,
  shifts_seen: Int? = none,  // how many shifts its floor had started by its last check-in
  bound_for: Cell? = none,   // where its last order leads, if that's a drive between two docks
}

pub fn Robot.order_expiry(self) -> Moment? {
  @reading.map(last => last.at + 1m * @last_order_minutes)
}

pub fn Robot.is_in_contact(self, now: Moment) -> Bool {
  @order_expiry() is some(expiry) and now < expiry
}

pub fn Robot.stuck_at(self) -> Cell? {
  if @reading is some(last) and last.status is :stuck { last.position } else { none }
}

pub type Condition = never_seen | ready | paused | stuck | silent
pub Condition is Json

// A stuck robot is taken to be stuck until it says otherwise, even if its battery runs out.
pub fn Robot.condition(self, now: Moment) -> Condition {
  last = @reading else return :never_seen
  match last.status {
    :stuck => :stuck
    _ if not @is_in_contact(now) => :silent
    :paused => :paused
    :ready => :ready
  }
}
