// A robot, and what its work costs it.
import json { Json }

pub type RobotId = Int where 1 <= it <= 1_000_000_000
pub type RobotName = Text where 1 <= it.size <= 100

// A quantity of charge or of water.
pub type Amount = Int where 0 <= it <= 1_000_000_000
pub type PositiveAmount = Int where 1 <= it <= 1_000_000_000

// The figures that a robot's work is estimated from.
pub data Usage is Json {
  drive_mwh: PositiveAmount,  // to move by one cell
  clean_mwh: Amount,          // to clean one cell, on top of driving to it
  water_ml: Amount,           // to clean one cell, which is 0 for a dry machine
  reserve_mwh: Amount,        // what has to be left when it gets back to a dock
}

pub data Robot { name: RobotName, usage: Usage }
