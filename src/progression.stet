// Evenly spaced numbers. Unlike a range, they always rise, and both ends are among them.

import ./range { Number, Step }

pub data Progression { low: Number, high: Number, step: Step }

// Returns the numbers from `low` to `high`, or none if there aren't any.
pub fn Progression.within(self, low: Number, high: Number) -> Progression? {
  first = if low <= @low { @low } else { low + (@low - low).floor_mod(@step) }
  last = if high >= @high { @high } else { high - (high - @high).floor_mod(@step) }
  if first > last { return none }
  Progression { low: first, high: last, step: @step }
}
