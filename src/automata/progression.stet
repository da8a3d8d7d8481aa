// Evenly spaced numbers. Unlike a range, they always rise, and both ends are among them.

import ../syntax/range { Number, Step }

pub data Progression { low: Number, high: Number, step: Step } where low <= high

// Returns the numbers from `low` to `high`, or none if there aren't any.
pub fn Progression.within(self, low: Number, high: Number) -> Progression? {
  first = if low <= @low { @low } else { low + (@low - low).floor_mod(@step) }
  last = if high >= @high { @high } else { high - (high - @high).floor_mod(@step) }
  if first > last { return none }
  Progression { low: first, high: last, step: @step }
}

pub fn Progression.of(value: Number) -> Progression {
  Progression { low: value, high: value, step: 1 }
}

pub fn Progression.size(self) -> Int { (@high - @low) / @step + 1 }

// Returns none if they'd be too large for a range.
pub fn Progression.shifted(self, by: Number) -> Progression? {
  Progression { ..self, low: try Number.of(@low + by), high: try Number.of(@high + by) }
}

pub fn Progression.without_last(self) -> Progression? {
  if @low < @high { @within(@low, @high - 1) } else { none }
}

// Returns the numbers of both, if the later ones carry on evenly from these.
pub fn Progression.joined(self, later: Progression) -> Progression? {
  step = try Step.of(later.low - @high)
  if (@low < @high and @step != step) or (later.low < later.high and later.step != step) {
    return none
  }

  Progression { low: @low, high: later.high, step }
}
