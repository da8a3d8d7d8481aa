// Limits the work of one combination. It counts steps and not time, so that the same inputs are
// always refused or always answered. costs.stet says how many each kind of work takes.

pub type Budget { pub readonly steps: Size }
pub data TooMuchWork {}

pub fn Budget.new(steps: Size) -> Budget { Budget { steps } }

// A step stands for up to about 3 bytes that are kept, or 15 nanoseconds.
pub fn Budget.spend(edit self, steps: i128) fails TooMuchWork {
  require steps >= 0

  if steps > @steps { fail TooMuchWork {} }
  @steps = Size(@steps - steps)
}
