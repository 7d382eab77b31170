// Pairs a ray's footprint with a total that the picture should give it.

import ./bounds { Bounds }
import ./footprints { Footprint }

// A flaw or noise may put a total a little outside what the bounds allow, but not by this factor.
const bounds_factor = 2.0

// The total is one reading's, or the mean of several. A footprint has none of its own.
pub data Equation { footprint: read Footprint, total: F64 }

pub fn Equation.mismatch(self, values: [F64]) -> F64 { @total - @footprint.predict(values) }

// Returns the value that would match the total if all the ray's free cells had it, if there are
// any.
pub fn Equation.mean_value(self) -> F64? {
  if @footprint.cells.is_empty() { return none }
  (@total - @footprint.known_part) / @footprint.free_length
}

pub fn Equation.is_far_below(self, bounds: Bounds) -> Bool {
  least = @footprint.total_at(bounds.low)
  least > 0.0 and @total < least / bounds_factor
}

pub fn Equation.is_far_above(self, bounds: Bounds) -> Bool {
  greatest = @footprint.total_at(bounds.high)
  greatest > 0.0 and @total > bounds_factor * greatest
}

// Returns the mismatch that would be left if all the ray's free cells did their best within the
// bounds. It's 0 if there are none.
pub fn Equation.miss_beyond(self, bounds: Bounds) -> F64 {
  needed = @mean_value() else return 0.0
  (needed - needed.clamp(bounds.low, bounds.high)).abs() * @footprint.free_length
}
