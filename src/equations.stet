// Pairs a ray's footprint with a total that the picture should give it.

import ./footprints { Footprint }

// The total is one reading's, or the mean of several. A footprint has none of its own.
pub data Equation { footprint: read Footprint, total: F64 }

pub fn Equation.mismatch(self, values: [F64]) -> F64 { @total - @footprint.predict(values) }

// Returns the value that would match the total if all the ray's free cells had it, if there are
// any.
pub fn Equation.mean_value(self) -> F64? {
  if @footprint.cells.is_empty() { return none }
  (@total - @footprint.known_part) / @footprint.free_length
}
