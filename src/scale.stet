// Measures how large a survey's totals are, so that the limits on them suit any units.

import ./bounds { Bounds }
import ./equations { Equation }
import ./medians { median, percentile }

pub data Scale {
  typical_total: F64,

  // This isn't the very largest, so that a few wild totals can't set it.
  large_total: F64,
}

// There's an equation for each reading. Rays that only cross empty space are left out, and so are
// totals far above the bounds, since there may be any number of either.
pub fn Scale.new(equations: [Equation], bounds: Bounds) -> Scale {
  sizes = equations.filter_map(equation => {
    if equation.total == 0.0 or equation.is_far_above(bounds) { return none }
    equation.total.abs()
  })

  Scale { typical_total: median(sizes), large_total: percentile(sizes, 90) }
}
