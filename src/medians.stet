// Medians and percentiles, which a few extreme numbers can't move.

import sorted

// Returns the lower of the two middle numbers if their count is even, and 0 if there are none.
pub fn median(take numbers: List<F64>) -> F64 { percentile(numbers, 50) }

pub fn percentile(take numbers: List<F64>, percent: Int) -> F64 {
  require 0 <= percent <= 100

  if numbers.is_empty() { return 0.0 }
  at = (numbers.size - 1) * percent / 100
  sorted.select_nth(edit numbers, at, (a, b) => a < b)
  numbers[at]
}
