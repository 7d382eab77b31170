// The range that the cells' values are kept in.

import ./problem { is_in_range }

// The lowest and highest value that a cell may be given. Leave a side out if it has no limit.
pub data Bounds { low: F64 = -F64.infinity(), high: F64 = F64.infinity() }

pub fn Bounds.is_valid(self) -> Bool {
  claim result
    == (@low <= @high
      and (-1e60 <= @low <= 1e60 or @low == -F64.infinity())
      and (-1e60 <= @high <= 1e60 or @high == F64.infinity()))

  @low <= @high
    and (is_in_range(@low) or @low == -F64.infinity())
    and (is_in_range(@high) or @high == F64.infinity())
}

pub spec fn Bounds.contain(self, values: [F64]) -> Bool {
  every value in values { @low <= value <= @high }
}

pub fn Bounds.limit(self, value: F64) -> F64 {
  claim if @low <= @high { @low <= result <= @high }

  // The limits on the input rule out overflow, which is the only way to get a NaN.
  if value.is_nan() { panic("a cell's value is NaN") }
  value.clamp(@low, @high)
}
