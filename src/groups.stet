// Sorts rays into groups by direction, and orders the groups so that each is far from the last.
// Rays of nearly the same direction say nearly the same thing, so a solver that took them in order
// would need many more passes.

// Splits some rays' positions into at most `wanted` groups of about equal size, or one group if
// that's 0. `direction` gives the angle of the ray at a position.
pub fn well_separated(
  positions: [Size],
  wanted: Size,
  direction: fn(Size) -> F64,
) -> List<List<Size>> {
  // The count is a Fibonacci number and the stride is the one before it. They have no common
  // factor, so every group gets a turn, and each step is close to the golden angle.
  var stride = 1, count = 1
  while stride + count <= min(wanted, positions.size) { (stride, count) = (count, stride + count) }

  in_order = positions.sorted_by(at => direction(at))
  List.filled_by(count, turn => {
    group = turn * stride % count
    copy in_order[group * positions.size / count..(group + 1) * positions.size / count]
  })
}
