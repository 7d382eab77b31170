// Reconstructs a casting at the size of a real scan, with every total of one view doubled.

import interiors { Bounds }
import ../tests/surveys {
  casting, mean_distance, measure_discs, picture_of, square, values_of, views,
}

const side = 128
const failed_view = 49

fn main() -> u8 {
  (grid, rays) = (square(side), views(side, side))
  var totals = measure_discs(casting, rays)
  for at in failed_view * side..(failed_view + 1) * side { totals[at] *= 2.0 }

  found = interiors.reconstruct(grid, rays, totals, Bounds { low: 0.0, high: 3.0 })
  caught = found.disagreeing.count(at => {
    at / side == failed_view and found.rays[at].role == :set_aside
  })

  error = mean_distance(values_of(found), picture_of(casting, grid))
  Console.print("{caught} of the view's rays set aside, mean error {error.to_fixed(4)}")
  if caught >= 100 and error <= 0.04 { 0 } else { 1 }
}
