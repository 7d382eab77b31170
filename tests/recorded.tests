// Results that were recorded bit for bit, so that a change that isn't meant to alter them can't.

import interiors { Bounds, Known, Options, Reconstruction, reconstruct }
import random
import ./surveys { measure_cells, ray, square }

// Makes a survey with noise, a few bad totals and known cells. The fewer its rays, the more cells
// are unknown.
fn survey_of(seed: Int, ray_count: Size, bounds: Bounds, options: Options) -> Reconstruction {
  var rng = random.new(seed)
  rays = List.filled_by(ray_count, _ => {
    ends = List.filled_by(4, _ => 2.0 * rng.float() - 1.0)
    ray(ends[0], ends[1], ends[2], ends[3])
  })

  truth = List.filled_by(64, at => if at % 8 < 3 and at / 8 > 2 { 2.0 } else { 1.0 })
  var totals = measure_cells(square(8), truth, rays).map(total => total + 0.02 * rng.float())
  for at, factor in [0.0, 3.0, 1000.0] { totals[at] *= factor }

  known = [9, 10, 40].map(at => Known { column: at % 8, row: at / 8, value: truth[at] })
  reconstruct(square(8), rays, totals, bounds, known, options)
}

// Sums up every bit of the result, apart from the coverage, which no fit has a part in.
fn checksum(found: Reconstruction) -> u64 {
  numbers = found.cells.map(cell => cell.value() else -1.0)
    + found.rays.flat_map(it => [F64(Int(it.role)), it.predicted])
    + found.disagreeing.map(at => F64(at))
    + found.withheld_errors
    + [F64(found.best_pass)]

  var sum: u64 = 0
  for number in numbers { sum = sum *% 1_000_003 +% number.bits() }
  sum
}

test "four surveys with no smoothing give their recorded results, to the last bit" {
  (ray_count, bounds, options, recorded) = each(
    (150, Bounds { low: 0.5, high: 3.0 }, Options {}, "15895905046339044442"),
    (40, Bounds { low: 0.0 }, Options { relaxation: 0.4, seed: 7 }, "6674823328377237410"),
    (12, Bounds {}, Options { relaxation: 1.7, withheld_share: 0.0 }, "10598658477899196281"),
    (
      80,
      Bounds { low: 1.0, high: 1.5 },
      Options { passes: 3, max_refits: 0 },
      "17852528272802131079",
    ),
  )

  expect "{checksum(survey_of(1, ray_count, bounds, options))}" == recorded
}

test "two smoothed surveys give their recorded results, to the last bit" {
  (ray_count, options, recorded) = each(
    (150, Options { smoothing: 0.5 }, "11652227045255067082"),
    (40, Options { smoothing: 1.0, withheld_share: 0.6, seed: 3 }, "8538212373490072223"),
  )

  expect "{checksum(survey_of(2, ray_count, Bounds { low: 0.5, high: 3.0 }, options))}" == recorded
}
