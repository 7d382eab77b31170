// Reconstructs a casting at the size of a real scan, without smoothing, with it, and with half of
// the rays confirmed. The argument is the grid's side, by default 128, and there are as many views
// as that, each of as many rays.

import interiors { Bounds, Options }
import ../tests/surveys {
  Disc, mean_distance, measure_cells, picture_of, square, values_of, views, with_noise,
}

const hollow_casting: List<Disc> = [
  Disc { x: 0.0, y: 0.0, radius: 0.85, value: 1.0 },
  Disc { x: 0.3, y: -0.2, radius: 0.1, value: -1.0 },
]

fn main() -> u8 {
  side = if Env.args() is [word] {
    word.to_int() else panic("the side isn't a number")
  } else {
    128
  }

  (grid, rays) = (square(side), views(side, side))
  truth = picture_of(hollow_casting, grid)
  var totals = with_noise(measure_cells(grid, truth, rays), 0.001, 1)
  misread = List.filled_by(10, i => Size(i * rays.size / 10 + side / 3))
  for at in misread { totals[at] += 0.5 }
  confirmed = List.filled_by(rays.size / 2, half => 2 * half).filter(at => not misread.has(at))

  var seconds = List<F64>()
  (plain, smoothed) = (Options {}, Options { smoothing: 0.5 })
  for options in [plain, smoothed, plain, smoothed, Options { confirmed }] {
    start = Clock.monotonic()
    found = interiors.reconstruct(grid, rays, totals, Bounds { low: 0.0, high: 2.0 }, [], options)
    took = Clock.monotonic() - start
    error = mean_distance(values_of(found), truth)
    Console.print("{rays.size} rays, {options.confirmed.size} confirmed, at {options.smoothing}")
    Console.print("took {took}, best pass {found.best_pass}")
    Console.print("mean error {error.to_fixed(4)}, disagreeing {found.disagreeing}")
    if not (error < 0.03 and found.disagreeing == misread) { return 1 }
    if options.confirmed.any(at => found.rays[at].role != :fitted) { return 1 }
    seconds.push(took.float_seconds())
  }

  // Smoothing is timed twice, since a shared machine's speed can halve from one run to the next.
  if min(seconds[1] / seconds[0], seconds[3] / seconds[2]) <= 2.0 { 0 } else { 1 }
}
