// Reconstructs a casting at the size of a real scan, without smoothing, with it, and with half of
// the rays confirmed. The argument is the grid's side, by default 128, and there are as many views
// as that, each of as many rays.

import interiors { Bounds, Grid, Options, Point, Ray }
import math { pi }
import random

fn main() -> u8 {
  side = if Env.args() is [word] {
    word.to_int() else panic("the side isn't a number")
  } else {
    128
  }

  grid = Grid.new(side, side, Point.new(-1.0, -1.0), Point.new(1.0, 1.0))
  truth = List.filled_by(grid.cell_count(), at => density(grid.center(at % side, at / side)))
  rays = List.filled_by(side * side, at => ray_of(at / side, at % side, side))

  var rng = random.new(1)
  var totals = rays.map(ray => {
    math.sum_of(interiors.crossings(grid, ray), it => it.length * truth[it.cell])
      + 0.001 * rng.normal()
  })

  misread = List.filled_by(10, i => Size(i * rays.size / 10 + side / 3))
  for at in misread { totals[at] += 0.5 }
  confirmed = List.filled_by(rays.size / 2, half => 2 * half).filter(at => not misread.has(at))

  var seconds = List<F64>()
  (plain, smoothed) = (Options {}, Options { smoothing: 0.5 })
  for options in [plain, smoothed, plain, smoothed, Options { confirmed }] {
    start = Clock.monotonic()
    found = interiors.reconstruct(grid, rays, totals, Bounds { low: 0.0, high: 2.0 }, [], options)
    took = Clock.monotonic() - start
    error = math.sum_of_pairs(
      found.cells,
      truth,
      (cell, value) => ((cell.value() else F64.nan()) - value).abs(),
    ) / F64(truth.size)
    Console.print("{rays.size} rays, {options.confirmed.size} confirmed, at {options.smoothing}")
    Console.print("took {took}, best pass {found.best_pass}")
    Console.print("mean error {error.to_fixed(4)}, disagreeing {found.disagreeing}")
    if not (error < 0.03 and found.disagreeing == misread) { return 1 }
    if options.confirmed.any(at => found.rays[at].role != :fitted) { return 1 }
    seconds.push(took.float_seconds())
  }

  // Smoothing is timed twice, since a shared machine's speed can halve from one run to the next.
  if min(seconds[1] / seconds[0], seconds[3] / seconds[2]) <= 2.0 { 0 } else { 1 }
}

fn density(at: Point) -> F64 {
  if (at.x - 0.3).hypot(at.y + 0.2) < 0.1 { return 0.0 }
  if at.x.hypot(at.y) < 0.85 { 1.0 } else { 0.0 }
}

fn ray_of(view: Int, detector: Int, side: Int) -> Ray {
  angle = pi * F64(view) / F64(side)
  offset = F64(2 * detector + 1) / F64(side) - 1.0
  (x, y) = (-offset * angle.sin(), offset * angle.cos())
  (dx, dy) = (2.0 * angle.cos(), 2.0 * angle.sin())
  Ray { from: Point.new(x - dx, y - dy), to: Point.new(x + dx, y + dy) }
}
