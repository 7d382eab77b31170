// Reconstructs a casting at the size of a real scan, with every total of one view doubled.

import interiors { Bounds, Grid, Point, Ray }
import math { pi }

const side = 128
const failed_view = 49

// A disc adds its value to whatever it overlaps.
data Disc { x: F64, y: F64, radius: F64, value: F64 }

const casting: List<Disc> = [
  Disc { x: 0.0, y: 0.0, radius: 0.85, value: 1.0 },
  Disc { x: 0.3, y: -0.2, radius: 0.3, value: -0.7 },
  Disc { x: -0.35, y: 0.3, radius: 0.2, value: 1.0 },
]

fn main() -> u8 {
  var rays = List<Ray>(), totals = List<F64>()
  for view in 0..side {
    for detector in 0..side {
      (angle, offset) = (pi * F64(view) / F64(side), F64(2 * detector + 1) / F64(side) - 1.0)
      (x, y) = (-offset * angle.sin(), offset * angle.cos())
      (dx, dy) = (2.0 * angle.cos(), 2.0 * angle.sin())
      rays.push(Ray { from: Point.new(x - dx, y - dy), to: Point.new(x + dx, y + dy) })
      totals.push(shadow(angle, offset) * if view == failed_view { 2.0 } else { 1.0 })
    }
  }

  grid = Grid.new(side, side, Point.new(-1.0, -1.0), Point.new(1.0, 1.0))
  found = interiors.reconstruct(grid, rays, totals, Bounds { low: 0.0, high: 3.0 })
  caught = found.disagreeing.count(at => {
    at / side == failed_view and found.rays[at].role == :set_aside
  })

  truth = List.filled_by(grid.cell_count(), at => density(grid.center(at % side, at / side)))
  error = math.sum_of_pairs(
    found.cells,
    truth,
    (cell, value) => ((cell.value() else F64.nan()) - value).abs(),
  ) / F64(truth.size)

  Console.print("{caught} of the view's rays set aside, mean error {error.to_fixed(4)}")
  if caught >= 100 and error <= 0.04 { 0 } else { 1 }
}

fn shadow(angle: F64, offset: F64) -> F64 {
  math.sum_of(casting, disc => {
    miss = disc.y * angle.cos() - disc.x * angle.sin() - offset
    2.0 * disc.value * max(disc.radius * disc.radius - miss * miss, 0.0).sqrt()
  })
}

fn density(at: Point) -> F64 {
  inside = casting.filter(disc => (at.x - disc.x).hypot(at.y - disc.y) < disc.radius)
  math.sum_of(inside, disc => disc.value)
}
