// Made-up objects and surveys, which all lie in the square from -1 to 1. This isn't a .tests file,
// so that the scripts in test/ can use it too.

import interiors { Bounds, Grid, Point, Ray, Reconstruction, Role }
import math { pi }
import random

// A disc adds its value to whatever it overlaps.
pub data Disc { x: F64, y: F64, radius: F64, value: F64 }

pub const casting: List<Disc> = [
  Disc { x: 0.0, y: 0.0, radius: 0.85, value: 1.0 },
  Disc { x: 0.3, y: -0.2, radius: 0.3, value: -0.7 },
  Disc { x: -0.35, y: 0.3, radius: 0.2, value: 1.0 },
]

pub const positive = Bounds { low: 0.0 }

pub fn square(side: Int) -> Grid {
  Grid.new(side, side, Point.new(-1.0, -1.0), Point.new(1.0, 1.0))
}

pub fn ray(x0: F64, y0: F64, x1: F64, y1: F64) -> Ray {
  Ray { from: Point.new(x0, y0), to: Point.new(x1, y1) }
}

// Sets of parallel rays, evenly spread over a half turn.
pub fn views(count: Size, rays_in_each: Size) -> List<Ray> {
  List.filled_by(count * rays_in_each, at => {
    angle = pi * F64(at / rays_in_each) / F64(count)
    offset = F64(2 * (at % rays_in_each) + 1) / F64(rays_in_each) - 1.0
    (x, y) = (-offset * angle.sin(), offset * angle.cos())
    (dx, dy) = (2.0 * angle.cos(), 2.0 * angle.sin())
    ray(x - dx, y - dy, x + dx, y + dy)
  })
}

// A ray between each pair of sensors, which are evenly spaced round a circle of radius 1.
pub fn ring(sensors: Size) -> List<Ray> {
  var rays = List<Ray>()
  for a in 0..sensors {
    for b in 0..a {
      (from, to) = (2.0 * pi * (F64(a) / F64(sensors)), 2.0 * pi * (F64(b) / F64(sensors)))
      rays.push(ray(from.cos(), from.sin(), to.cos(), to.sin()))
    }
  }

  rays
}

// Measures the discs by the formula for a chord, with no grid. Each ray has to go right through.
pub fn measure_discs(discs: [Disc], rays: [Ray]) -> List<F64> {
  rays.map(line => math.sum_of(discs, disc => {
    (dx, dy) = (line.to.x - line.from.x, line.to.y - line.from.y)
    miss = ((disc.x - line.from.x) * dy - (disc.y - line.from.y) * dx) / dx.hypot(dy)
    2.0 * disc.value * max(disc.radius * disc.radius - miss * miss, 0.0).sqrt()
  }))
}

pub fn measure_cells(grid: Grid, values: [F64], rays: [Ray]) -> List<F64> {
  rays
    .map(line => interiors.crossings(grid, line).map(it => it.length * values[it.cell]))
    .map(parts => math.sum(parts))
}

pub fn with_noise(totals: [F64], deviation: F64, seed: Int) -> List<F64> {
  var rng = random.new(seed)
  totals.map(total => total + deviation * rng.normal())
}

// Returns the discs' value at the center of each cell.
pub fn picture_of(discs: [Disc], grid: Grid) -> List<F64> {
  List.filled_by(grid.cell_count(), at => {
    center = grid.center(at % grid.columns, at / grid.columns)
    inside = discs.filter(disc => (center.x - disc.x).hypot(center.y - disc.y) < disc.radius)
    math.sum_of(inside, disc => disc.value)
  })
}

// An unknown cell is NaN here, so that it spoils any sum that uses it.
pub fn values_of(found: Reconstruction) -> List<F64> {
  found.cells.map(cell => cell.value() else F64.nan())
}

pub fn rays_with(found: Reconstruction, role: Role) -> List<Size> {
  List.filled_by(found.rays.size, at => Size(at)).filter(at => found.rays[at].role == role)
}

pub fn mean_distance(a: [F64], b: [F64]) -> F64 {
  math.sum_of_pairs(a, b, (x, y) => (x - y).abs()) / F64(a.size)
}
