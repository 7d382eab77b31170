// Reconstructs a grid from totals that were measured along straight rays.

pub module

import ./src/coverage as coverages
import ./src/grid as grids
import ./src/problem
import ./src/tracing

pub type Grid = grids.Grid
pub type Point = grids.Point
pub type Problem = problem.Problem
pub type Ray = tracing.Ray
pub type Crossing = tracing.Crossing
pub type Coverage = coverages.Coverage

// Returns the ray's length in each cell that it passes through. Two cells share equally a stretch
// that runs along their border, and whatever is outside the grid is left out.
pub fn crossings(grid: Grid, ray: Ray) -> List<Crossing> fails Problem {
  check_rays([ray])
  tracing.crossings(grid, ray)
}

// Returns how well the rays see each cell, row by row. It needs no measurements, so it can be used
// to plan them.
pub fn coverage(grid: Grid, rays: [Ray]) -> List<Coverage> fails Problem {
  check_rays(rays)
  coverages.coverage(grid, rays)
}

fn check_rays(rays: [Ray]) fails Problem {
  if rays.find_where(ray => not ray.is_in_range()) is some(at) { fail :bad_ray(at) }
}
