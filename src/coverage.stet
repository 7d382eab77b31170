// Maps how well the rays see each cell, and from which directions they don't.

import math { pi }
import ./grid { Grid }
import ./tracing { Crossing, Ray, crossings, is_crossed }

// Angles are in radians, turning from the x axis toward the y axis. Opposite directions are the
// same, so they go from 0 up to pi.
pub data Coverage {
  // How many rays cross the cell, and their combined length inside it.
  rays: Size,
  length: F64,

  // The widest range of directions that has none of those rays. It's pi if they're all parallel or
  // there are none, pi/2 for two at right angles, and near 0 for a cell that's seen from all round.
  widest_gap: F64,

  // The middle of that gap, which is the direction in which another ray would help the most.
  missing_direction: F64,
}

// The rays that have crossed one cell so far. They arrive in order of direction.
type Sweep {
  rays: Size = 0,
  length: F64 = 0.0,
  first: F64 = 0.0,
  last: F64 = 0.0,
  gap_start: F64 = 0.0,
  gap: F64 = 0.0,
}

// Returns each cell's coverage, row by row.
pub fn coverage(grid: Grid, rays: [Ray]) -> List<Coverage> {
  require rays.all(ray => ray.is_in_range())

  claim result.size == grid.cell_count()
  claim every cell, seen in result { (seen.rays > 0) == is_crossed(grid, rays, cell) }

  var sweeps = List.filled(grid.cell_count(), Sweep {})
  in_order = rays.sorted_by(ray => ray.direction())
  for done, ray in in_order {
    invariant every cell, sweep in sweeps {
      (sweep.rays > 0) == is_crossed(grid, in_order[..done], cell)
    }

    add_ray(edit sweeps, crossings(grid, ray), ray.direction())
  }

  sweeps.map(sweep => sweep.finish())
}

fn add_ray(edit sweeps: [Sweep], crossed: [Crossing], direction: F64) {
  claim every cell, sweep in sweeps {
    (sweep.rays > 0)
      == ((old sweeps)[cell].rays > 0 or any crossing in crossed { crossing.cell == cell })
  }

  for crossing in crossed { sweeps[crossing.cell].add(direction, crossing.length) }
}

fn Sweep.add(edit self, direction: F64, length: F64) {
  if @rays == 0 {
    @first = direction
  } else if direction - @last > @gap {
    @gap_start = @last
    @gap = direction - @last
  }

  @last = direction
  @rays += 1
  @length += length
}

fn Sweep.finish(self) -> Coverage {
  // The directions form a circle, so there's one more gap, from the last round to the first.
  closing_gap = pi - (@last - @first)
  (start, widest_gap) = if closing_gap >= @gap { (@last, closing_gap) } else { (@gap_start, @gap) }
  missing_direction = (start + widest_gap / 2.0).floor_mod(pi)
  Coverage { rays: @rays, length: @length, widest_gap, missing_direction }
}
