// A made-up trunk with a ring of sensors, for the tests.

import interiors { Bounds, Cell, Grid, Point, Reconstruction }
import ./specimens { Specimen }
import ./surveys { Disc, measure_cells, ray, ring }

pub const sound_wood = 0.6
pub const wood = Bounds { low: 0.4, high: 3.0 }
pub const rot = Disc { x: 0.08, y: 0.06, radius: 0.1, value: 1.5 - sound_wood }

pub fn sound_trunk(sensors: Size, side: Int) -> Specimen {
  rays =
    ring(sensors).map(it => ray(0.3 * it.from.x, 0.3 * it.from.y, 0.3 * it.to.x, 0.3 * it.to.y))

  Specimen {
    grid: Grid.new(side, side, Point.new(-0.3, -0.3), Point.new(0.3, 0.3)),
    totals: rays.map(it => sound_wood * (it.to.x - it.from.x).hypot(it.to.y - it.from.y)),
    rays,
  }
}

// Returns exact totals for sound wood in which one cell has another value.
pub fn with_flaw(trunk: Specimen, column: Int, row: Int, value: F64) -> Specimen {
  var truth = List.filled(trunk.grid.cell_count(), sound_wood)
  truth[trunk.grid.index(column, row)] = value
  Specimen { ..trunk, totals: measure_cells(trunk.grid, truth, trunk.rays) }
}

// Returns the position in a ring of the ray between two sensors.
pub fn between(lower: Size, higher: Size) -> Size { higher * (higher - 1) / 2 + lower }

pub fn is_sound(cell: Cell) -> Bool {
  cell is :estimated(value) and (value - sound_wood).abs() <= 0.001
}

pub fn is_all_sound(found: Reconstruction) -> Bool {
  found.cells.all(cell => cell is not :estimated(_) or is_sound(cell))
}

// Returns the positions in a ring of one sensor's rays, in rising order.
pub fn rays_of(sensor: Size, sensors: Size) -> List<Size> {
  List
    .filled_by(sensors, other => other)
    .filter(other => other != sensor)
    .map(other => between(min(other, sensor), max(other, sensor)))
}
