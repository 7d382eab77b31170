// A made-up trunk with a ring of sensors, for the tests.

import interiors { Bounds, Cell, Grid, Known, Options, Point, Ray, Reconstruction, reconstruct }
import math
import ./surveys { Disc, measure_cells, measure_discs, ray, rays_with, ring }

pub const sound_wood = 0.6
pub const positive = Bounds { low: 0.0 }
pub const wood = Bounds { low: 0.4, high: 3.0 }
pub const rot = Disc { x: 0.08, y: 0.06, radius: 0.1, value: 1.5 - sound_wood }

pub data Trunk { grid: Grid, rays: List<Ray>, totals: List<F64> }

pub fn Trunk.new(sensors: Size, side: Int) -> Trunk {
  rays =
    ring(sensors).map(it => ray(0.3 * it.from.x, 0.3 * it.from.y, 0.3 * it.to.x, 0.3 * it.to.y))

  Trunk {
    grid: Grid.new(side, side, Point.new(-0.3, -0.3), Point.new(0.3, 0.3)),
    totals: rays.map(it => sound_wood * (it.to.x - it.from.x).hypot(it.to.y - it.from.y)),
    rays,
  }
}

pub fn Trunk.mistyped(self, at: Size, factor: F64) -> Trunk {
  var totals = copy @totals
  totals[at] *= factor
  Trunk { ..self, totals }
}

pub fn Trunk.reading(self, rays: [Size], total: F64) -> Trunk {
  var totals = copy @totals
  for at in rays { totals[at] = total }
  Trunk { ..self, totals }
}

// Lists one ray again, with this total.
pub fn Trunk.read_again(self, at: Size, total: F64) -> Trunk {
  Trunk { ..self, rays: @rays + [@rays[at]], totals: @totals + [total] }
}

// Returns exact totals for sound wood in which one cell has another value.
pub fn Trunk.flawed(self, column: Int, row: Int, value: F64) -> Trunk {
  var truth = List.filled(@grid.cell_count(), sound_wood)
  truth[@grid.index(column, row)] = value
  Trunk { ..self, totals: measure_cells(@grid, truth, @rays) }
}

// Returns exact totals, with no grid, for the trunk with a disc added to it.
pub fn Trunk.with_disc(self, disc: Disc) -> Trunk {
  extra = measure_discs([disc], @rays)
  Trunk { ..self, totals: List.filled_by(@rays.size, at => @totals[at] + extra[at]) }
}

pub fn Trunk.picture(
  self,
  bounds: Bounds = positive,
  known: [Known] = [],
  options: Options = Options {},
) -> Reconstruction {
  reconstruct(@grid, @rays, @totals, bounds, known, options)
}

// Returns the position in a ring of the ray between two sensors.
pub fn between(lower: Size, higher: Size) -> Size { higher * (higher - 1) / 2 + lower }

pub fn is_sound(cell: Cell) -> Bool {
  cell is :estimated(value) and (value - sound_wood).abs() <= 0.001
}

pub fn is_all_sound(found: Reconstruction) -> Bool {
  found.cells.all(cell => cell is not :estimated(_) or is_sound(cell))
}

// Says whether these rays, and no others, are both named and set aside.
pub fn blames(found: Reconstruction, rays: [Size]) -> Bool {
  found.disagreeing == rays and rays_with(found, :set_aside) == rays
}

pub fn shares_a_free_cell(trunk: Trunk, at: Size, known: [Known]) -> Bool {
  seen = interiors.coverage(trunk.grid, trunk.rays)
  interiors.crossings(trunk.grid, trunk.rays[at]).any(crossing => {
    seen[crossing.cell].rays > 1
      and not known.any(it => trunk.grid.index(it.column, it.row) == crossing.cell)
  })
}

// Returns the positions in a ring of one sensor's rays, in rising order.
pub fn rays_of(sensor: Size, sensors: Size) -> List<Size> {
  List
    .filled_by(sensors, other => other)
    .filter(other => other != sensor)
    .map(other => between(min(other, sensor), max(other, sensor)))
}

// These follow the words of NOTES.md, and share only `crossings` with the code.

pub fn Trunk.total_at(self, at: Size, bound: F64, known: [Known]) -> F64 {
  math.sum_of(interiors.crossings(@grid, @rays[at]), crossing => {
    given = known.first_where(it => @grid.index(it.column, it.row) == crossing.cell)
    crossing.length * (given?.value else bound)
  })
}

pub fn Trunk.typical_total(self, high: F64, known: [Known]) -> F64 { @size_at(5, high, known) }

pub fn Trunk.large_total(self, high: F64, known: [Known]) -> F64 { @size_at(9, high, known) }

fn Trunk.size_at(self, tenths: Int, high: F64, known: [Known]) -> F64 {
  var sizes = List<F64>()
  for at, total in @totals {
    greatest = @total_at(at, high, known)
    if total != 0.0 and not (greatest > 0.0 and total > 2.0 * greatest) { sizes.push(total.abs()) }
  }

  if sizes.is_empty() { 0.0 } else { sizes.sorted_by(it => it)[(sizes.size - 1) * tenths / 10] }
}
