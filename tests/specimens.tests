// A grid with its rays and their totals, and ways to spoil those totals, for the tests.

import interiors { Bounds, Grid, Known, Options, Point, Ray, Reconstruction, reconstruct }
import math
import ./surveys { Disc, measure_discs, positive, ray, rays_with }

pub data Specimen { grid: Grid, rays: List<Ray>, totals: List<F64> }

// Makes a row of unit cells, with an upright ray at each x that reads the total beside it.
pub fn row_of(columns: Int, measured: [(F64, F64)]) -> Specimen {
  Specimen {
    grid: Grid.new(columns, 1, Point.new(0.0, 0.0), Point.new(F64(columns), 1.0)),
    rays: measured.map(((x, _)) => ray(x, 0.0, x, 1.0)),
    totals: measured.map(((_, total)) => total),
  }
}

pub fn Specimen.mistyped(self, at: Size, factor: F64) -> Specimen {
  var totals = copy @totals
  totals[at] *= factor
  Specimen { ..self, totals }
}

// Overwrites the totals at these positions.
pub fn Specimen.with_total(self, readings: [Size], total: F64) -> Specimen {
  var totals = copy @totals
  for at in readings { totals[at] = total }
  Specimen { ..self, totals }
}

// Lists another ray, with this total.
pub fn Specimen.with_ray(self, line: Ray, total: F64) -> Specimen {
  Specimen { ..self, rays: @rays + [line], totals: @totals + [total] }
}

pub fn Specimen.read_again(self, at: Size, total: F64) -> Specimen { @with_ray(@rays[at], total) }

// Returns exact totals, with no grid, for the specimen with a disc added to it.
pub fn Specimen.with_disc(self, disc: Disc) -> Specimen {
  extra = measure_discs([disc], @rays)
  Specimen { ..self, totals: List.filled_by(@rays.size, at => @totals[at] + extra[at]) }
}

pub fn Specimen.picture(
  self,
  bounds: Bounds = positive,
  known: [Known] = [],
  options: Options = Options {},
) -> Reconstruction {
  reconstruct(@grid, @rays, @totals, bounds, known, options)
}

// Says whether these rays, and no others, are both named and set aside.
pub fn blames(found: Reconstruction, rays: [Size]) -> Bool {
  found.disagreeing == rays and rays_with(found, :set_aside) == rays
}

pub fn Specimen.shares_a_free_cell(self, at: Size, known: [Known]) -> Bool {
  seen = interiors.coverage(@grid, @rays)
  interiors.crossings(@grid, @rays[at]).any(crossing => {
    seen[crossing.cell].rays > 1
      and not known.any(it => @grid.index(it.column, it.row) == crossing.cell)
  })
}

// These follow the words of NOTES.md, and share only `crossings` with the code.

pub fn Specimen.total_at(self, at: Size, bound: F64, known: [Known]) -> F64 {
  math.sum_of(interiors.crossings(@grid, @rays[at]), crossing => {
    given = known.first_where(it => @grid.index(it.column, it.row) == crossing.cell)
    crossing.length * (given?.value else bound)
  })
}

pub fn Specimen.typical_total(self, high: F64, known: [Known]) -> F64 { @size_at(5, high, known) }

pub fn Specimen.large_total(self, high: F64, known: [Known]) -> F64 { @size_at(9, high, known) }

fn Specimen.size_at(self, tenths: Int, high: F64, known: [Known]) -> F64 {
  var sizes = List<F64>()
  for at, total in @totals {
    greatest = @total_at(at, high, known)
    if total != 0.0 and not (greatest > 0.0 and total > 2.0 * greatest) { sizes.push(total.abs()) }
  }

  if sizes.is_empty() { 0.0 } else { sizes.sorted_by(it => it)[(sizes.size - 1) * tenths / 10] }
}
