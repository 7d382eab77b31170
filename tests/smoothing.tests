// What smoothing does for a trunk with few sensors, and which cells take part in it.

import interiors { Bounds, Grid, Known, Options, Point, Reconstruction, reconstruct }
import math
import random
import ./specimens { Specimen, blames }
import ./surveys { Disc, measure_cells, ray, square, views }
import ./trunks { is_sound, rays_of, rot, sound_trunk, sound_wood, wood }

fn Specimen.smoothed(self, smoothing: F64 = 0.5, seed: Int = 0) -> Reconstruction {
  @picture(wood, options: Options { smoothing, seed })
}

// Returns the estimates of the cells whose centers are wanted.
fn Specimen.estimates(self, found: Reconstruction, is_wanted: fn(Point) -> Bool) -> List<F64> {
  var values = List<F64>()
  for at, cell in found.cells {
    center = @grid.center(at % @grid.columns, at / @grid.columns)
    if cell is :estimated(value) and is_wanted(center) { values.push(value) }
  }

  values
}

// Returns the mean error in the sound wood that's well clear of the disc.
fn Specimen.haze(self, found: Reconstruction, disc: Disc = rot) -> F64 {
  values = @estimates(found, it => {
    it.x.hypot(it.y) < 0.3 and (it.x - disc.x).hypot(it.y - disc.y) > disc.radius + 0.03
  })

  math.sum_of(values, value => (value - sound_wood).abs()) / F64(values.size)
}

// Returns the mean of the cells that are well inside the disc.
fn Specimen.core(self, found: Reconstruction, disc: Disc = rot) -> F64 {
  values = @estimates(found, it => (it.x - disc.x).hypot(it.y - disc.y) <= disc.radius - 0.02)
  math.sum(values) / F64(values.size)
}

test "with 12 sensors, the speckle clears and the rot stands out" {
  (trunk, seed) = (sound_trunk(12, 20).with_disc(rot), each(0..10))
  (found, plain) = (trunk.smoothed(seed: seed), trunk.smoothed(0.0, seed))
  expect trunk.haze(found) <= 0.035 and trunk.core(found) >= 1.3
  expect trunk.haze(plain) > 0.09 and trunk.core(plain) < 1.13

  expect found.cells.count(cell => cell == :unknown) == 68 and found.coverage == plain.coverage
  expect found.cells.map(cell => cell == :unknown) == plain.cells.map(cell => cell == :unknown)
}

test "with 24 sensors, the rot keeps its true value" {
  trunk = sound_trunk(24, 16).with_disc(rot)
  found = trunk.smoothed(seed: each(0..10))
  expect trunk.haze(found) <= 0.02 and 1.45 <= trunk.core(found) <= 1.55
}

test "a doubled total is named on at least 100 of the 120 rays of 16 sensors" {
  set_time_limit(120s)
  trunk = sound_trunk(16, 20).with_disc(rot)
  rays = List.filled_by(120, at => Size(at))
  expect rays.count(at => trunk.mistyped(at, 2.0).smoothed().disagreeing.has(at)) >= 100
}

test "a flaw of four cells keeps its place, and no ray is blamed for it" {
  sound = sound_trunk(24, 16)
  flaw = [(5, 9), (6, 9), (5, 10), (6, 10)].map(((column, row)) => sound.grid.index(column, row))
  truth = List.filled_by(256, at => if flaw.has(at) { 3.0 } else { sound_wood })
  found = Specimen { ..sound, totals: measure_cells(sound.grid, truth, sound.rays) }.smoothed()

  values = found.cells.map(cell => cell.value() else 0.0)
  for at in flaw { expect values.count(value => value >= values[at]) <= 4 }
  expect math.sum_of(flaw, at => values[at]) / 4.0 >= 1.3 and found.disagreeing == []
}

test "a sound trunk stays uniform, even with a dead sensor" {
  dead = each(List<Size>(), rays_of(3, 12))
  found = sound_trunk(12, 12).with_total(dead, 0.0).smoothed(each(0.5, 1.0))
  expect blames(found, dead) and found.cells.count(cell => is_sound(cell)) == 132
}

test "cells that no ray links don't draw each other" {
  grid = Grid.new(5, 1, Point.new(0.0, 0.0), Point.new(5.0, 1.0))
  rays = [0.5, 1.5, 2.5, 4.5].map(x => ray(x, 0.0, x, 1.0))
  (bounds, options) = (Bounds { low: 0.0, high: 1000.0 }, Options { smoothing: 1.0 })
  found = reconstruct(grid, rays, [1.0, 100.0, 1.0, 5.0], bounds, [], options)
  expect found.cells
    == [:estimated(1.0), :estimated(100.0), :estimated(1.0), :unknown, :estimated(5.0)]
  expect found.disagreeing == []
}

test "a known cell doesn't draw its neighbors" {
  grid = Grid.new(3, 1, Point.new(0.0, 0.0), Point.new(3.0, 1.0))
  known = [0, 2].map(column => Known { column, row: 0, value: 9.0 })
  (bounds, options) = (Bounds { low: 0.0, high: 10.0 }, Options { smoothing: 1.0 })
  found = reconstruct(grid, [ray(0.0, 0.5, 3.0, 0.5)], [19.0], bounds, known, options)
  expect found.cells == [:known(9.0), :estimated(1.0), :known(9.0)]
}

test "smoothing and the rays don't drive each other to ever larger values" {
  // The two short rays need values of 300 and 200, and the long ones barely clip their cells. If
  // smoothing could take a patch further from its start, the values would pass 1e10.
  grid = Grid.new(5, 2, Point.new(0.0, 0.0), Point.new(5.0, 2.0))
  rays = [
    ray(0.0, 0.0, 4.47, 1.01),
    ray(4.73, 0.0, 0.99, 1.04),
    ray(1.35, 1.0, 1.35, 0.99),
    ray(1.98, 1.69, 1.99, 1.69),
  ]

  options = Options { smoothing: 1.0, passes: 5000, withheld_share: 0.0, max_refits: 0 }
  found = reconstruct(grid, rays, [3.0, 1.0, 3.0, 2.0], Bounds {}, [], options)
  expect found.cells.filter_map(cell => cell.value()).all(value => value.abs() < 1000.0)
}

test "a casting keeps its edge against air that's marked as known" {
  // The metal is the middle four by four cells.
  (grid, rays) = (square(8), views(6, 8))
  truth = List.filled_by(64, at => if 2 <= at % 8 < 6 and 2 <= at / 8 < 6 { 5.0 } else { 0.0 })
  air = List
    .filled_by(64, at => Known { column: at % 8, row: at / 8, value: truth[at] })
    .filter(cell => cell.value == 0.0)

  totals = measure_cells(grid, truth, rays)
  found = reconstruct(grid, rays, totals, Bounds {}, air, Options { smoothing: 1.0 })
  for at, cell in found.cells {
    expect cell.value() is some(it) and (it - truth[at]).abs() < 1e-9
  }
}

// Returns the free cells that a chain of rays links to this one, given each ray's free cells.
fn linked_to(cell: Size, crossed: [Set<Size>]) -> Set<Size> {
  var linked = Set.of([cell])
  for _ in crossed {
    for cells in crossed {
      if cells.has_any(linked) { linked.add_all(cells) }
    }
  }

  linked
}

test "no value gets into a cell from one that's known, unknown or not linked to it" (seed: Int) {
  // Short rays make patches that touch each other, with unknown cells among them.
  var rng = random.new(seed)
  rays = List.filled_by(1 + rng.below(24), _ => {
    (x, y) = (2.0 * rng.float() - 1.0, 2.0 * rng.float() - 1.0)
    ray(x, y, x + 0.3 * rng.normal(), y + 0.3 * rng.normal())
  })

  grid = square(6)
  given = Set.of(List.filled_by(rng.below(12), _ => Size(rng.below(36))))
  crossed = rays.map(it => Set.of(interiors.crossings(grid, it).map(crossing => crossing.cell)))
  free = crossed.map(cells => cells.difference(given))
  totals = rays.map(_ => rng.float())
  known = given.map(at => Known { column: at % 6, row: at / 6, value: rng.float() })
  options = Options { smoothing: rng.float(), passes: 3, withheld_share: 0.0, max_refits: 0 }
  before = reconstruct(grid, rays, totals, Bounds {}, known, options)

  // All that the patch's own rays don't measure is changed, and so is the guess for unknown cells.
  for ray_cells in free.first_items(4) {
    patch = linked_to(ray_cells.keys().first() else continue, free)
    var other_totals = copy totals, measured = Set<Size>()
    for at, cells in free {
      if cells.has_any(patch) { measured.add_all(crossed[at]) } else { other_totals[at] += 100.0 }
    }

    other_known = known.map(it => {
      if measured.has(grid.index(it.column, it.row)) { it } else { Known { ..it, value: -100.0 } }
    })

    after = reconstruct(grid, rays, other_totals, Bounds {}, other_known, options)
    for at in patch {
      expect after.cells[at] is :estimated(_) and after.cells[at] == before.cells[at]
    }
  }
}

test "flaws of several sizes and values stand out, at any relaxation and with full smoothing" {
  (sensors, side, disc) = each(
    (10, 16, Disc { x: 0.0, y: 0.02, radius: 0.13, value: 0.3 }),
    (14, 30, Disc { x: -0.12, y: 0.1, radius: 0.09, value: 1.9 }),
    (16, 20, Disc { x: 0.05, y: -0.15, radius: 0.1, value: -0.15 }),
  )

  trunk = sound_trunk(sensors, side).with_disc(disc)
  options = Options { relaxation: each(0.3, 1.0, 1.5) }
  plain = trunk.picture(wood, [], options)
  found = trunk.picture(wood, [], Options { ..options, smoothing: each(0.5, 1.0) })
  expect trunk.haze(found, disc) < 0.6 * trunk.haze(plain, disc)
  expect 0.7 < (trunk.core(found, disc) - sound_wood) / disc.value < 1.1
}

// Returns the sum of the differences between cells that are side by side.
fn roughness(found: Reconstruction, columns: Int) -> F64 {
  var sum = 0.0
  for at in 1..found.cells.size {
    if at % columns > 0
        and found.cells[at - 1] is :estimated(a)
        and found.cells[at] is :estimated(b) {
      sum += (a - b).abs()
    }
  }

  sum
}

test "more smoothing draws neighbors closer, and up to a half it leaves less haze" {
  // Above a half the haze levels off, as the rot's edge widens.
  trunk = sound_trunk(12, 20).with_disc(rot)
  (less, more) = each((0.0, 0.01), (0.01, 0.1), (0.1, 0.25), (0.25, 0.5), (0.5, 1.0))
  (rougher, smoother) = (trunk.smoothed(less), trunk.smoothed(more))
  expect roughness(smoother, 20) < roughness(rougher, 20)
  if more <= 0.5 { expect trunk.haze(smoother) < trunk.haze(rougher) }
}

test "a low relaxation slows smoothing as much as the rays, and a high one doesn't speed it up" {
  // One ray links two cells that start at 9, and each has another ray, which say 0 and 18.
  grid = Grid.new(2, 1, Point.new(0.0, 0.0), Point.new(2.0, 1.0))
  rays = [0.5, 1.0, 1.5].map(x => ray(x, 0.0, x, 1.0))
  (relaxation, share) = each((0.75, 0.375), (1.5, 0.5))
  options = Options { relaxation, smoothing: 0.5, passes: 1, withheld_share: 0.0, max_refits: 0 }
  found = reconstruct(grid, rays, [0.0, 9.0, 18.0], Bounds {}, [], options)

  // The rays move each cell by 6 times the relaxation, and a full round undoes two thirds of that.
  expected = 9.0 + 6.0 * relaxation * (1.0 - share * 2.0 / 3.0).powi(2)
  expect found.cells[1] is :estimated(value) and (value - expected).abs() < 1e-12
}

test "smoothing does the same in any units" {
  trunk = sound_trunk(12, 20).with_disc(rot)
  unit = 2.0.powi(each(-100, 100))
  bounds = Bounds { low: wood.low * unit, high: wood.high * unit }
  scaled = Specimen { ..trunk, totals: trunk.totals.map(total => total * unit) }
  found = scaled.picture(bounds, [], Options { smoothing: 0.5 })
  expect found.cells.filter_map(it => it.value())
    == trunk.smoothed().cells.filter_map(it => it.value()).map(value => value * unit)
}
