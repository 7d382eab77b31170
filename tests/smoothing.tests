// What smoothing does for a trunk with few sensors, and which cells take part in it.

import interiors { Bounds, Grid, Known, Options, Point, Reconstruction, reconstruct }
import math
import ./surveys { Disc, measure_cells, ray }
import ./trunks { Trunk, blames, is_sound, rays_of, sound_wood, wood }

const rot = Disc { x: 0.08, y: 0.06, radius: 0.1, value: 1.5 - sound_wood }

fn Trunk.smoothed(self, smoothing: F64 = 0.5, seed: Int = 0) -> Reconstruction {
  @picture(wood, options: Options { smoothing, seed })
}

// Returns the estimates of the cells whose centers are wanted.
fn Trunk.estimates(self, found: Reconstruction, is_wanted: fn(Point) -> Bool) -> List<F64> {
  var values = List<F64>()
  for at, cell in found.cells {
    center = @grid.center(at % @grid.columns, at / @grid.columns)
    if cell is :estimated(value) and is_wanted(center) { values.push(value) }
  }

  values
}

// Returns the mean error in the sound wood that's well clear of the disc.
fn Trunk.haze(self, found: Reconstruction, disc: Disc = rot) -> F64 {
  values = @estimates(found, it => {
    it.x.hypot(it.y) < 0.3 and (it.x - disc.x).hypot(it.y - disc.y) > disc.radius + 0.03
  })

  math.sum_of(values, value => (value - sound_wood).abs()) / F64(values.size)
}

// Returns the mean of the cells that are well inside the disc.
fn Trunk.core(self, found: Reconstruction, disc: Disc = rot) -> F64 {
  values = @estimates(found, it => (it.x - disc.x).hypot(it.y - disc.y) <= disc.radius - 0.02)
  math.sum(values) / F64(values.size)
}

test "with 12 sensors, the speckle clears and the rot stands out" {
  (trunk, seed) = (Trunk(12, 20).with_disc(rot), each(0..10))
  (found, plain) = (trunk.smoothed(seed: seed), trunk.smoothed(0.0, seed))
  expect trunk.haze(found) <= 0.035 and trunk.core(found) >= 1.3
  expect trunk.haze(plain) > 0.09 and trunk.core(plain) < 1.13

  expect found.cells.count(cell => cell == :unknown) == 68 and found.coverage == plain.coverage
  expect found.cells.map(cell => cell == :unknown) == plain.cells.map(cell => cell == :unknown)
}

test "with 24 sensors, the rot keeps its true value" {
  trunk = Trunk(24, 16).with_disc(rot)
  found = trunk.smoothed(seed: each(0..10))
  expect trunk.haze(found) <= 0.02 and 1.45 <= trunk.core(found) <= 1.55
}

test "a doubled total is named on at least 100 of the 120 rays of 16 sensors" {
  set_time_limit(120s)
  trunk = Trunk(16, 20).with_disc(rot)
  rays = List.filled_by(120, at => Size(at))
  expect rays.count(at => trunk.mistyped(at, 2.0).smoothed().disagreeing.has(at)) >= 100
}

test "a flaw of four cells keeps its place, and no ray is blamed for it" {
  sound = Trunk(24, 16)
  flaw = [(5, 9), (6, 9), (5, 10), (6, 10)].map(((column, row)) => sound.grid.index(column, row))
  truth = List.filled_by(256, at => if flaw.has(at) { 3.0 } else { sound_wood })
  found = Trunk { ..sound, totals: measure_cells(sound.grid, truth, sound.rays) }.smoothed()

  values = found.cells.map(cell => cell.value() else 0.0)
  for at in flaw { expect values.count(value => value >= values[at]) <= 4 }
  expect math.sum_of(flaw, at => values[at]) / 4.0 >= 1.3 and found.disagreeing == []
}

test "a sound trunk stays uniform, even with a dead sensor" {
  dead = each(List<Size>(), rays_of(3, 12))
  found = Trunk(12, 12).reading(dead, 0.0).smoothed(each(0.5, 1.0))
  expect blames(found, dead) and found.cells.count(cell => is_sound(cell)) == 132
}

test "cells that no ray links don't draw each other" {
  grid = Grid.new(5, 1, Point.new(0.0, 0.0), Point.new(5.0, 1.0))
  rays = [0.5, 1.5, 2.5, 4.5].map(x => ray(x, 0.0, x, 1.0))
  (bounds, options) = (Bounds { low: 0.0, high: 1000.0 }, Options { smoothing: 1.0 })
  found = reconstruct(grid, rays, [1.0, 100.0, 1.0, 5.0], bounds, [], options)
  expect found.cells
    == [:estimated(1.0), :estimated(100.0), :estimated(1.0), :unknown, :estimated(5.0)]
  expect found.disagreeing == []
}

test "a known cell doesn't draw its neighbors" {
  grid = Grid.new(3, 1, Point.new(0.0, 0.0), Point.new(3.0, 1.0))
  known = [0, 2].map(column => Known { column, row: 0, value: 9.0 })
  (bounds, options) = (Bounds { low: 0.0, high: 10.0 }, Options { smoothing: 1.0 })
  found = reconstruct(grid, [ray(0.0, 0.5, 3.0, 0.5)], [19.0], bounds, known, options)
  expect found.cells == [:known(9.0), :estimated(1.0), :known(9.0)]
}

test "smoothing and the rays don't drive each other to ever larger values" {
  // The two short rays need values of 300 and 200, and the long ones barely clip their cells. If
  // smoothing could take a patch further from its start, the values would pass 1e10.
  grid = Grid.new(5, 2, Point.new(0.0, 0.0), Point.new(5.0, 2.0))
  rays = [
    ray(0.0, 0.0, 4.47, 1.01),
    ray(4.73, 0.0, 0.99, 1.04),
    ray(1.35, 1.0, 1.35, 0.99),
    ray(1.98, 1.69, 1.99, 1.69),
  ]

  options = Options { smoothing: 1.0, passes: 5000, withheld_share: 0.0, max_refits: 0 }
  found = reconstruct(grid, rays, [3.0, 1.0, 3.0, 2.0], Bounds {}, [], options)
  expect found.cells.filter_map(cell => cell.value()).all(value => value.abs() < 1000.0)
}
