// Surveys with totals that are too small for any picture within the bounds, as from a dead sensor.

import interiors { Bounds, Grid, Known, Options, Point, reconstruct }
import ./surveys { ray, rays_with }
import ./trunks { Trunk, between, blames, is_sound, rays_of, wood }

fn Trunk.reading(self, rays: [Size], total: F64) -> Trunk {
  var totals = copy @totals
  for at in rays { totals[at] = total }
  Trunk { ..self, totals }
}

test "a dead sensor's rays are named and set aside when they read 0" {
  dead = rays_of(3, 12)
  found = Trunk(12, 12).reading(dead, 0.0).picture(wood)
  expect blames(found, dead) and found.cells.count(cell => is_sound(cell)) == 132
}

test "with no refits, a dead sensor's rays are named but not set aside" {
  dead = rays_of(3, 12)
  found = Trunk(12, 12).reading(dead, 0.0).picture(wood, options: Options { max_refits: 0 })
  expect found.disagreeing == dead and rays_with(found, :set_aside) == []
}

test "a dead sensor goes unnoticed if the bounds allow 0, or the options name no ray" {
  (bounds, options) = each(
    (Bounds { low: 0.0, high: 3.0 }, Options {}),
    (wood, Options { disagreement_factor: F64.infinity() }),
    (wood, Options { tolerance: F64.infinity() }),
  )

  expect blames(Trunk(12, 12).reading(rays_of(3, 12), 0.0).picture(bounds, [], options), [])
}

test "a total is too small below half its least total, if it's short by more than the tolerance" {
  // This ray's least total is 0.06212.
  short = between(0, 1)
  trunk = Trunk(12, 12).reading([short], 0.031)
  found = trunk.picture(wood)
  expect blames(found, [short]) and found.cells.count(cell => is_sound(cell)) == 132

  expect blames(trunk.reading([short], 0.0311).picture(wood), [])
  expect blames(trunk.picture(wood, options: Options { tolerance: 0.2 }), [])
}

test "the cells that only a dead sensor's rays cross are unknown" {
  dead = rays_of(3, 8)
  found = Trunk(8, 8).reading(dead, 0.0).picture(wood)
  expect blames(found, dead) and found.cells.count(cell => is_sound(cell)) == 55
  expect found.cells.count(cell => cell == :unknown) == 9
}

test "a least total counts known cells at their values, even below the lower bound" {
  grid = Grid.new(4, 1, Point.new(0.0, 0.0), Point.new(4.0, 1.0))
  rays = [ray(0.0, 0.25, 4.0, 0.25), ray(0.0, 0.75, 4.0, 0.75), ray(3.5, 0.0, 3.5, 1.0)]
  known = [0, 1, 2].map(column => Known { column, row: 0, value: 0.0 })
  found = reconstruct(grid, rays, [1.0, 1.0, 1.0], Bounds { low: 1.0, high: 10.0 }, known)
  expect blames(found, []) and found.cells[3] == :estimated(1.0)
}
