// Surveys with totals that are too small for any picture within the bounds, as from a dead sensor.

import interiors { Bounds, Grid, Known, Options, Point, reconstruct }
import random
import ./specimens { Specimen, blames }
import ./surveys { ray, rays_with }
import ./trunks { between, is_all_sound, is_sound, rays_of, sound_trunk, wood }

test "a dead sensor's rays are named and set aside when they read 0" {
  dead = rays_of(3, 12)
  found = sound_trunk(12, 12).with_total(dead, 0.0).picture(wood)
  expect blames(found, dead) and found.cells.count(cell => is_sound(cell)) == 132
}

test "with no refits, a dead sensor's rays are named but not set aside" {
  dead = rays_of(3, 12)
  found =
    sound_trunk(12, 12).with_total(dead, 0.0).picture(wood, options: Options { max_refits: 0 })
  expect found.disagreeing == dead and rays_with(found, :set_aside) == []
}

test "a dead sensor goes unnoticed if the bounds allow 0, or the options name no ray" {
  (bounds, options) = each(
    (Bounds { low: 0.0, high: 3.0 }, Options {}),
    (wood, Options { disagreement_factor: F64.infinity() }),
    (wood, Options { tolerance: F64.infinity() }),
  )

  expect blames(
    sound_trunk(12, 12).with_total(rays_of(3, 12), 0.0).picture(bounds, [], options),
    [],
  )
}

test "a total is too small below half its least total, if it's short by more than the tolerance" {
  // This ray's least total is 0.06212.
  short = between(0, 1)
  trunk = sound_trunk(12, 12).with_total([short], 0.031)
  found = trunk.picture(wood)
  expect blames(found, [short]) and found.cells.count(cell => is_sound(cell)) == 132

  expect blames(trunk.with_total([short], 0.0311).picture(wood), [])
  expect blames(trunk.picture(wood, options: Options { tolerance: 0.2 }), [])
}

test "the cells that only a dead sensor's rays cross are unknown" {
  dead = rays_of(3, 8)
  found = sound_trunk(8, 8).with_total(dead, 0.0).picture(wood)
  expect blames(found, dead) and found.cells.count(cell => is_sound(cell)) == 55
  expect found.cells.count(cell => cell == :unknown) == 9
}

test "a least total counts known cells at their values, even below the lower bound" {
  grid = Grid.new(4, 1, Point.new(0.0, 0.0), Point.new(4.0, 1.0))
  rays = [ray(0.0, 0.25, 4.0, 0.25), ray(0.0, 0.75, 4.0, 0.75), ray(3.5, 0.0, 3.5, 1.0)]
  known = [0, 1, 2].map(column => Known { column, row: 0, value: 0.0 })
  found = reconstruct(grid, rays, [1.0, 1.0, 1.0], Bounds { low: 1.0, high: 10.0 }, known)
  expect blames(found, []) and found.cells[3] == :estimated(1.0)
}

type Sensors = Int where 6 <= it <= 16
type Side = Int where 4 <= it <= 12
type Percent = Int where 0 <= it <= 99

test "sensors that read 0 never spoil a sound trunk, however many are dead" (
  sensors: Sensors,
  side: Side,
  choices: List<u8>,
  withheld: Percent,
  seed: Int,
) {
  dead = Set.of(choices.flat_map(choice => rays_of(choice % sensors, sensors))).keys().sorted()
  options = Options { withheld_share: F64(withheld) / 100.0, seed, max_refits: 1 }
  found = sound_trunk(sensors, side).with_total(dead, 0.0).picture(wood, [], options)
  expect blames(found, dead) and is_all_sound(found)
}

fn Specimen.is_too_small(self, at: Size, low: F64, known: [Known], allowed: F64) -> Bool {
  least = @total_at(at, low, known)
  least > 0.0 and @totals[at] < least / 2.0 and least - @totals[at] > allowed
}

test "a total that's too small is named and set aside, whatever the other rays read" (
  sensors: Sensors,
  side: Side,
  share_misread: Percent,
  seed: Int,
) {
  var rng = random.new(seed), trunk = sound_trunk(sensors, side)
  for edit total in trunk.totals {
    if rng.below(100) < share_misread {
      total *= [0.0, rng.float(), -rng.float(), 1000.0][rng.below(4)]
    }
  }

  known = List.filled_by(rng.below(side * side), at => {
    Known { column: at % side, row: at / side, value: rng.float() }
  })

  low = [-F64.infinity(), -0.1, 0.0, 0.4, 2.0][rng.below(5)]
  options = Options {
    passes: 3,
    seed,
    disagreement_factor: [1.0, 6.0, 1e9][rng.below(3)],
    tolerance: [0.0, 0.02, 0.5][rng.below(3)],
    max_refits: rng.below(4),
  }

  found = trunk.picture(Bounds { low }, known, options)
  allowed = options.tolerance * trunk.typical_total(F64.infinity(), known)
  for at, report in found.rays {
    if trunk.is_too_small(at, low, known, allowed) {
      expect found.disagreeing.has(at)
      expect (report.role == :set_aside)
        == (options.max_refits > 0 and trunk.shares_a_free_cell(at, known))
    }
  }
}
