// Surveys with totals that are too small or too large for any picture within the bounds, as from a
// dead or a stuck sensor.

import interiors { Bounds, Grid, Known, Options, Point, Reconstruction, reconstruct }
import random
import ./draws { any_known, misread, pick }
import ./specimens { Specimen, blames }
import ./surveys { ray, rays_with }
import ./trunks { between, is_all_sound, is_sound, rays_of, sound_trunk, wood }

fn rays_of_all(chosen: [Size], sensors: Size) -> List<Size> {
  Set.of(chosen.flat_map(sensor => rays_of(sensor, sensors))).keys().sorted()
}

test "a dead sensor's rays are named and set aside when they read 0" {
  dead = rays_of(3, 12)
  found = sound_trunk(12, 12).with_total(dead, 0.0).picture(wood)
  expect blames(found, dead) and found.cells.count(cell => is_sound(cell)) == 132
}

test "with no refits, a dead sensor's rays are named but not set aside" {
  dead = rays_of(3, 12)
  found =
    sound_trunk(12, 12).with_total(dead, 0.0).picture(wood, options: Options { max_refits: 0 })
  expect found.disagreeing == dead and rays_with(found, :set_aside) == []
}

test "a dead sensor goes unnoticed if the bounds allow 0, or the options name no ray" {
  (bounds, options) = each(
    (Bounds { low: 0.0, high: 3.0 }, Options {}),
    (wood, Options { disagreement_factor: F64.infinity() }),
    (wood, Options { tolerance: F64.infinity() }),
  )

  expect blames(
    sound_trunk(12, 12).with_total(rays_of(3, 12), 0.0).picture(bounds, [], options),
    [],
  )
}

test "a total is too small below half its least total, if it's short by more than the tolerance" {
  // This ray's least total is 0.06212.
  short = between(0, 1)
  trunk = sound_trunk(12, 12).with_total([short], 0.031)
  found = trunk.picture(wood)
  expect blames(found, [short]) and found.cells.count(cell => is_sound(cell)) == 132

  expect blames(trunk.with_total([short], 0.0311).picture(wood), [])
  expect blames(trunk.picture(wood, options: Options { tolerance: 0.2 }), [])
}

test "the cells that only a dead sensor's rays cross are unknown" {
  dead = rays_of(3, 8)
  found = sound_trunk(8, 8).with_total(dead, 0.0).picture(wood)
  expect blames(found, dead) and found.cells.count(cell => is_sound(cell)) == 55
  expect found.cells.count(cell => cell == :unknown) == 9
}

test "a least total counts known cells at their values, even below the lower bound" {
  grid = Grid.new(4, 1, Point.new(0.0, 0.0), Point.new(4.0, 1.0))
  rays = [ray(0.0, 0.25, 4.0, 0.25), ray(0.0, 0.75, 4.0, 0.75), ray(3.5, 0.0, 3.5, 1.0)]
  known = [0, 1, 2].map(column => Known { column, row: 0, value: 0.0 })
  found = reconstruct(grid, rays, [1.0, 1.0, 1.0], Bounds { low: 1.0, high: 10.0 }, known)
  expect blames(found, []) and found.cells[3] == :estimated(1.0)
}

test "three stuck sensors of eight are named, though they give most of the totals" {
  stuck = rays_of_all([0, 3, 5], 8)
  trunk = sound_trunk(8, 12).with_total(stuck, 9999.0)
  found = trunk.picture(wood)
  expect stuck.size == 18 and blames(found, stuck) and is_all_sound(found)

  reported = trunk.picture(wood, options: Options { max_refits: 0 })
  expect reported.disagreeing == stuck and rays_with(reported, :set_aside) == []

  options =
    each(Options { tolerance: F64.infinity() }, Options { disagreement_factor: F64.infinity() })

  expect blames(trunk.picture(wood, [], options), [])
}

// Three rays cross a cell that's known to be 5, and one that's at most 3.
fn three_rays_reading(total: F64) -> Reconstruction {
  reconstruct(
    Grid.new(2, 1, Point.new(0.0, 0.0), Point.new(2.0, 1.0)),
    [0.25, 0.5, 0.75].map(y => ray(0.0, y, 2.0, y)),
    [total; 3],
    Bounds { low: 0.0, high: 3.0 },
    [Known { column: 0, row: 0, value: 5.0 }],
    Options { withheld_share: 0.0 },
  )
}

test "a total is too large above twice its greatest, which counts known cells at their values" {
  at_limit = three_rays_reading(16.0)
  expect blames(at_limit, []) and at_limit.cells == [:known(5.0), :estimated(3.0)]

  beyond = three_rays_reading(16.5)
  expect blames(beyond, [0, 1, 2]) and beyond.cells == [:known(5.0), :unknown]
}

type Sensors = Int where 6 <= it <= 16
type Side = Int where 4 <= it <= 12
type Percent = Int where 0 <= it <= 99
type Exponent = Int where 1 <= it <= 50

// Some sensors of a ring that all read the same, and how rays are withheld.
data Breakdown { sensors: Sensors, side: Side, choices: List<u8>, withheld: Percent, seed: Int }

fn Breakdown.expect_caught(self, total: F64) {
  broken = rays_of_all(@choices.map(choice => choice % @sensors), @sensors)
  options = Options { withheld_share: F64(@withheld) / 100.0, seed: @seed, max_refits: 1 }
  found = sound_trunk(@sensors, @side).with_total(broken, total).picture(wood, [], options)
  expect blames(found, broken) and is_all_sound(found)
}

test "sensors that read 0 never spoil a sound trunk, however many are dead" (breakdown: Breakdown) {
  breakdown.expect_caught(0.0)
}

test "sensors that read far too much never spoil a sound trunk, however many are stuck" (
  breakdown: Breakdown,
  exponent: Exponent,
) {
  breakdown.expect_caught(10.0.powi(exponent))
}

// This follows the words of NOTES.md.
fn Specimen.too_small_or_large(self, bounds: Bounds, known: [Known], tolerance: F64) -> List<Size> {
  allowed = tolerance * @typical_total(bounds.high, known)
  List.filled_by(@rays.size, at => Size(at)).filter(at => {
    (least, greatest) = (@total_at(at, bounds.low, known), @total_at(at, bounds.high, known))
    (least > 0.0 and @totals[at] < least / 2.0 and least - @totals[at] > allowed)
      or (greatest > 0.0 and @totals[at] > 2.0 * greatest and @totals[at] - greatest > allowed)
  })
}

// Draws the known cells and the other options, and expects what the model rules out to be named,
// and set aside if it may be.
fn expect_ruled_out(
  trunk: Specimen,
  bounds: Bounds,
  tolerance: F64,
  seed: Int,
  edit rng: random.Rng,
) {
  known = any_known(trunk.grid, edit rng)
  options = Options {
    passes: 3,
    seed,
    disagreement_factor: pick(edit rng, [1.0, 6.0, 1e9]),
    tolerance,
    max_refits: rng.below(4),
  }

  found = trunk.picture(bounds, known, options)
  for at in trunk.too_small_or_large(bounds, known, tolerance) {
    expect found.disagreeing.has(at)
    expect (found.rays[at].role == :set_aside)
      == (options.max_refits > 0 and trunk.shares_a_free_cell(at, known))
  }
}

test "a total that's too small is named and set aside, whatever the other rays read" (
  sensors: Sensors,
  side: Side,
  percent_misread: Percent,
  seed: Int,
) {
  var rng = random.new(seed)
  (sound, share) = (sound_trunk(sensors, side), F64(percent_misread) / 100.0)
  trunk = misread(sound, share, edit rng, part => [0.0, part, -part, 1000.0])
  low = pick(edit rng, [-F64.infinity(), -0.1, 0.0, 0.4, 2.0])
  tolerance = pick(edit rng, [0.0, 0.02, 0.5])
  expect_ruled_out(trunk, Bounds { low }, tolerance, seed, edit rng)
}

test "a total that's too large is named and set aside, whatever the other rays read" (
  sensors: Sensors,
  side: Side,
  percent_misread: Percent,
  seed: Int,
) {
  var rng = random.new(seed)
  (sound, share) = (sound_trunk(sensors, side), F64(percent_misread) / 100.0)
  trunk = misread(sound, share, edit rng, part => [0.0, 20.0 * part, -part, 1000.0, 1000.0])
  high = pick(edit rng, [F64.infinity(), -0.1, 0.0, 0.2, 3.0])
  tolerance = pick(edit rng, [0.0, 0.02, 5.0])
  expect_ruled_out(trunk, Bounds { high }, tolerance, seed, edit rng)
}
