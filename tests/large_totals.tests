// Surveys with totals that are too large for any picture within the bounds, as from a stuck sensor.

import interiors { Bounds, Grid, Known, Options, Point, Reconstruction, reconstruct }
import random
import ./specimens { Specimen, blames }
import ./surveys { ray, rays_with }
import ./trunks { is_all_sound, rays_of, sound_trunk, wood }

fn rays_of_all(stuck: [Size], sensors: Size) -> List<Size> {
  Set.of(stuck.flat_map(sensor => rays_of(sensor, sensors))).keys().sorted()
}

test "three stuck sensors of eight are named, though they give most of the totals" {
  stuck = rays_of_all([0, 3, 5], 8)
  trunk = sound_trunk(8, 12).with_total(stuck, 9999.0)
  found = trunk.picture(wood)
  expect stuck.size == 18 and blames(found, stuck) and is_all_sound(found)

  reported = trunk.picture(wood, options: Options { max_refits: 0 })
  expect reported.disagreeing == stuck and rays_with(reported, :set_aside) == []

  options =
    each(Options { tolerance: F64.infinity() }, Options { disagreement_factor: F64.infinity() })

  expect blames(trunk.picture(wood, [], options), [])
}

// Three rays cross a cell that's known to be 5, and one that's at most 3.
fn three_rays_reading(total: F64) -> Reconstruction {
  reconstruct(
    Grid.new(2, 1, Point.new(0.0, 0.0), Point.new(2.0, 1.0)),
    [0.25, 0.5, 0.75].map(y => ray(0.0, y, 2.0, y)),
    [total; 3],
    Bounds { low: 0.0, high: 3.0 },
    [Known { column: 0, row: 0, value: 5.0 }],
    Options { withheld_share: 0.0 },
  )
}

test "a total is too large above twice its greatest, which counts known cells at their values" {
  at_limit = three_rays_reading(16.0)
  expect blames(at_limit, []) and at_limit.cells == [:known(5.0), :estimated(3.0)]

  beyond = three_rays_reading(16.5)
  expect blames(beyond, [0, 1, 2]) and beyond.cells == [:known(5.0), :unknown]
}

type Sensors = Int where 6 <= it <= 16
type Side = Int where 4 <= it <= 12
type Percent = Int where 0 <= it <= 99
type Exponent = Int where 1 <= it <= 50

test "sensors that read far too much never spoil a sound trunk, however many are stuck" (
  sensors: Sensors,
  side: Side,
  choices: List<u8>,
  exponent: Exponent,
  withheld: Percent,
  seed: Int,
) {
  stuck = rays_of_all(choices.map(choice => choice % sensors), sensors)
  options = Options { withheld_share: F64(withheld) / 100.0, seed, max_refits: 1 }
  found =
    sound_trunk(sensors, side).with_total(stuck, 10.0.powi(exponent)).picture(wood, [], options)
  expect blames(found, stuck) and is_all_sound(found)
}

fn Specimen.too_large(self, high: F64, known: [Known], tolerance: F64) -> List<Size> {
  allowed = tolerance * @typical_total(high, known)
  List.filled_by(@rays.size, at => Size(at)).filter(at => {
    greatest = @total_at(at, high, known)
    greatest > 0.0 and @totals[at] > 2.0 * greatest and @totals[at] - greatest > allowed
  })
}

test "a total that's too large is named and set aside, whatever the other rays read" (
  sensors: Sensors,
  side: Side,
  share_misread: Percent,
  seed: Int,
) {
  var rng = random.new(seed), trunk = sound_trunk(sensors, side)
  for edit total in trunk.totals {
    if rng.below(100) < share_misread {
      total *= [0.0, 20.0 * rng.float(), -rng.float(), 1000.0, 1000.0][rng.below(5)]
    }
  }

  known = List.filled_by(rng.below(side * side), at => {
    Known { column: at % side, row: at / side, value: rng.float() }
  })

  high = [F64.infinity(), -0.1, 0.0, 0.2, 3.0][rng.below(5)]
  options = Options {
    passes: 3,
    seed,
    disagreement_factor: [1.0, 6.0, 1e9][rng.below(3)],
    tolerance: [0.0, 0.02, 5.0][rng.below(3)],
    max_refits: rng.below(4),
  }

  found = trunk.picture(Bounds { high }, known, options)
  for at in trunk.too_large(high, known, options.tolerance) {
    expect found.disagreeing.has(at)
    expect (found.rays[at].role == :set_aside)
      == (options.max_refits > 0 and trunk.shares_a_free_cell(at, known))
  }
}
