// Surveys in which some rays were measured more than once.

import interiors { Bounds, Known, Options, Ray, reconstruct }
import random
import ./draws { Faults, any_known, any_trunk, pick }
import ./specimens { Specimen, blames, row_of }
import ./surveys { Disc, casting, measure_discs, ray, rays_with, square, views, with_noise }
import ./trunks { is_all_sound, rot, sound_trunk, wood }

fn reversed(line: Ray) -> Ray { Ray { from: line.to, to: line.from } }

// Lists every reading again, the other way round.
fn Specimen.both_ways(self) -> Specimen {
  Specimen { ..self, rays: @rays + @rays.map(reversed), totals: @totals + @totals }
}

test "a total that's tripled both ways is named both ways, on at least 100 of 120 rays" {
  sound = sound_trunk(16, 20)
  caught = List.filled_by(120, at => Size(at)).count(at => {
    named = sound.mistyped(at, 3.0).both_ways().picture(wood).disagreeing
    named.has(at) and named.has(at + 120)
  })

  expect caught >= 100
}

test "noisy readings of a ray are withheld together, and aren't named" {
  var trunk = sound_trunk(16, 20).with_disc(rot).both_ways()
  for at in 0..240 {
    trunk.totals[at] *= if at < 120 { 1.01 } else { 0.99 }
  }

  found = trunk.picture(wood, options: Options { smoothing: 0.5, seed: each(0..10) })
  withheld = rays_with(found, :withheld)
  expect found.disagreeing == [] and withheld.size == 24
  for at in 0..120 { expect withheld.has(at) == withheld.has(at + 120) }
}

test "a tripled total that's repeated five times is still named, on at least 100 of 120 rays" {
  caught = List.filled_by(120, at => Size(at)).count(at => {
    var trunk = sound_trunk(16, 20).mistyped(at, 3.0)
    for _ in 1..5 { trunk = trunk.read_again(at, trunk.totals[at]) }
    trunk.picture(wood).disagreeing.has(at)
  })

  expect caught >= 100
}

// Four cells in a row each have a ray to themselves. The first three read 1, and the last ray has
// these readings.
fn lone_ray(readings: [F64]) -> Specimen {
  row_of(4, [0.5, 1.5, 2.5].map(x => (x, 1.0)) + readings.map(total => (3.5, total)))
}

test "a ray that shares no cell is believed however often it's read, as far as the bounds allow" {
  row = lone_ray([990.0, 1010.0])
  found = row.picture()
  expect blames(found, []) and found.cells[3] == :estimated(1000.0)
  expect row.picture(Bounds { high: 900.0 }).disagreeing == [3, 4]
}

test "a second reading doesn't hide a misread one" {
  sound = sound_trunk(16, 20)
  var trunk = sound.mistyped(65, 3.0).read_again(65, sound.totals[65])
  trunk.rays[120] = each(sound.rays[65], reversed(sound.rays[65]))
  options = Options { smoothing: 0.5, seed: each(0..10), confirmed: each(List<Int>(), [120]) }
  found = trunk.picture(wood, [], options)
  expect blames(found, [65]) and is_all_sound(found)
}

test "readings that are far apart are left out of the first fit, so one refit finds the right one" {
  sound = sound_trunk(16, 20)
  trunk = sound.mistyped(65, 3.0).read_again(65, sound.totals[65])
  found = trunk.picture(wood, [], Options { smoothing: 0.5, max_refits: 1, seed: each(0..10) })
  expect blames(found, [65]) and is_all_sound(found)
}

test "readings that are far apart are both set aside if nothing tells which is wrong" {
  found = lone_ray([1.0, each(3.0, 1000.0)]).picture()
  expect blames(found, [3, 4]) and found.cells[3] == :unknown
}

test "two readings that agree don't outvote a third, unless one is confirmed" {
  row = lone_ray([1.0, 1.0, 3.0])
  doubted = row.picture()
  expect blames(doubted, [3, 4, 5]) and doubted.cells[3] == :unknown

  found = row.picture(options: Options { confirmed: [3] })
  expect blames(found, [5]) and found.cells[3] == :estimated(1.0)
}

test "the bounds or the user's word can tell which reading is wrong" {
  row = lone_ray([1.0, 3.0])
  expect blames(row.picture(Bounds { high: each(1.0, 2.0) }), [4])

  (confirmed, wrong) = each((3, 4), (4, 3))
  found = row.picture(options: Options { confirmed: [confirmed] })
  expect blames(found, [wrong]) and found.cells[3] == :estimated(row.totals[confirmed])
}

test "readings that are far apart are named even if neither may be set aside" {
  options = each(Options { confirmed: [3, 4] }, Options { max_refits: 0 })
  found = lone_ray([1.0, 3.0]).picture(options: options)
  expect found.disagreeing == [3, 4] and rays_with(found, :set_aside) == []
}

test "no reading is named if the factor or the tolerance is infinite" {
  options =
    each(Options { disagreement_factor: F64.infinity() }, Options { tolerance: F64.infinity() })

  expect blames(lone_ray([1.0, 3.0]).picture(options: options), [])
}

test "readings are far apart beyond a quarter of their mean, or an eighth of a large total" {
  // A large total is 1 in each of these surveys.
  (first, within, beyond) = each((1.0, 1.285, 1.286), (0.25, 0.375, 0.376), (-0.125, 0.0, 0.001))
  expect blames(lone_ray([first, within]).picture(Bounds {}), [])
  expect blames(lone_ray([first, beyond]).picture(Bounds {}), [3, 4])
}

test "a large total is nine tenths of the way up the sizes" {
  // It's 2 here. A step down it's 1, and a step up it's 4.
  others = List.filled_by(7, column => (F64(column) + 0.5, 1.0)) + [(7.5, 2.0), (8.5, 4.0)]
  within = row_of(10, others + [(9.5, 0.25), (9.5, 0.5)]).picture()
  expect blames(within, []) and within.cells[9] == :estimated(0.375)

  beyond = row_of(10, others + [(9.5, 0.25), (9.5, 0.501)]).picture()
  expect blames(beyond, [9, 10]) and beyond.cells[9] == :unknown
}

test "readings aren't far apart within the tolerance times a typical total" {
  options = Options { tolerance: 0.5 }
  expect blames(lone_ray([1.0, 0.5]).picture(options: options), [])
  expect blames(lone_ray([1.0, 0.499]).picture(options: options), [3, 4])
}

test "noise doesn't put readings far apart, even when most rays cross only air" {
  rays = views(16, 16) + views(16, 16)
  discs = each(casting, [Disc { x: 0.0, y: 0.0, radius: 0.3, value: 2.0 }])
  totals = with_noise(measure_discs(discs, rays), 0.02, each(1, 2, 3))
  expect reconstruct(square(16), rays, totals, Bounds { low: 0.0 }).disagreeing == []
}

test "the other rays tell which reading is wrong, whichever ray of a sound trunk was read again" {
  (sound, at) = (sound_trunk(12, 12), each(0..66))
  trunk = sound.mistyped(at, each(2.0, 3.0, 1000.0)).read_again(at, sound.totals[at])
  found = trunk.picture(wood)
  expect found.rays[at].role == :set_aside and is_all_sound(found)
  expect found.disagreeing == [at]
}

test "each reading counts in the coverage" {
  trunk = sound_trunk(8, 8)
  expect trunk.both_ways().picture().coverage.map(it => Int(it.rays))
    == trunk.picture().coverage.map(it => 2 * it.rays)
}

test "each reading counts toward the three quarters that stop rays being withheld" {
  (repeats, withheld) = each((9, 2), (10, 0))
  row = row_of(1, [0.2, 0.4, 0.6].map(x => (x, 1.0)) + List.filled(repeats, (0.8, 1.0)))
  found = row.picture(options: Options { confirmed: List.filled_by(repeats, at => 3 + at) })
  expect rays_with(found, :withheld).size == withheld and found.disagreeing == []
}

test "each reading counts toward a typical total" {
  // The first total is 1.1 short of its least, and a typical total is 8 or 2.
  (repeats, named) = each((4, List<Size>()), (3, [0]))
  row = row_of(4, [(0.5, 0.9), (1.5, 2.0), (2.5, 2.0)] + List.filled(repeats, (3.5, 8.0)))
  found = row.picture(Bounds { low: 2.0 }, [], Options { tolerance: 0.25 })
  expect found.disagreeing == named and found.rays[0].role == :fitted
}

test "a ray that's read three times counts once toward the guess for an unknown cell" {
  row = row_of(3, [(0.5, 1.0), (0.5, 1.0), (0.5, 1.0), (1.5, 3.0)])
  found = row.with_ray(ray(1.0, 0.5, 3.0, 0.5), 1e6).picture()
  expect blames(found, [4]) and found.cells == [:estimated(1.0), :estimated(3.0), :unknown]
  expect found.rays[4].predicted == 5.0
}

type Sensors = Int where 6 <= it <= 14
type Side = Int where 4 <= it <= 12

const few_faults = Faults { noise: 0.003, share_misread: 0.05, factors: [0.0, 2.0, 3.0, 1000.0] }

test "listing each reading both ways changes no cell, role, name or withheld error" (
  sensors: Sensors,
  side: Side,
  seed: Int,
) {
  var rng = random.new(seed)
  (trunk, options) = any_trunk(sensors, side, few_faults, edit rng)
  (once, twice) = (trunk.picture(wood, [], options), trunk.both_ways().picture(wood, [], options))
  expect twice.cells == once.cells and twice.rays == once.rays + once.rays
  expect twice.disagreeing == once.disagreeing + once.disagreeing.map(at => at + trunk.rays.size)
  for pass, error in once.withheld_errors {
    expect (twice.withheld_errors[pass] - error).abs() <= 1e-12 * error
  }
}

test "repeating some readings gives them no more pull on the picture" (
  sensors: Sensors,
  side: Side,
  choices: List<u8>,
  seed: Int,
) {
  var rng = random.new(seed)
  (trunk, drawn) = any_trunk(sensors, side, few_faults, edit rng)
  var repeated = trunk
  for choice in choices {
    at = choice % trunk.rays.size
    repeated = repeated.read_again(at, trunk.totals[at])
  }

  // The mean of a ray's readings is rounded, so the cells may differ a little.
  options = Options { ..drawn, withheld_share: 0.0, max_refits: 0 }
  (once, again) = (trunk.picture(wood, [], options), repeated.picture(wood, [], options))
  for at, cell in once.cells {
    expect ((cell.value() else 0.0) - (again.cells[at].value() else 0.0)).abs() < 1e-9
  }
}

// Returns the pairs of readings that are far apart, by more than rounding.
fn Specimen.far_apart(self, high: F64, known: [Known], tolerance: F64) -> List<(Size, Size)> {
  (large, typical) = (@large_total(high, known), @typical_total(high, known))
  limits = @totals.map(total => max(max(total.abs(), large / 2.0) / 4.0, tolerance * typical))
  var pairs = List<(Size, Size)>()
  for at, line in @rays {
    for other in 0..at {
      if (@rays[other] == line or @rays[other] == reversed(line))
          and (@totals[at] - @totals[other]).abs()
            > 1.000_001 * (limits[at] + limits[other]) / 2.0 {
        pairs.push((other, at))
      }
    }
  }

  pairs
}

test "one of any two readings that are far apart is named, and left out if it may be" (
  sensors: Sensors,
  side: Side,
  seed: Int,
) {
  var rng = random.new(seed)
  (first, drawn) = any_trunk(sensors, side, few_faults, edit rng)
  var trunk = first
  for _ in 0..rng.below(30) {
    at = rng.below(trunk.rays.size)
    trunk =
      trunk.read_again(at, trunk.totals[at] * [1.0, 0.0, 2.0 * rng.float(), 1e3][rng.below(4)])
    if rng.chance(0.5) { trunk.rays[at] = reversed(trunk.rays[at]) }
  }

  known = any_known(trunk.grid, edit rng)
  bounds = pick(edit rng, [Bounds {}, wood])
  options = Options {
    ..drawn,
    disagreement_factor: pick(edit rng, [1.0, 6.0, 1e9]),
    tolerance: pick(edit rng, [0.0, 0.02, 0.5]),
    confirmed: List.filled_by(rng.below(20), _ => Int(rng.below(trunk.rays.size))),
  }

  found = trunk.picture(bounds, known, options)
  for (at, other) in trunk.far_apart(bounds.high, known, options.tolerance) {
    expect found.disagreeing.has(at) or found.disagreeing.has(other)

    // Only the user's word or a lack of refits keeps both in the picture.
    if options.max_refits > 0
        and not options.confirmed.has(at)
        and not options.confirmed.has(other) {
      expect [at, other].any(it => found.rays[it].role is :set_aside | :no_free_cell)
    }
  }
}
