// Surveys in which the user has confirmed some of the rays.

import interiors { Bounds, Known, Options, Reconstruction, reconstruct }
import math
import random
import ./draws { Faults, any_known, any_trunk }
import ./specimens { Specimen, blames, row_of }
import ./surveys { picture_of, ray, rays_with, values_of }
import ./trunks { is_all_sound, is_sound, rays_of, rot, sound_trunk, with_flaw, wood }

// Three cells of 1, 1 and 100. The last ray looks wild, and no other crosses the third cell.
fn strip() -> Specimen {
  row_of(3, [(0.5, 1.0), (1.5, 1.0)])
    .with_ray(ray(0.0, 0.5, 2.0, 0.5), 2.0)
    .with_ray(ray(1.0, 0.5, 3.0, 0.5), 101.0)
}

const wide = Bounds { low: 0.0, high: 1000.0 }

fn confirming(confirmed: [Int]) -> Options { Options { withheld_share: 0.0, confirmed } }

fn positions(first: Int, last: Int) -> List<Int> {
  List.filled_by(last - first + 1, step => first + step)
}

fn expect_true_strip(found: Reconstruction) {
  expect rays_with(found, :fitted) == [0, 1, 2, 3] and found.disagreeing == []
  for at, value in values_of(found) { expect (value - [1.0, 1.0, 100.0][at]).abs() <= 0.001 }
}

test "a ray that looks wild is fitted once it's confirmed" {
  expect_true_strip(strip().picture(wide, options: confirming([3])))

  doubted = strip().picture(wide, options: confirming([]))
  expect blames(doubted, [3]) and doubted.cells[2] == :unknown
}

test "a confirmed ray outside the grid has nothing to add, and order and repeats don't matter" {
  five = strip().with_ray(ray(5.0, 0.0, 5.0, 1.0), 0.0)
  found = five.picture(wide, options: confirming([4, 3, 3]))
  expect_true_strip(found)
  expect found.rays[4].role == :no_free_cell
  expect found == five.picture(wide, options: confirming([3, 4]))
}

test "a tenth of all the rays are withheld, from those that aren't confirmed" {
  options = Options { seed: each(0..10), confirmed: positions(0, 32) }
  found = sound_trunk(12, 6).picture(wood, [], options)
  withheld = rays_with(found, :withheld)
  expect withheld.size == 7 and withheld.all(at => at >= 33)
  expect rays_with(found, :fitted).size == 59
}

test "with every ray confirmed, all are fitted and the last pass is returned" {
  trunk = sound_trunk(12, 20).with_disc(rot)
  found = trunk.picture(wood, options: Options { smoothing: 0.5, confirmed: positions(0, 65) })
  expect rays_with(found, :fitted).size == 66 and found.best_pass == 49
  expect found == trunk.picture(wood, options: Options { smoothing: 0.5, withheld_share: 0.0 })
}

test "a wild total is caught when all the other rays are confirmed" {
  trunk = sound_trunk(12, 12).mistyped(0, 1000.0)
  found = trunk.picture(wood, options: Options { confirmed: positions(1, 65) })
  expect blames(found, [0]) and rays_with(found, :withheld) == []
  expect found.cells.count(cell => is_sound(cell)) == 132
}

test "a position that no ray has is refused, with its place in the list" {
  expect strip().picture(wide, options: confirming([3, 4, -1])) fails :bad_confirmed(1)

  stray = each(-1, 4, Int.min_value(), Int.max_value())
  expect strip().picture(wide, options: confirming([stray])) fails :bad_confirmed(0)
  expect strip().picture(wide, options: confirming([0, 0, stray])) fails :bad_confirmed(2)
  expect reconstruct(strip().grid, [], [], wide, [], confirming([0])) fails :bad_confirmed(0)
}

test "the confirmed rays are checked after all the other input" {
  options = confirming([-1])
  expect strip().picture(wide, [], Options { ..options, smoothing: 2.0 }) fails :bad_smoothing
  expect strip().picture(Bounds { low: 1.0, high: 0.0 }, [], options) fails :bad_bounds
  expect strip().with_total([2], F64.nan()).picture(wide, [], options) fails :bad_total(2)

  outside = Known { column: 3, row: 0, value: 1.0 }
  expect strip().picture(wide, [outside], options) fails :known_outside_grid(0)
}

test "a small flaw comes back when the good rays that were set aside are confirmed" {
  trunk = with_flaw(sound_trunk(12, 12), 1, 7, 3.0)
  flaw = trunk.grid.index(1, 7)
  doubted = trunk.picture(wood, options: Options { smoothing: 0.5 })
  expect blames(doubted, [18, 33, 41]) and values_of(doubted)[flaw] < 0.8

  found = trunk.picture(wood, options: Options { smoothing: 0.5, confirmed: [18, 33, 41] })
  expect rays_with(found, :set_aside) == [] and values_of(found)[flaw] > 1.4

  // The smoothed flaw is still too faint for two of them.
  expect found.disagreeing == [18, 41]
}

test "a wrong total that's confirmed goes into the picture, and is still named" {
  trunk = sound_trunk(12, 12).mistyped(20, each(0.0, 1000.0))
  expect is_all_sound(trunk.picture(wood))

  found = trunk.picture(wood, options: Options { confirmed: [20] })
  expect found.rays[20].role == :fitted and found.disagreeing.has(20) and not is_all_sound(found)
}

test "totals that are too small are all named, and just those that aren't confirmed are set aside" {
  dead = rays_of(3, 12)
  options = Options { confirmed: dead[..4].map(at => Int(at)) }
  found = sound_trunk(12, 12).with_total(dead, 0.0).picture(wood, [], options)
  for order, at in dead {
    expect found.disagreeing.has(at)
    expect found.rays[at].role == if order < 4 { :fitted } else { :set_aside }
  }
}

test "a moderate error is caught when all the other rays are confirmed" {
  trunk = sound_trunk(12, 6).mistyped(0, 3.0)
  expect blames(trunk.picture(wood), [0])

  found = trunk.picture(wood, options: Options { confirmed: positions(1, 65) })
  expect rays_with(found, :withheld) == [] and blames(found, [0]) and is_all_sound(found)
}

// Doubles one total, and confirms the rest.
fn all_confirmed_but(trunk: Specimen, doubled: Size) -> Reconstruction {
  confirmed = positions(0, trunk.rays.size - 1).filter(at => at != doubled)
  trunk.mistyped(doubled, 2.0).picture(wood, options: Options { smoothing: 0.5, confirmed })
}

// Returns the mean of the cells whose centers are in the rot.
fn Specimen.rot_reading(self, found: Reconstruction) -> F64 {
  inside = picture_of([rot], @grid).map(value => value / rot.value)
  math.sum_of_pairs(inside, found.cells, (share, cell) => share * (cell.value() else 0.0))
    / math.sum(inside)
}

test "a doubled total is caught when all the other rays are confirmed" {
  trunk = sound_trunk(12, 20).with_disc(rot)
  found = all_confirmed_but(trunk, 41)
  expect blames(found, [41]) and trunk.rot_reading(found) >= 1.3
}

test "with the others confirmed, a doubled total is named on at least 100 of 120 rays" {
  trunk = sound_trunk(16, 20).with_disc(rot)
  var named = 0
  for at in 0..120 {
    found = all_confirmed_but(trunk, at)
    expect trunk.rot_reading(found) >= 1.25
    if found.disagreeing.has(at) { named += 1 }
  }

  expect named >= 100
}

test "no ray is withheld once more than three quarters are confirmed" {
  (last, withheld) = each((48, 7), (49, 0))
  found = sound_trunk(12, 6).picture(wood, options: Options { confirmed: positions(0, last) })
  expect rays_with(found, :withheld).size == withheld
}

const many_faults = Faults { noise: 0.0, share_misread: 0.2, factors: [0.0, -1.0, 2.0, 1000.0] }

// Makes a small trunk with known cells, and options that withhold and name rays freely.
fn any_small_trunk(edit rng: random.Rng) -> (Specimen, List<Known>, Options) {
  (sensors, side) = (rng.between(3, 10), rng.between(1, 8))
  (trunk, options) = any_trunk(sensors, side, many_faults, edit rng)
  (withheld_share, disagreement_factor) = (rng.float(), 1.0 + 5.0 * rng.float())
  (
    trunk,
    any_known(trunk.grid, edit rng),
    Options { ..options, passes: 4, withheld_share, disagreement_factor },
  )
}

test "confirmed rays are fitted if they can be, in any order, and coverage doesn't change" (
  seed: Int,
  choices: List<u8>,
) {
  var rng = random.new(seed)
  (trunk, known, options) = any_small_trunk(edit rng)
  confirmed = choices.map(choice => choice % trunk.rays.size)
  found = trunk.picture(wood, known, Options { ..options, confirmed })
  for at in confirmed {
    is_useful = interiors.crossings(trunk.grid, trunk.rays[at])
      .any(it => found.cells[it.cell] is not :known(_))

    expect found.rays[at].role == if is_useful { :fitted } else { :no_free_cell }
  }

  tidied = Set.of(confirmed).keys().sorted()
  expect found == trunk.picture(wood, known, Options { ..options, confirmed: tidied })
  expect found.coverage == interiors.coverage(trunk.grid, trunk.rays)
}

test "confirmed rays are weighed and named as they would be if none could be left out" (seed: Int) {
  var rng = random.new(seed)
  (trunk, known, options) = any_small_trunk(edit rng)
  confirmed = positions(0, trunk.rays.size - 1)
  expect trunk.picture(wood, known, Options { ..options, confirmed })
    == trunk.picture(wood, known, Options { ..options, withheld_share: 0.0, max_refits: 0 })
}
