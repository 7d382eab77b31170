// How the options decide which rays each fit uses.

import interiors { Options, Reconstruction, reconstruct }
import random
import ./surveys {
  Disc, casting, measure_discs, positive, rays_with, ring, square, views, with_noise,
}
import ./trunks { between, sound_trunk, with_flaw, wood }

// Reconstructs the casting from 100 rays, of which those that are listed are off by that much. Each
// ray shares a cell with others, so any of them can be set aside.
fn with_errors(errors: [(Int, F64)], options: Options) -> Reconstruction {
  rays = views(10, 10)
  var totals = with_noise(measure_discs(casting, rays), 0.02, 1)
  for (at, error) in errors { totals[at] += error }
  reconstruct(square(6), rays, totals, positive, [], options)
}

test "the seed chooses the withheld rays, and the share says how many" {
  max_refits = each(0, 3)
  drawn = [0, 1, 2].map(seed => {
    rays_with(with_errors([], Options { seed, max_refits, withheld_share: 0.245 }), :withheld)
  })

  expect drawn.all(rays => rays.size == 25) and Set.of(drawn).size == 3
}

test "setting a ray aside changes at most one of the withheld rays" (seed: Int, choice: u8) {
  at = choice % 100
  options = Options { seed, passes: 3, disagreement_factor: 50.0 }
  before = rays_with(with_errors([], options), :withheld)
  found = with_errors([(at, 1e4)], options)
  after = rays_with(found, :withheld)
  expect rays_with(found, :set_aside) == [at]
  expect after.size == before.size and before.all(ray => ray == at or after.has(ray))
}

// Returns the rays that are set aside and those that disagree.
fn after_refits(errors: [(Int, F64)], max_refits: Int) -> (List<Size>, List<Size>) {
  found = with_errors(errors, Options { max_refits })
  (rays_with(found, :set_aside), found.disagreeing)
}

test "refits go on for as long as they're allowed, when one bad ray hides the next" {
  errors = [(14, 3.0), (15, 1.5), (55, 1.5), (83, 1.0)]
  expect after_refits(errors, 0) == ([], [14])
  expect after_refits(errors, 1) == ([14], [14, 15])
  expect after_refits(errors, 2) == ([14, 15], [14, 15, 55])
  expect after_refits(errors, each(3, Int.max_value())) == ([14, 15, 55], [14, 15, 55])
}

test "refits that go round in a circle end, however many are allowed" {
  // One ray disagrees whenever it's in use, and is cleared whenever it's set aside.
  trunk = [
    Disc { x: 0.0, y: 0.0, radius: 1.0, value: 1.0 },
    Disc { x: -0.3, y: 0.1, radius: 0.3, value: 1.0 },
  ]

  totals = measure_discs(trunk, ring(8))
  max_refits = each(0, 1, 2, 3, Int.max_value() - 1, Int.max_value())
  found = reconstruct(square(8), ring(8), totals, positive, [], Options { max_refits })
  expect not rays_with(found, :set_aside).has(7) and found.disagreeing.has(7)
}

test "a flaw doesn't fade when the refits go round in a circle, however many are allowed" {
  // A good ray through the flaw disagrees whenever it's in use, and is cleared when it's set aside.
  trunk = with_flaw(sound_trunk(16, 12), 4, 1, 3.0)
  found = trunk.picture(wood, options: Options { max_refits: each(1, 2, 3, 1_000_000_000_000) })
  expect found.cells[trunk.grid.index(4, 1)] is :estimated(value) and value > 2.0
  expect found.disagreeing == [between(8, 12)] and rays_with(found, :set_aside) == []
  expect found == trunk.picture(wood, options: Options { max_refits: 0 })
}

test "once plenty of refits are allowed, a few more never change the result" (seed: Int) {
  var rng = random.new(seed)
  errors = List.filled_by(rng.below(12), _ => (rng.below(100), 2.0 * rng.normal()))
  options = Options { seed, passes: 4, disagreement_factor: 2.0 + 4.0 * rng.float() }
  found = with_errors(errors, Options { ..options, max_refits: 1_000_000_000_000 })
  for more in 1..=3 {
    expect with_errors(errors, Options { ..options, max_refits: 1_000_000_000_000 + more }) == found
  }
}

test "a ray that's set aside is named, though the last fit allowed has cleared it" {
  // Which rays are set aside here depends on the last digit of the sensors' places.
  trunk = with_flaw(sound_trunk(12, 12), 6, 10, 3.0)
  found = trunk.picture(wood, options: Options { max_refits: 1 })
  expect found.cells[trunk.grid.index(6, 10)] is :estimated(value)
    and (value - 1.288_515).abs() < 1e-6
  expect rays_with(found, :set_aside) == [between(0, 2), between(1, 4)]
  expect found.disagreeing == [between(0, 2), between(1, 4)]
}

test "leaving out a wild total doesn't use up a refit" {
  expect after_refits([(14, 3.0), (70, 1e4)], 1).0 == [14, 70]
}
