// Surveys with totals that are too large for any picture within the bounds, as from a stuck sensor.

import interiors { Bounds, Grid, Known, Options, Point, Reconstruction, reconstruct }
import ./surveys { ray, rays_with }
import ./trunks { Trunk, blames, is_all_sound, rays_of, wood }

fn rays_of_all(stuck: [Size], sensors: Size) -> List<Size> {
  Set.of(stuck.flat_map(sensor => rays_of(sensor, sensors))).keys().sorted()
}

test "three stuck sensors of eight are named, though they give most of the totals" {
  stuck = rays_of_all([0, 3, 5], 8)
  trunk = Trunk(8, 12).reading(stuck, 9999.0)
  found = trunk.picture(wood)
  expect stuck.size == 18 and blames(found, stuck) and is_all_sound(found)

  reported = trunk.picture(wood, options: Options { max_refits: 0 })
  expect reported.disagreeing == stuck and rays_with(reported, :set_aside) == []

  options =
    each(Options { tolerance: F64.infinity() }, Options { disagreement_factor: F64.infinity() })

  expect blames(trunk.picture(wood, [], options), [])
}

// Three rays cross a cell that's known to be 5, and one that's at most 3.
fn three_rays_reading(total: F64) -> Reconstruction {
  reconstruct(
    Grid.new(2, 1, Point.new(0.0, 0.0), Point.new(2.0, 1.0)),
    [0.25, 0.5, 0.75].map(y => ray(0.0, y, 2.0, y)),
    [total; 3],
    Bounds { low: 0.0, high: 3.0 },
    [Known { column: 0, row: 0, value: 5.0 }],
    Options { withheld_share: 0.0 },
  )
}

test "a total is too large above twice its greatest, which counts known cells at their values" {
  at_limit = three_rays_reading(16.0)
  expect blames(at_limit, []) and at_limit.cells == [:known(5.0), :estimated(3.0)]

  beyond = three_rays_reading(16.5)
  expect blames(beyond, [0, 1, 2]) and beyond.cells == [:known(5.0), :unknown]
}
