// Surveys of a sound trunk in which one time was mistyped.

import interiors { Bounds, Grid, Known, Options, Point, Reconstruction, reconstruct }
import ./specimens { Specimen, blames }
import ./surveys { positive, ray, rays_with, with_noise }
import ./trunks { between, is_all_sound, is_sound, rays_of, sound_trunk, sound_wood, wood }

test "a wild total is set aside though a cell has no other ray, and that cell is unknown" {
  trunk = sound_trunk(12, 12).mistyped(between(1, 2), 1000.0)
  found = trunk.picture(each(positive, wood))
  expect blames(found, [between(1, 2)]) and found.rays[between(1, 2)].predicted.is_finite()

  lone = trunk.grid.index(10, 10)
  expect found.cells[lone] == :unknown and found.coverage[lone].rays == 1
  expect found.cells.count(cell => cell == :unknown) == 13
  expect found.coverage.count(seen => seen.rays == 0) == 12
  expect found.cells.count(cell => is_sound(cell)) == 131
}

test "an unknown cell counts in a prediction as the fitted rays' mean value, within the bounds" {
  // The first two cells are 1 and 3, and only the wild ray reaches the third.
  grid = Grid.new(3, 1, Point.new(0.0, 0.0), Point.new(3.0, 1.0))
  rays = [ray(0.5, 0.0, 0.5, 1.0), ray(1.5, 0.0, 1.5, 1.0), ray(1.0, 0.5, 3.0, 0.5)]
  (low, predicted) = each((0.0, 3.0 + 2.0), (2.5, 3.0 + 2.5))
  found = reconstruct(grid, rays, [1.0, 3.0, 1e6], Bounds { low })
  expect found.cells[2] == :unknown and found.rays[2].predicted == predicted
}

test "with no wild total, a cell that has one ray is estimated" {
  trunk = sound_trunk(12, 12)
  found = trunk.picture()
  expect blames(found, []) and is_sound(found.cells[trunk.grid.index(10, 10)])
  expect found.cells.count(cell => is_sound(cell)) == 132
}

test "a known cell stays known when its only ray is set aside" {
  trunk = sound_trunk(12, 12).mistyped(between(1, 2), 1000.0)
  found = trunk.picture(known: [Known { column: 10, row: 10, value: sound_wood }])
  expect blames(found, [between(1, 2)])
  expect found.cells[trunk.grid.index(10, 10)] == :known(sound_wood)
  expect is_all_sound(found) and found.cells.count(cell => is_sound(cell)) == 131
}

test "a total that's ten times too large is set aside among eight sensors" {
  trunk = sound_trunk(8, 8).mistyped(between(0, 1), 10.0)
  found = trunk.picture()
  expect blames(found, [between(0, 1)])
  for lone in [trunk.grid.index(7, 5), trunk.grid.index(7, 6)] {
    expect found.cells[lone] == :unknown and found.coverage[lone].rays == 1
  }

  expect is_all_sound(found) and found.cells.count(cell => is_sound(cell)) == 58
}

test "a wild total is caught on every ray of twelve sensors" {
  at = each(0..66)
  found = sound_trunk(12, 12).mistyped(at, 1000.0).picture()
  expect blames(found, [at]) and is_all_sound(found)
}

test "a wild total is caught on every ray of five sensors, of which only one is withheld" {
  at = each(0..10)
  found = sound_trunk(5, 5).mistyped(at, 1000.0).picture()
  expect blames(found, [at]) and is_all_sound(found)
}

test "wild totals are caught on two rays of eight sensors, though only three are withheld" {
  sound = sound_trunk(8, 6)
  withheld = rays_with(sound.picture(), :withheld)
  expect withheld.size == 3
  found = sound.mistyped(withheld[0], 1000.0).mistyped(withheld[1], 1000.0).picture()
  expect blames(found, withheld[..2]) and is_all_sound(found)
}

test "a wild total is caught though it shares a cell with just one ray, which is wilder" {
  (wild, wilder) = (between(8, 9), between(8, 10))
  found =
    sound_trunk(12, 12).mistyped(wild, 1e3).mistyped(wilder, 1e6).picture(each(positive, wood))
  expect blames(found, [wild, wilder]) and is_all_sound(found)
}

test "a dead sensor's rays are caught, since no flaw within the bounds could give their totals" {
  var trunk = sound_trunk(12, 12)
  dead = List.filled_by(11, other => between(other, 11))
  for at in dead { trunk.totals[at] = 9999.0 }
  found = trunk.picture(wood)
  expect blames(found, dead) and is_all_sound(found)
}

test "with no refits, a wild total is still fitted" {
  trunk = sound_trunk(12, 12).mistyped(between(1, 2), 1000.0)
  found = trunk.picture(wood, options: Options { max_refits: 0 })
  expect found.disagreeing == [between(1, 2)] and found.rays[between(1, 2)].role == :fitted
  expect found.cells[trunk.grid.index(10, 10)] is :estimated(_)
}

test "a ray that shares no cell is believed" {
  grid = Grid.new(4, 1, Point.new(0.0, 0.0), Point.new(4.0, 1.0))
  rays = [0.5, 1.5, 2.5, 3.5].map(x => ray(x, 0.0, x, 1.0))
  found = reconstruct(grid, rays, [1.0, 1.0, 1.0, 1000.0], positive)
  expect blames(found, [])
  expect found.cells == [:estimated(1.0), :estimated(1.0), :estimated(1.0), :estimated(1000.0)]
}

test "a wild total on a ray that shares no cell leaves the other cells sound" {
  // The extra ray is across a corner of the grid, which the trunk's rays don't reach.
  sound = sound_trunk(12, 12)
  rays = sound.rays + [ray(0.26, 0.29, 0.29, 0.26)]
  found = Specimen { ..sound, rays, totals: sound.totals + [25.0] }.picture(each(positive, wood))
  expect found.rays[66].role == :fitted and found.cells[sound.grid.index(11, 11)] is :estimated(_)
  expect found.cells.count(cell => is_sound(cell)) == 132
}

test "a ray that shares only a known cell is still fitted when the bounds get it named" {
  grid = Grid.new(4, 1, Point.new(0.0, 0.0), Point.new(4.0, 1.0))
  rays = [ray(0.5, 0.0, 0.5, 1.0), ray(1.0, 0.5, 3.0, 0.5), ray(2.0, 0.5, 4.0, 0.5)]
  known = [Known { column: 2, row: 0, value: 1.0 }]
  found = reconstruct(grid, rays, [1.0, 2.0, 1000.0], wood, known)
  expect found.disagreeing == [2] and found.rays[2].role == :fitted
  expect found.cells[3] == :estimated(3.0)
}

test "the guess for an unknown cell doesn't bear out a wild total" {
  // The first ray shares no cell, so it's believed, and it raises the fitted rays' mean to 250.
  grid = Grid.new(5, 1, Point.new(0.0, 0.0), Point.new(5.0, 1.0))
  rays = [0.5, 1.5, 2.5, 3.5].map(x => ray(x, 0.0, x, 1.0)) + [ray(3.0, 0.5, 5.0, 0.5)]
  found = reconstruct(grid, rays, [997.0, 1.0, 1.0, 1.0, 500.0], positive)
  expect blames(found, [4]) and found.cells[4] == :unknown
}

type Sensors = Int where 4 <= it <= 16
type Side = Int where 4 <= it <= 18
type Percent = Int where 0 <= it <= 99
type Exponent = Int where 2 <= it <= 50

test "one wild total never spoils a sound trunk, whichever ray it's on" (
  sensors: Sensors,
  side: Side,
  slip: (u8, Exponent, Bool),
  core: (u8, u8)?,
  has_upper_bound: Bool,
  withheld: Percent,
  seed: Int,
) {
  (choice, exponent, is_negative) = slip
  sound = sound_trunk(sensors, side)
  at = choice % sound.rays.size
  trunk = sound.mistyped(at, (if is_negative { -1.0 } else { 1.0 }) * 10.0.powi(exponent))
  var known = List<Known>()
  if core is some((column, row)) {
    known.push(Known { column: column % side, row: row % side, value: sound_wood })
  }

  options = Options { withheld_share: F64(withheld) / 100.0, seed, smoothing: each(0.0, 1.0) }
  found = trunk.picture(if has_upper_bound { wood } else { positive }, known, options)
  can_be_checked = trunk.shares_a_free_cell(at, known)
  expect (found.rays[at].role == :set_aside) == can_be_checked
  if can_be_checked { expect blames(found, [at]) and is_all_sound(found) }
}

// A ring of at least 15 rays, so that three slips, or one sensor's, are few among them.
type ManySensors = Int where 6 <= it <= 16

fn Specimen.cells_of(self, at: Size) -> Set<Size> {
  Set.of(interiors.crossings(@grid, @rays[at]).map(it => it.cell))
}

// Expects the mistyped rays to be named and set aside, and the rest to show a sound trunk.
fn expect_caught(found: Reconstruction, slips: [Size]) {
  expect blames(found, slips.sorted())
  expect is_all_sound(found)
}

test "wild totals on rays that don't meet are caught, whichever rays are withheld" (
  sensors: ManySensors,
  side: Side,
  withheld: Percent,
  seed: Int,
) {
  var trunk = sound_trunk(sensors, side)
  options = Options { withheld_share: F64(withheld) / 100.0, seed }
  sound = trunk.picture(options: options)

  // The slips go to the smaller of the two sets of rays first, where they weigh the most.
  var slips = List<Size>()
  sets = [rays_with(sound, :withheld), rays_with(sound, :fitted)].sorted_by(rays => rays.size)
  for at in sets[0] + sets[1] {
    if slips.size < 3 and not slips.any(it => trunk.cells_of(it).has_any(trunk.cells_of(at))) {
      slips.push(at)
      trunk = trunk.mistyped(at, 1000.0)
    }
  }

  expect_caught(trunk.picture(options: options), slips)
}

// Returns up to three rays that meet in a cell, which is one of those that the fewest rays share.
fn Specimen.meeting_rays(self, choice: u8) -> List<Size> {
  crossed = List.filled_by(@rays.size, at => @cells_of(at))
  all = List.filled_by(@rays.size, at => Size(at))
  meetings = List
    .filled_by(@grid.cell_count(), cell => all.filter(at => crossed[at].has(cell)))
    .filter(rays => rays.size > 1)
    .sorted_by(rays => rays.size)

  copy meetings[choice % min(meetings.size, 20)].first_items(3)
}

test "wild totals of very different sizes don't pass for a flaw in the cell where they meet" (
  sensors: ManySensors,
  side: Side,
  choice: u8,
  are_negative: [Bool; 3],
  has_upper_bound: Bool,
  seed: Int,
) {
  var trunk = sound_trunk(sensors, side)
  slips = trunk.meeting_rays(choice)
  for i, at in slips {
    trunk = trunk.mistyped(at, (if are_negative[i] { -1.0 } else { 1.0 }) * 1e3.powi(i + 1))
  }

  bounds = if has_upper_bound { wood } else { positive }
  expect_caught(trunk.picture(bounds, options: Options { seed }), slips)
}

test "totals far outside what the bounds allow are caught, however well they agree" (
  sensors: ManySensors,
  side: Side,
  choice: u8,
  is_whole_sensor: Bool,
  reading: (Exponent, Bool),
  seed: Int,
) {
  var trunk = sound_trunk(sensors, side)
  slips = if is_whole_sensor {
    rays_of(choice % sensors, sensors)
  } else {
    trunk.meeting_rays(choice)
  }

  (exponent, is_negative) = reading
  for at in slips {
    trunk.totals[at] = (if is_negative { -1.0 } else { 1.0 }) * 10.0.powi(exponent)
  }

  bounds = if is_negative { positive } else { wood }
  expect_caught(trunk.picture(bounds, options: Options { seed }), slips)
}

test "what a set-aside ray read makes no difference to the picture" (
  sensors: Sensors,
  choice: u8,
  exponent: Exponent,
  seed: Int,
) {
  // With noise, the cells differ from each other and the choice of pass matters.
  sound = sound_trunk(sensors, sensors)
  trunk = Specimen { ..sound, totals: with_noise(sound.totals, 0.005, seed) }
  at = choice % trunk.rays.size
  options = Options { seed, smoothing: each(0.0, 0.5) }
  first = trunk.mistyped(at, 1000.0).picture(options: options)
  second = trunk.mistyped(at, 1000.0 * 10.0.powi(exponent)).picture(options: options)
  expect first.rays[at].role == :set_aside
  expect first == second
}
