import ./bounds { Bounds }
import ./grid { Grid, Point }
import ./scenes { Scene, apart, sharing, upright }
import ./tracing { Ray }

test "a ray has to be above the factor times the median mismatch, which is the lower of two" {
  expect apart([1.0, -1.0, 2.0, 6.0]).named(6.0, 0.0) == []
  expect apart([1.0, -1.0, 2.0, each(6.001, -6.001)]).named(6.0, 0.0) == [3]
}

test "the median is the largest of those for all, fitted and withheld rays" {
  scene = apart([1.0, 1.0, 1.0, 1.0, 2.0, 2.0, 12.0])
  expect scene.named(6.0, 0.0) == [6]

  (rest, pair) = each((Role.fitted, Role.withheld), (Role.withheld, Role.fitted))
  expect Scene { ..scene, roles: [rest, rest, rest, rest, pair, pair, rest] }.named(6.0, 0.0) == []

  // Set-aside rays have no median of their own, but they count among all the rays.
  aside = Role.set_aside
  few_aside = Scene { ..scene, roles: [rest, rest, rest, rest, aside, aside, aside] }
  expect few_aside.named(6.0, 0.0) == [6]
  most_aside = Scene { ..apart([1.0, 2.0, 2.0, 12.0]), roles: [rest, aside, aside, aside] }
  expect most_aside.named(6.0, 0.0) == []
}

test "a ray has to be above the tolerance times the median size of the totals that aren't 0" {
  expect apart([0.0, 0.0, 0.0, 0.0, -4.0, 4.0, 8.0]).named(1.0, 2.0) == []
  expect apart([0.0, 0.0, 0.0, 0.0, -4.0, 4.0, 8.001]).named(1.0, 2.0) == [6]
}

test "a ray has to be above three times the median in a free cell that it shares" {
  expect sharing(2.0, 6.0).named(6.0, 0.0) == []
  expect sharing(2.0, 6.001).named(6.0, 0.0) == [1]

  var through_known = sharing(2.0, 6.0)
  through_known.known[0] = 0.0
  expect through_known.named(6.0, 0.0) == [0, 1]
}

test "a named ray stops counting in its cells if it's off by more than three typical totals" {
  expect sharing(2.0, 12.0).named(6.0, 0.0) == [1]
  expect sharing(2.0, 12.001).named(6.0, 0.0) == [0, 1]
}

test "no cell is blamed for totals that are over three typical totals outside the bounds" {
  (sign, bounds) = each((1.0, Bounds { high: 16.0 }), (-1.0, Bounds { low: -16.0 }))
  expect Scene { ..sharing(sign * 28.0, sign * 28.0), bounds }.named(6.0, 0.0) == []

  beyond = Scene { ..sharing(sign * 28.001, sign * 28.001), bounds }
  expect beyond.named(6.0, 0.0) == [0, 1]

  // A higher limit for all the rays applies here too.
  expect beyond.named(6.0, 4.0) == []
}

test "a total that's too small doesn't count in a cell's median" {
  // The second total is only three times as far off as the first, which would shield it.
  scene = sharing(2.0, 6.0)
  expect Scene { ..scene, bounds: Bounds { low: 4.0 } }.named(6.0, 0.0) == []
  expect Scene { ..scene, bounds: Bounds { low: 4.001 } }.named(6.0, 0.0) == [0, 1]
}

test "a total that's too large doesn't count in a cell's median" {
  // The second total is further off than the first, which would otherwise shield it.
  scene = sharing(9.0, -10.0)
  expect Scene { ..scene, bounds: Bounds { high: 4.5 } }.named(6.0, 0.0) == []
  expect Scene { ..scene, bounds: Bounds { high: 4.499 } }.named(6.0, 0.0) == [0, 1]
}

test "an infinite factor or tolerance names nothing, even if every total is 0 and too small" {
  scene = Scene { ..apart([0.0, 0.0]), bounds: Bounds { low: 1.0 }, values: List.filled(8, 1.0) }

  expect scene.named(6.0, 0.02) == [0, 1]
  expect scene.named(F64.infinity(), 0.0) == [] and scene.named(6.0, F64.infinity()) == []
}

// Judges an upright ray on two cells that are 4 by 1, so it may move 2 to the left or right. They
// give it a total of 1 or 9, or 5 along their border. Two other rays set the median mismatch.
fn is_named_at(x: F64, total: F64, usual: F64 = 0.0) -> Bool {
  outside = Ray { from: Point(20.0, 0.0), to: Point(20.0, 1.0) }
  scene = Scene {
    grid: Grid(2, 1, Point(0.0, 0.0), Point(8.0, 1.0)),
    known: [none, none],
    rays: [Ray { from: Point(x, 0.0), to: Point(x, 1.0) }, outside, outside.moved(1.0, 0.0)],
    totals: [total, usual, usual],
    roles: [:set_aside, :no_free_cell, :no_free_cell],
    values: [1.0, 9.0],
  }

  scene.named(6.0, 0.0).has(0)
}

test "a total isn't blamed if the picture gives it within half a cell to either side" {
  expect not is_named_at(each(2.25, 5.75), each(1.0, 5.0, 9.0))
  expect is_named_at(each(2.25, 5.75), each(0.999, 9.001))
  expect not is_named_at(2.0, 5.0) and is_named_at(2.0, 5.001)
}

test "only the part of a mismatch that moving the ray doesn't explain counts toward a limit" {
  expect not is_named_at(2.25, 15.0, usual: 1.0) and is_named_at(2.25, 15.001, usual: 1.0)
}

test "a ray at the very end of the accepted range is still judged" {
  edge = Ray { from: Point(1e60, 0.0), to: Point(1e60, 1e60) }
  scene = Scene {
    grid: Grid(1, 1, Point(0.0, 0.0), Point(1e60, 1e60)),
    known: [none],
    rays: [edge.moved(0.0, -2e59), edge.moved(0.0, -1e59), edge],
    totals: [0.0, 0.0, 1.0],
    roles: [:fitted, :fitted, :fitted],
    values: [0.0],
  }

  expect scene.named(6.0, 0.0) == [2]
}

test "an infinite factor or tolerance names nothing, even if the median mismatch is 0" {
  scene = apart([0.0, 0.0, 5.0])
  expect scene.named(6.0, 0.0) == [2]
  expect scene.named(F64.infinity(), 0.0) == [] and scene.named(6.0, F64.infinity()) == []
}

test "a ray is wild if it's off by more than three typical totals, or a higher tolerance" {
  (total, tolerance, is_wild) = each(
    (8.0, 0.02, false),
    (8.001, 0.02, true),
    (-4.0, 0.02, false),
    (-4.001, 0.02, true),
    (12.0, 5.0, false),
    (12.001, 5.0, true),
  )

  scene = apart([2.0, 2.0, 2.0, total])
  expect wild_readings(scene.survey(), scene.roles, Options { tolerance }).has(3) == is_wild
}

test "a ray that's alone in its role can still be wild" {
  (rest, alone) = each((Role.fitted, Role.withheld), (Role.withheld, Role.fitted))
  expect wild_readings(apart([2.0, 2.0, 2.0, 99.0]).survey(), [rest, rest, rest, alone], Options {
    tolerance: 0.0,
  }) == [3]
}

// Three rays each measure a cell, at a level of 1. A wild one, which reads 18, runs on from the
// third cell into a fourth. The uniform picture gives it 2, and so is off by 16.
fn is_borne_out(third_cell: F64, fourth_cell: F64, fourth_role: Role) -> Bool {
  var scene = upright([(0, 1.0), (1, 1.0), (2, 1.0), (3, 1.0), (2, 18.0)])
  scene.rays[4] = Ray { from: Point(2.0, 0.5), to: Point(4.0, 0.5) }
  (scene.roles[3], scene.roles[4]) = (fourth_role, :set_aside)
  (scene.values[2], scene.values[3]) = (third_cell, fourth_cell)
  borne_out(scene.survey(), [4], scene.roles, scene.values) == [4]
}

test "a wild ray is borne out if the estimated cells explain a quarter of its mismatch" {
  expect is_borne_out(each(5.0, 17.0, 29.0), 1.0, :set_aside)
  expect not is_borne_out(each(1.0, 4.999, 29.001), 1.0, :set_aside)
}

test "the guess for an unknown cell neither bears a ray out nor stops that" {
  expect not is_borne_out(1.0, 17.0, :set_aside) and is_borne_out(5.0, -99.0, :set_aside)
}

test "a wild ray that leaves no cell unknown is left to the refits" {
  expect not is_borne_out(17.0, 1.0, :fitted)
}
