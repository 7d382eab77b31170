import ./grid { Point }
import ./scenes { apart, upright }
import ./tracing { Ray }

test "a ray is wild if it's off by more than three typical totals, or a higher tolerance" {
  (total, tolerance, is_wild) = each(
    (8.0, 0.02, false),
    (8.001, 0.02, true),
    (-4.0, 0.02, false),
    (-4.001, 0.02, true),
    (12.0, 5.0, false),
    (12.001, 5.0, true),
  )

  scene = apart([2.0, 2.0, 2.0, total])
  expect wild_readings(scene.survey(), scene.roles, Options { tolerance }).has(3) == is_wild
}

test "a ray that's alone in its role can still be wild" {
  (rest, alone) = each((Role.fitted, Role.withheld), (Role.withheld, Role.fitted))
  expect wild_readings(apart([2.0, 2.0, 2.0, 99.0]).survey(), [rest, rest, rest, alone], Options {
    tolerance: 0.0,
  }) == [3]
}

// Three rays each measure a cell, at a level of 1. A wild one, which reads 18, runs on from the
// third cell into a fourth. The uniform picture gives it 2, and so is off by 16.
fn is_borne_out(third_cell: F64, fourth_cell: F64, fourth_role: Role) -> Bool {
  var scene = upright([(0, 1.0), (1, 1.0), (2, 1.0), (3, 1.0), (2, 18.0)])
  scene.rays[4] = Ray { from: Point(2.0, 0.5), to: Point(4.0, 0.5) }
  (scene.roles[3], scene.roles[4]) = (fourth_role, :set_aside)
  (scene.values[2], scene.values[3]) = (third_cell, fourth_cell)
  borne_out(scene.survey(), [4], scene.roles, scene.values) == [4]
}

test "a wild ray is borne out if the estimated cells explain a quarter of its mismatch" {
  expect is_borne_out(each(5.0, 17.0, 29.0), 1.0, :set_aside)
  expect not is_borne_out(each(1.0, 4.999, 29.001), 1.0, :set_aside)
}

test "the guess for an unknown cell neither bears a ray out nor stops that" {
  expect not is_borne_out(1.0, 17.0, :set_aside) and is_borne_out(5.0, -99.0, :set_aside)
}

test "a wild ray that leaves no cell unknown is left to the refits" {
  expect not is_borne_out(17.0, 1.0, :fitted)
}
