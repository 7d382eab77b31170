import ./bounds { Bounds }
import ./scenes { Scene, apart, upright }

fn Scene.judged_by(self) -> List<F64> { picture_to_judge_by(@survey(), @roles, @values) }

test "a picture is evened out if the rays that it misses on one side lead by over half" {
  sign = each(1.0, -1.0)
  level = apart([1.0, 1.0, 1.0, -1.0].map(total => sign * total))
  expect level.judged_by() == level.values

  // Totals of 0 don't count toward the half, and nor do rays that aren't fitted.
  var leaning = apart([1.0, 1.0, 1.0, 1.0, -1.0, 0.0, -1.0].map(total => sign * total))
  leaning.roles[6] = each(Role.withheld, Role.set_aside)
  expect leaning.judged_by() == [sign, sign, sign, sign, -sign, 0.0, 0.0, 0.0]
}

test "a mismatch only makes a picture lean if it's above a fiftieth of a typical total" {
  (value, judged) = each((49.0, 49.0), (48.5, 50.0))
  expect apart([50.0]).with_values(value).judged_by()[0] == judged
}

test "evening out moves each cell by the mean of what its rays ask for, within the bounds" {
  scene = Scene { ..upright([(0, 1.0), (0, 4.0), (1, 9.0)]), bounds: Bounds { high: 5.0 } }
  expect scene.judged_by()[..3] == [2.5, 5.0, 0.0]
}
