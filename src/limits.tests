import ./scenes { Scene, apart }

test "a ray has to be above the factor times the median mismatch, which is the lower of two" {
  expect apart([1.0, -1.0, 2.0, 6.0]).named(6.0, 0.0) == []
  expect apart([1.0, -1.0, 2.0, each(6.001, -6.001)]).named(6.0, 0.0) == [3]
}

test "the median is the largest of those for all, fitted and withheld rays" {
  scene = apart([1.0, 1.0, 1.0, 1.0, 2.0, 2.0, 12.0])
  expect scene.named(6.0, 0.0) == [6]

  (rest, pair) = each((Role.fitted, Role.withheld), (Role.withheld, Role.fitted))
  expect Scene { ..scene, roles: [rest, rest, rest, rest, pair, pair, rest] }.named(6.0, 0.0) == []

  // Set-aside rays have no median of their own, but they count among all the rays.
  aside = Role.set_aside
  few_aside = Scene { ..scene, roles: [rest, rest, rest, rest, aside, aside, aside] }
  expect few_aside.named(6.0, 0.0) == [6]
  most_aside = Scene { ..apart([1.0, 2.0, 2.0, 12.0]), roles: [rest, aside, aside, aside] }
  expect most_aside.named(6.0, 0.0) == []
}

test "a ray has to be above the tolerance times the median size of the totals that aren't 0" {
  expect apart([0.0, 0.0, 0.0, 0.0, -4.0, 4.0, 8.0]).named(1.0, 2.0) == []
  expect apart([0.0, 0.0, 0.0, 0.0, -4.0, 4.0, 8.001]).named(1.0, 2.0) == [6]
}

test "an infinite factor or tolerance names nothing, even if the median mismatch is 0" {
  scene = apart([0.0, 0.0, 5.0])
  expect scene.named(6.0, 0.0) == [2]
  expect scene.named(F64.infinity(), 0.0) == [] and scene.named(6.0, F64.infinity()) == []
}
