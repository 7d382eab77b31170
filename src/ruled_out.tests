import ./scenes { Scene, apart }

fn Scene.small_totals(self, low: F64, tolerance: F64) -> List<Size> {
  ruled_out_readings(Scene { ..self, bounds: Bounds { low } }.survey(), Options { tolerance })
}

test "a total that's too small is below half of a least total that's above 0" {
  expect apart([2.0, 1.999, 0.0, -1.0]).small_totals(4.0, 0.0) == [1, 2, 3]
  expect apart([-1.0]).small_totals(0.001, 0.0) == [0]
  expect apart([-9.0]).small_totals(each(0.0, -1.0, -F64.infinity()), 0.0) == []
}

test "a total that's too small falls short by more than the tolerance times a typical total" {
  expect apart([1.0, 0.999, 6.0, 6.0, 6.0]).small_totals(4.0, 0.5) == [1]
}

test "a ray through known cells alone has a least total, even with no lower bound" {
  var scene = apart([1.0, 1.0])
  scene.known[0] = 4.0
  expect scene.small_totals(-F64.infinity(), 0.0) == [0]
}

fn Scene.large_totals(self, high: F64, tolerance: F64) -> List<Size> {
  ruled_out_readings(Scene { ..self, bounds: Bounds { high } }.survey(), Options { tolerance })
}

test "a total that's too large is above twice a greatest total that's above 0" {
  expect apart([8.0, 8.001, -9.0]).large_totals(4.0, 0.0) == [1]
  expect apart([9.0]).large_totals(each(0.0, -1.0, F64.infinity()), 0.0) == []
}

test "a total that's too large is over by more than the tolerance times a typical total" {
  // The last three totals are most of them, but a typical total is still 2.
  expect apart([2.0, 10.0, 10.001, 99.0]).large_totals(4.0, 3.0) == [2, 3]
  expect apart([9.0, 9.0]).large_totals(4.0, 1e9) == [0, 1]
}
