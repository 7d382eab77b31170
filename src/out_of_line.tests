import ./bounds { Bounds }
import ./scenes { Scene, sharing }

test "a ray has to be above three times the median in a free cell that it shares" {
  expect sharing(2.0, 6.0).named(6.0, 0.0) == []
  expect sharing(2.0, 6.001).named(6.0, 0.0) == [1]

  var through_known = sharing(2.0, 6.0)
  through_known.known[0] = 0.0
  expect through_known.named(6.0, 0.0) == [0, 1]
}

test "a named ray stops counting in its cells if it's off by more than three typical totals" {
  expect sharing(2.0, 12.0).named(6.0, 0.0) == [1]
  expect sharing(2.0, 12.001).named(6.0, 0.0) == [0, 1]
}

test "no cell is blamed for totals that are over three typical totals outside the bounds" {
  (sign, bounds) = each((1.0, Bounds { high: 16.0 }), (-1.0, Bounds { low: -16.0 }))
  expect Scene { ..sharing(sign * 28.0, sign * 28.0), bounds }.named(6.0, 0.0) == []

  beyond = Scene { ..sharing(sign * 28.001, sign * 28.001), bounds }
  expect beyond.named(6.0, 0.0) == [0, 1]

  // A higher limit for all the rays applies here too.
  expect beyond.named(6.0, 4.0) == []
}

test "a total that's too small doesn't count in a cell's median" {
  // The second total is only three times as far off as the first, which would shield it.
  scene = sharing(2.0, 6.0)
  expect Scene { ..scene, bounds: Bounds { low: 4.0 } }.named(6.0, 0.0) == []
  expect Scene { ..scene, bounds: Bounds { low: 4.001 } }.named(6.0, 0.0) == [0, 1]
}

test "a total that's too large doesn't count in a cell's median" {
  // The second total is further off than the first, which would otherwise shield it.
  scene = sharing(9.0, -10.0)
  expect Scene { ..scene, bounds: Bounds { high: 4.5 } }.named(6.0, 0.0) == []
  expect Scene { ..scene, bounds: Bounds { high: 4.499 } }.named(6.0, 0.0) == [0, 1]
}
