import ./bounds { Bounds }
import ./scenes { Scene, apart }

test "an infinite factor or tolerance names nothing, even if every total is 0 and too small" {
  scene = Scene { ..apart([0.0, 0.0]), bounds: Bounds { low: 1.0 }, values: List.filled(8, 1.0) }

  expect scene.named(6.0, 0.02) == [0, 1]
  expect scene.named(F64.infinity(), 0.0) == [] and scene.named(6.0, F64.infinity()) == []
}
