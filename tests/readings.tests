// Surveys in which some rays were measured more than once.

import interiors { Bounds, Grid, Options, Point, Ray }
import ./surveys { ray, rays_with }
import ./trunks { Trunk, blames, rot, wood }

fn reversed(line: Ray) -> Ray { Ray { from: line.to, to: line.from } }

// Lists every reading again, the other way round.
fn Trunk.both_ways(self) -> Trunk {
  Trunk { ..self, rays: @rays + @rays.map(reversed), totals: @totals + @totals }
}

test "a total that's tripled both ways is named both ways, on at least 100 of 120 rays" {
  sound = Trunk(16, 20)
  caught = List.filled_by(120, at => Size(at)).count(at => {
    named = sound.mistyped(at, 3.0).both_ways().picture(wood).disagreeing
    named.has(at) and named.has(at + 120)
  })

  expect caught >= 100
}

test "noisy readings of a ray are withheld together, and aren't named" {
  var trunk = Trunk(16, 20).with_disc(rot).both_ways()
  for at in 0..240 {
    trunk.totals[at] *= if at < 120 { 1.01 } else { 0.99 }
  }

  found = trunk.picture(wood, options: Options { smoothing: 0.5, seed: each(0..10) })
  withheld = rays_with(found, :withheld)
  expect found.disagreeing == [] and withheld.size == 24
  for at in 0..120 { expect withheld.has(at) == withheld.has(at + 120) }
}

test "listing each reading both ways doesn't flatter the withheld error" {
  (trunk, options) = (Trunk(16, 20).with_disc(rot), Options { seed: each(0..5) })
  [once, twice] = [trunk, trunk.both_ways()].map(survey => {
    found = survey.picture(wood, [], options)
    found.withheld_errors[found.best_pass]
  }) else panic("there are two surveys")

  expect twice > 0.5 * once
}

// Lists one ray again, with another total.
fn Trunk.read_again(self, at: Size, total: F64) -> Trunk {
  Trunk { ..self, rays: @rays + [@rays[at]], totals: @totals + [total] }
}

test "a tripled total that's repeated five times is still named, on at least 100 of 120 rays" {
  caught = List.filled_by(120, at => Size(at)).count(at => {
    var trunk = Trunk(16, 20).mistyped(at, 3.0)
    for _ in 1..5 { trunk = trunk.read_again(at, trunk.totals[at]) }
    trunk.picture(wood).disagreeing.has(at)
  })

  expect caught >= 100
}

// Four cells in a row each have a ray to themselves. The first three read 1, and the last ray has
// these readings.
fn lone_ray(readings: [F64]) -> Trunk {
  columns = [0.5, 1.5, 2.5] + List.filled(readings.size, 3.5)
  Trunk {
    grid: Grid.new(4, 1, Point.new(0.0, 0.0), Point.new(4.0, 1.0)),
    rays: columns.map(x => ray(x, 0.0, x, 1.0)),
    totals: [1.0, 1.0, 1.0] + readings,
  }
}

test "a ray that shares no cell is believed however often it's read, as far as the bounds allow" {
  trunk = lone_ray([990.0, 1010.0])
  found = trunk.picture()
  expect blames(found, []) and found.cells[3] == :estimated(1000.0)
  expect trunk.picture(Bounds { high: 900.0 }).disagreeing == [3, 4]
}

test "each reading counts in the coverage" {
  trunk = Trunk(8, 8)
  expect trunk.both_ways().picture().coverage.map(it => Int(it.rays))
    == trunk.picture().coverage.map(it => 2 * it.rays)
}
