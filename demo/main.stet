// Finds the rot in a tree trunk from the time that a tap takes to travel between sensors round its
// bark. Lengths are in meters and times in milliseconds, so a cell's value is in ms per meter.

import interiors { Bounds, Cell, Coverage, Grid, Known, Point, Ray }
import math { tau }
import random

const sensors = 32
const trunk_radius = 0.3
const sound_wood = 0.6
const rotten_wood = 1.5
const mistimed_ray = 200

fn main() {
  grid = Grid.new(18, 18, Point.new(-0.32, -0.32), Point.new(0.32, 0.32))
  var rays = List<Ray>()
  for a in 0..sensors {
    for b in 0..a { rays.push(Ray { from: sensor(a), to: sensor(b) }) }
  }

  // These stand in for real measurements, with a little noise and one bad reading.
  var rng = random.new(1)
  var times = rays.map(ray => true_time(ray) + 0.002 * rng.normal())
  times[mistimed_ray] += 0.3

  // A core sample has shown that these cells are sound.
  core = List.filled_by(4, i => Known { column: 1 + i, row: 8, value: sound_wood })
  found = interiors.reconstruct(grid, rays, times, Bounds { low: 0.5, high: 2.0 }, core)

  Console.print("{"Interior".pad_end(40)}Widest gap in direction, in tens of degrees")
  for row in reverse 0..grid.rows {
    cells = List.filled_by(grid.columns, column => grid.index(column, row))
    picture = cells.map(at => shade(found.cells[at])).join("")
    gaps = cells.map(at => gap_label(found.coverage[at])).join("")
    Console.print("{picture}    {gaps}".trim_end())
  }

  Console.print(".. sound   ++ doubtful   ## rotten   == known   blank: unknown\n")
  error = found.withheld_errors[found.best_pass]
  Console.print(
    "Pass {found.best_pass + 1} predicted the withheld rays best, off by {error.to_fixed(3)} ms on average."
  )
  for at in found.disagreeing {
    predicted = found.rays[at].predicted
    Console.print(
      "Ray {at} took {times[at].to_fixed(2)} ms, but the rest say {predicted.to_fixed(2)} ms."
    )
  }
}

fn sensor(number: Int) -> Point {
  angle = tau * F64(number) / F64(sensors)
  Point.new(trunk_radius * angle.cos(), trunk_radius * angle.sin())
}

// The rot is a disc of radius 0.1, centered on (0.08, 0.06).
fn true_time(ray: Ray) -> F64 {
  (dx, dy) = (ray.to.x - ray.from.x, ray.to.y - ray.from.y)
  length = dx.hypot(dy)
  from_center = ((0.08 - ray.from.x) * dy - (0.06 - ray.from.y) * dx) / length
  in_rot = 2.0 * max(0.1 * 0.1 - from_center * from_center, 0.0).sqrt()
  sound_wood * (length - in_rot) + rotten_wood * in_rot
}

fn shade(cell: Cell) -> Str {
  match cell {
    :known(_) => "=="
    :estimated(value) => if value < 0.85 { ".." } else if value < 1.2 { "++" } else { "##" }
    :unknown => "  "
  }
}

// A gap of 90 degrees or more is shown as 9.
fn gap_label(seen: Coverage) -> Text {
  if seen.rays == 0 { return "  " }
  " {(seen.widest_gap.to_degrees() / 10.0).to_int_clamped(0, 9)}"
}
