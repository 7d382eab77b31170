import random
import ./grid { Point }

fn grid_of(columns: Int, rows: Int) -> Grid {
  Grid(columns, rows, Point(0.0, 0.0), Point(1.0, 1.0))
}

// Smooths a patch that has every cell of the grid, and that started at 0 with steps of 1.
fn smooth_all(columns: Int, picture: [F64], share: F64) -> List<F64> {
  cells = List.filled_by(picture.size, cell => Size(cell))
  grid = grid_of(columns, picture.size / columns)
  Patch(grid, cells, 0.0, List.filled(picture.size, 1.0)).smoothed(picture, share)
}

fn are_close(a: [F64], b: [F64]) -> Bool {
  a.size == b.size and math.sum_of_pairs(a, b, (x, y) => (x - y).abs()) < 1e-12
}

test "two neighbors draw each other, and more strongly at a higher share" {
  // Each has a weight of a half for the other, so a full round leaves a third of their difference.
  expect are_close(smooth_all(2, [0.0, 18.0], 1.0), [8.0, 10.0])
  expect are_close(smooth_all(2, [0.0, 18.0], 0.5), [5.0, 13.0])
}

test "neighbors touch by a side or a corner, and not round the grid's edge" {
  (first, second) = (each(0..9), each(0..9))
  if first < second {
    touch = (first % 3 - second % 3).abs() <= 1 and (first / 3 - second / 3).abs() <= 1
    expect Patch(grid_of(3, 3), [first, second], 0.0, [1.0; 9]).pairs.size == Int(touch)
  }
}

test "a uniform patch stays exactly as it is" {
  value = each(0.0, 0.6, -1e60, 1e-300)
  expect smooth_all(3, [value; 12], 1.0) == [value; 12]
}

test "a step keeps its edge, where a plain mean would take a third of it from either side" {
  smoothed = smooth_all(12, List.filled_by(144, at => if at % 12 < 6 { 0.0 } else { 1.0 }), 1.0)
  for at, value in smoothed {
    expect if at % 12 < 6 { value < 0.05 } else { value > 0.95 }
  }
}

test "a patch that would end further from its start is scaled back to the distance it had" {
  // The second cell barely counts, so [8, 10] would be over 8 away, and it began 1.8 away.
  smoothed = Patch(grid_of(2, 1), [0, 1], 0.0, [1.0, 100.0]).smoothed([0.0, 18.0], 1.0)
  scale = 1.8 / 8.0.hypot(1.0)
  expect are_close(smoothed, [8.0 * scale, 10.0 * scale])
}

// The model follows the words of NOTES.md, a cell at a time. A cell outside the patch is none.

fn neighbors_of(picture: [F64?], columns: Int, cell: Int) -> List<F64> {
  List
    .filled_by(picture.size, other => other)
    .filter(
      it => max((it % columns - cell % columns).abs(), (it / columns - cell / columns).abs()) == 1
    )
    .filter_map(it => picture[it])
}

fn model_round(picture: [F64?], columns: Int, share: F64) -> List<F64?> {
  var differences = List<F64>()
  for cell, given in picture {
    if given is some(own) {
      differences.append(neighbors_of(picture, columns, cell).map(it => (it - own).abs()))
    }
  }

  limit = math.sum(differences) / F64(differences.size) / 2.0
  List.filled_by(picture.size, cell => picture[cell].map(own => {
    var sum = own, total_weight = 1.0
    for other in neighbors_of(picture, columns, cell) {
      weight = if (other - own).abs() > limit { limit / (other - own).abs() } else { 1.0 }
      sum += weight * other
      total_weight += weight
    }

    (1.0 - share) * own + share * sum / total_weight
  }))
}

fn model(picture: [F64?], columns: Int, share: F64, start: F64, lengths: [F64]) -> List<F64> {
  drawn = model_round(model_round(picture, columns, share), columns, share)
  (before, after) = (model_distance(picture, start, lengths), model_distance(drawn, start, lengths))
  scale = if after > before { before / after } else { 1.0 }
  drawn.filter_map(it => it.map(value => start + scale * (value - start)))
}

fn model_distance(picture: [F64?], start: F64, lengths: [F64]) -> F64 {
  var sum = 0.0
  for cell, given in picture {
    if given is some(value) { sum += (value - start) * (value - start) * lengths[cell] }
  }

  sum.sqrt()
}

type Side = Int where 1 <= it <= 6

test "a patch of any shape is smoothed as the model says, whatever is outside it" (
  columns: Side,
  rows: Side,
  seed: Int,
) {
  var rng = random.new(seed)
  (share, fullness) = (rng.float(), rng.float().sqrt())
  picture: List<F64?> = List.filled_by(columns * rows, _ => {
    if rng.float() < fullness { [0.0, 1.0, rng.normal()][rng.below(3)] } else { none }
  })

  cells = List.filled_by(picture.size, at => Size(at)).filter(at => picture[at] is not none)
  (start, lengths) = (rng.float(), picture.map(_ => rng.normal().exp()))
  patch = Patch(grid_of(columns, rows), cells, start, lengths.map(length => 1.0 / length))
  smoothed = patch.smoothed(picture.map(it => it else F64.nan()), share)
  expect are_close(smoothed, model(picture, columns, share, start, lengths))
}
