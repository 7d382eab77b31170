// Works out a ray's length in each cell.

part counted_once

import math
import ./grid { Grid, Point, max_cells }

// A straight segment. It's the same ray whichever end comes first.
pub data Ray { from: Point, to: Point }

pub fn Ray.is_in_range(self) -> Bool {
  claim result == every number in [@from.x, @from.y, @to.x, @to.y] { -1e60 <= number <= 1e60 }

  @from.is_in_range() and @to.is_in_range()
}

pub spec fn Ray.has_same_ends(self, other: Ray) -> Bool {
  (@from == other.from and @to == other.to) or (@from == other.to and @to == other.from)
}

// Returns the angle from the x axis toward the y axis, in radians from 0 up to pi.
pub fn Ray.direction(self) -> F64 {
  // The ends are put in order, so that swapping them can't change how the angle is rounded.
  (low, high) = if @from.y <= @to.y { (@from, @to) } else { (@to, @from) }
  (high.y - low.y).atan2(high.x - low.x).floor_mod(math.pi)
}

pub fn Ray.moved(self, x: F64, y: F64) -> Ray {
  Ray { from: Point(@from.x + x, @from.y + y), to: Point(@to.x + x, @to.y + y) }
}

// The length of a ray inside the cell that has this index.
pub data Crossing { cell: Size, length: F64 }

// A ray, seen along the axis on which it passes more cells. That axis is cut into strips one cell
// wide, and the other into lanes. Positions are counted in cells from the grid's low corner, and
// the ray is at `offset + slope * position` in the lanes.
type Course {
  is_steep: Bool,
  start: F64,
  end: F64,
  offset: F64,
  slope: F64,
  slack: F64,
  length_per_strip: F64,
}

// The part of a course that's in one strip. It goes from near to far along the course's axis, and
// between low and high in the lanes.
type Piece { near: F64, far: F64, low: F64, high: F64 }
  claim is_span(@low, @high)

// How many strips or lanes a grid has. An F64 holds each of their borders exactly.
type Count = Int where 1 <= it <= max_cells

// One axis of the grid, and where a ray's two ends are on it.
type Axis { origin: F64, cell_size: F64, from: F64, to: F64 }

// Returns the cells that a ray passes through, each of them once. Two cells share equally a stretch
// that runs along their border, and a cell that the ray only touches at a point is left out.
pub fn crossings(grid: Grid, ray: Ray) -> List<Crossing> {
  require ray.is_in_range()

  claim every crossing in result { crossing.cell < grid.cell_count() }
  claim are_distinct(result)

  // They're just the cells that the course passes through, each with its share of a piece.
  claim if course_of(grid, ray) is some(course) {
    course.is_traced_by(grid, result)
  } else {
    result.is_empty()
  }

  course = course_of(grid, ray) else return []
  is_steep = course.is_steep
  (strips, lanes) = (strip_count(grid, is_steep), strip_count(grid, not is_steep))

  var found = List<Crossing>()
  (first_strip, end_strip) = cells_between(course.start, course.end, strips)
  for strip in first_strip..end_strip {
    invariant every seen in found { strip_of(grid, is_steep, seen.cell) < strip }
    invariant every seen in found { course.gives(grid, seen) }
    invariant every cell in 0..grid.cell_count() {
      if strip_of(grid, is_steep, cell) < strip and course.passes(grid, cell) { lists(found, cell) }
    }

    piece = course.piece(strip)
    (first_lane, end_lane) = piece.lanes_touched(lanes)
    for lane in first_lane..end_lane {
      invariant are_distinct(found)
      invariant every seen in found {
        (strip_of(grid, is_steep, seen.cell), strip_of(grid, not is_steep, seen.cell))
          < (strip, lane)
      }

      invariant every seen in found { course.gives(grid, seen) }
      invariant every cell in 0..grid.cell_count() {
        if (strip_of(grid, is_steep, cell), strip_of(grid, not is_steep, cell)) < (strip, lane)
            and course.passes(grid, cell) {
          lists(found, cell)
        }
      }

      found.push(Crossing {
        cell: if is_steep { grid.index(lane, strip) } else { grid.index(strip, lane) },
        length: (piece.far - piece.near) * course.length_per_strip * piece.share_in(lane, lanes),
      })
    }
  }

  found
}

pub spec fn is_crossed(grid: Grid, rays: [Ray], cell: Int) -> Bool {
  any ray in rays { crosses(grid, ray, cell) }
}

pub spec fn crosses(grid: Grid, ray: Ray, cell: Int) -> Bool {
  ray.is_in_range() and any crossing in crossings(grid, ray) { crossing.cell == cell }
}

fn Axis.span(self) -> F64 { (@to - @from) / @cell_size }

// Returns none for a ray that has no length.
fn course_of(grid: Grid, ray: Ray) -> Course? {
  x = Axis { origin: grid.low.x, cell_size: grid.cell_width(), from: ray.from.x, to: ray.to.x }
  y = Axis { origin: grid.low.y, cell_size: grid.cell_height(), from: ray.from.y, to: ray.to.y }
  is_steep = y.span().abs() > x.span().abs()
  (along, across) = if is_steep { (y, x) } else { (x, y) }
  slack = grid.slack()
  from = snapped((along.from - along.origin) / along.cell_size, slack)
  to = snapped((along.to - along.origin) / along.cell_size, slack)
  if from == to { return none }
  slope = across.span() / along.span()

  // This is the cross product of the two ends, as seen from the grid's corner. Its terms nearly
  // cancel when the ends are far away, so a plain sum would put such a ray in the wrong cells.
  var cross = math.ExactSum.new()
  cross.add_dot(
    [across.from, -across.to, along.origin, -along.origin, across.origin, -across.origin],
    [along.to, along.from, across.to, across.from, along.from, along.to],
  )

  Course {
    is_steep,
    start: min(from, to),
    end: max(from, to),
    offset: cross.value() / (along.to - along.from) / across.cell_size,
    slope,
    slack,
    length_per_strip: along.cell_size.hypot(slope * across.cell_size),
  }
}

fn strip_count(grid: Grid, is_steep: Bool) -> Count {
  if is_steep { grid.rows } else { grid.columns }
}

fn Course.piece(self, strip: Size) -> Piece {
  near = max(@start, F64(strip))
  far = min(@end, F64(strip + 1))
  near_lane = snapped(@offset + @slope * near, @slack)
  far_lane = snapped(@offset + @slope * far, @slack)
  Piece { near, far, low: min(near_lane, far_lane), high: max(near_lane, far_lane) }
}

// Moves a position onto a border that it misses only by rounding. Otherwise a ray through a corner
// would leave a sliver in a cell beside it, which would then count as measured.
fn snapped(position: F64, slack: F64) -> F64 {
  border = position.round_half_even()
  if (position - border).abs() <= slack { border } else { position }
}

// Returns the range of cells, out of the first `count`, whose insides overlap the span from low to
// high. The end of the range is excluded.
fn cells_between(low: F64, high: F64, count: Count) -> (Size, Size) {
  claim result.0 <= count and result.1 <= count
  claim if is_span(low, high) {
    every cell in 0..count { (result.0 <= cell < result.1) == overlaps(low, high, cell) }
  }

  // This is written without `floor` and `ceil`, which the prover can't follow.
  last = high.to_int_clamped(0, count)
  (low.to_int_clamped(0, count), if last < count and F64(last) < high { last + 1 } else { last })
}

fn Piece.lanes_touched(self, lanes: Count) -> (Size, Size) {
  claim result.0 <= lanes and result.1 <= lanes
  claim every lane in 0..lanes { (result.0 <= lane < result.1) == @touches(lane) }

  (first, end) = cells_between(@low, @high, lanes)
  (
    if first > 0 and @is_along(first) { first - 1 } else { first },
    if end < lanes and @is_along(end) { end + 1 } else { end },
  )
}

fn Piece.is_along(self, border: Int) -> Bool { @low == F64(border) and @high == F64(border) }

// How much of the piece belongs to a lane that it touches.
fn Piece.share_in(self, lane: Size, lanes: Count) -> F64 {
  if @low < @high {
    return (min(@high, F64(lane + 1)) - max(@low, F64(lane))) / (@high - @low)
  }

  is_shared = (lane > 0 and @is_along(lane)) or (lane + 1 < lanes and @is_along(lane + 1))
  if is_shared { 0.5 } else { 1.0 }
}

// The limits on the input rule out NaN, but the proofs don't rely on that.
spec fn is_span(low: F64, high: F64) -> Bool { low <= high or (low.is_nan() and high.is_nan()) }

spec fn overlaps(low: F64, high: F64, cell: Size) -> Bool {
  low < F64(cell + 1) and F64(cell) < high
}

// Says that the piece passes through the lane's inside, or runs along one of its borders.
spec fn Piece.touches(self, lane: Size) -> Bool {
  overlaps(@low, @high, lane) or @is_along(lane) or @is_along(lane + 1)
}

spec fn Course.is_traced_by(self, grid: Grid, found: [Crossing]) -> Bool {
  (every crossing in found { @gives(grid, crossing) }) and every cell in 0..grid.cell_count() {
    if @passes(grid, cell) { lists(found, cell) }
  }
}

spec fn Course.passes(self, grid: Grid, cell: Size) -> Bool {
  (strip, lane) = (strip_of(grid, @is_steep, cell), strip_of(grid, not @is_steep, cell))
  overlaps(@start, @end, strip) and @piece(strip).touches(lane)
}

spec fn Course.gives(self, grid: Grid, crossing: Crossing) -> Bool {
  piece = @piece(strip_of(grid, @is_steep, crossing.cell))
  share =
    piece.share_in(strip_of(grid, not @is_steep, crossing.cell), strip_count(grid, not @is_steep))
  @passes(grid, crossing.cell)
    and identical(crossing.length, (piece.far - piece.near) * @length_per_strip * share)
}

spec fn lists(found: [Crossing], cell: Int) -> Bool {
  any crossing in found { crossing.cell == cell }
}

spec fn are_distinct(found: [Crossing]) -> Bool {
  every i in 0..found.size {
    every j in 0..i { found[i].cell != found[j].cell }
  }
}

spec fn strip_of(grid: Grid, is_steep: Bool, cell: Size) -> Size {
  if is_steep { cell / grid.columns } else { cell % grid.columns }
}
