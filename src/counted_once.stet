// Proves that each stretch of a ray inside the grid is counted once.
//
// `crossings` claims that each cell gets its share of the piece in its strip. These lemmas add that
// the pieces have no gap or overlap, and that a piece's shares add up.

part of tracing

// Each position along a course is in exactly one piece, or in none if it's beyond the course's ends
// or the grid's.
pub proof fn pieces_join_up(course: Course, strips: Count, position: F64) {
  claim range_list(0, strips).count(strip => course.holds(strip, position))
    == Int(course.start <= position < course.end and 0.0 <= position < F64(strips))

  prove every end in 0..=strips {
    range_list(0, end).count(strip => course.holds(strip, position))
      == Int(course.start <= position < course.end and 0.0 <= position < F64(end))
  }
}

spec fn Course.holds(self, strip: Int, position: F64) -> Bool {
  0 <= strip < max_cells
    and overlaps(@start, @end, strip)
    and @piece(strip).near <= position < @piece(strip).far
}

// A piece that stays at one place in the lanes is counted exactly once if that's in the grid, even
// on a border or the outer edge, and otherwise not at all.
pub proof fn level_shares_add_up(piece: Piece, lanes: Count) {
  require piece.low == piece.high

  claim piece.shares_before(lanes, lanes) == if 0.0 <= piece.low <= F64(lanes) { 1.0 } else { 0.0 }

  prove every end in 0..lanes {
    piece.shares_before(end, lanes)
      == if end == 0 or piece.low < 0.0 or piece.low > F64(end) {
        0.0
      } else if piece.low == F64(end) {
        0.5
      } else {
        1.0
      }
  }
}

// Any other piece's shares add up to the fraction of it that's in the grid, apart from rounding.
pub proof fn sloping_shares_add_up(piece: Piece, lanes: Count) {
  require piece.is_measurable()

  claim (piece.shares_before(lanes, lanes) - piece.part_between(0, lanes)).abs()
    <= F64(lanes) * 1e-14
  claim if 0.0 <= piece.low and piece.high <= F64(lanes) {
    (piece.part_between(0, lanes) - 1.0).abs() <= 1e-15
  }

  sloping_shares_so_far(piece, lanes, lanes)
  if 0.0 <= piece.low and piece.high <= F64(lanes) {
    whole_part(piece.reach(0), piece.reach(lanes), piece.low, piece.high)
  }
}

// Adds up the piece's shares in the lanes that it touches, out of those before `end`.
spec fn Piece.shares_before(self, end: Size, lanes: Count) -> F64 {
  require end <= lanes

  if end == 0 { return 0.0 }
  before = @shares_before(end - 1, lanes)
  if @touches(end - 1) { before + @share_in(end - 1, lanes) } else { before }
}

// Returns how far the piece has got when it leaves the lanes before a border.
spec fn Piece.reach(self, border: Size) -> F64 { min(@high, max(@low, F64(border))) }

// Returns the fraction of the piece that's in the lanes from one border to another.
spec fn Piece.part_between(self, from: Size, to: Size) -> F64 {
  (@reach(to) - @reach(from)) / (@high - @low)
}

// The limits that the proof of the rounding needs. Snapping keeps a piece from being any narrower,
// and one that's so far off touches no lane.
spec fn Piece.is_measurable(self) -> Bool {
  -1e10 <= @low <= @high <= 1e10 and @high - @low >= 1e-30
}

proof fn sloping_shares_so_far(piece: Piece, end: Size, lanes: Count) {
  require piece.is_measurable(), end <= lanes

  claim (piece.shares_before(end, lanes) - piece.part_between(0, end)).abs() <= F64(end) * 1e-14

  if end == 0 {
    empty_part(piece.reach(0), piece.reach(0), piece.high - piece.low)
  } else {
    sloping_shares_so_far(piece, end - 1, lanes)
    (first, middle, last) = (piece.reach(0), piece.reach(end - 1), piece.reach(end))
    (before, added) = (piece.shares_before(end - 1, lanes), piece.part_between(end - 1, end))
    prove piece.low <= first <= middle <= last <= piece.high
    add_widths(piece.low, first, middle, last, piece.high)
    add_quotients(middle - first, last - middle, last - first, piece.high - piece.low)
    if piece.touches(end - 1) {
      prove identical(piece.share_in(end - 1, lanes), added)
      add_errors(before, piece.part_between(0, end - 1), added, piece.part_between(0, end), end - 1)
    } else {
      empty_part(middle, last, piece.high - piece.low)
      keep_error(before, piece.part_between(0, end - 1), added, piece.part_between(0, end), end - 1)
    }
  }
}

// Each of these follows one step of the rounding.

proof fn add_widths(low: F64, a: F64, b: F64, c: F64, high: F64) {
  require -1e10 <= low <= a <= b <= c <= high <= 1e10, high - low >= 1e-30

  claim 0.0 <= b - a <= high - low, 0.0 <= c - b <= high - low, 0.0 <= c - a <= high - low
  claim ((b - a) + (c - b) - (c - a)).abs() <= 1e-15 * (high - low)
}

proof fn add_quotients(x: F64, y: F64, sum: F64, whole: F64) {
  require 1e-30 <= whole <= 1e11, 0.0 <= x <= whole, 0.0 <= y <= whole, 0.0 <= sum <= whole
  require (x + y - sum).abs() <= 1e-15 * whole

  claim (x / whole + y / whole - sum / whole).abs() <= 5e-15
  claim 0.0 <= x / whole <= 1.1, 0.0 <= y / whole <= 1.1, 0.0 <= sum / whole <= 1.1
}

proof fn add_errors(near_x: F64, x: F64, y: F64, sum: F64, steps: Size) {
  require steps <= max_cells, 0.0 <= x <= 1.1, 0.0 <= y <= 1.1, 0.0 <= sum <= 1.1
  require (near_x - x).abs() <= F64(steps) * 1e-14, (x + y - sum).abs() <= 5e-15

  claim (near_x + y - sum).abs() <= F64(steps + 1) * 1e-14
}

proof fn keep_error(near_x: F64, x: F64, y: F64, sum: F64, steps: Size) {
  require steps <= max_cells, 0.0 <= x <= 1.1, y == 0.0, 0.0 <= sum <= 1.1
  require (near_x - x).abs() <= F64(steps) * 1e-14, (x + y - sum).abs() <= 5e-15

  claim (near_x - sum).abs() <= F64(steps + 1) * 1e-14
}

proof fn empty_part(a: F64, b: F64, whole: F64) {
  require -1e10 <= a <= 1e10, a == b, 1e-30 <= whole <= 1e11

  claim (b - a) / whole == 0.0
}

proof fn whole_part(a: F64, b: F64, low: F64, high: F64) {
  require -1e10 <= low <= high <= 1e10, high - low >= 1e-30, a == low, b == high

  claim ((b - a) / (high - low) - 1.0).abs() <= 1e-15
}
