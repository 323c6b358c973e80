// The proof that contour lines never cross. None of this runs. The theorem at the end, about the
// lines that the page draws, rests on four arguments:
//
// 1. A piece stays inside its triangle, so pieces of different triangles can only meet at their
//    ends.
// 2. Within one triangle, pieces of different levels keep their order along every side.
// 3. A dot on a side belongs to one level, so ends that meet are of the same level.
// 4. The lines of one level use each dot once, so ends that meet are a joint of one line.
import ./contours { Contour, follows, is_piece, is_simple, keep_apart }
import ./grid {
  Corner, Dot, Grid, Height, Level, Piece, Triangle, crossing, dots_along, square_side,
}
import ./isobars { Interval }
import ./units { Unit }

// A point of a piece is a weighted mean of its two ends. Pieces whose ends are whole numbers can
// only meet at a fraction of the way along, so whole weights reach every point that matters.
pub spec data Weights { from: Int, to: Int }

pub spec fn are_comparable(a: Weights, b: Weights) -> Bool {
  a.from >= 0 and a.to >= 0 and b.from >= 0 and b.to >= 0 and a.from + a.to == b.from + b.to > 0
}

spec fn mix(from: Int, to: Int, weights: Weights) -> Int { from * weights.from + to * weights.to }

// Whether the point of `p` with the weights `a` is the point of `q` with the weights `b`.
pub spec fn meet(p: Piece, a: Weights, q: Piece, b: Weights) -> Bool {
  are_comparable(a, b)
    and mix(p.from.x, p.to.x, a) == mix(q.from.x, q.to.x, b)
    and mix(p.from.y, p.to.y, a) == mix(q.from.y, q.to.y, b)
}

spec fn is_end(weights: Weights) -> Bool { weights.from == 0 or weights.to == 0 }

proof fn higher_is_further(low: Height, high: Height, m: Level, n: Level) {
  require low < m * 1000 and m < n and n * 1000 <= high
  claim dots_along(low, high, m) < dots_along(low, high, n)
}

// The grid's lines cut the plane into strips, in three directions. A piece stays in one strip of
// each, and doesn't run along its edge.
spec fn is_in_strip(from: Int, to: Int, strip: Int) -> Bool {
  (start, end) = (strip * square_side, (strip + 1) * square_side)
  start <= from <= end and start <= to <= end and 2 * start < from + to < 2 * end
}

spec fn diagonal_strip(triangle: Triangle) -> Int {
  triangle.column - triangle.row - (if triangle.is_upper { 0 } else { 1 })
}

spec fn is_inside(piece: Piece, triangle: Triangle) -> Bool {
  (from, to) = (piece.from, piece.to)
  is_in_strip(from.x, to.x, triangle.column)
    and is_in_strip(from.y, to.y, triangle.row)
    and is_in_strip(from.x - from.y, to.x - to.y, diagonal_strip(triangle))
}

proof fn stays_inside(grid: Grid, triangle: Triangle, level: Level, piece: Piece) {
  require grid.has(triangle) and grid.piece(triangle, level) == piece
  claim is_inside(piece, triangle)
}

proof fn same_strip(p0: Int, p1: Int, i: Int, a: Weights, q0: Int, q1: Int, j: Int, b: Weights) {
  require is_in_strip(p0, p1, i) and is_in_strip(q0, q1, j)
  require are_comparable(a, b) and not is_end(a) and mix(p0, p1, a) == mix(q0, q1, b)
  claim i == j
}

proof fn same_triangle(p: Piece, s: Triangle, a: Weights, q: Piece, t: Triangle, b: Weights) {
  require is_inside(p, s) and is_inside(q, t) and meet(p, a, q, b) and not is_end(a)
  claim s == t

  same_strip(p.from.x, p.to.x, s.column, a, q.from.x, q.to.x, t.column, b)
  same_strip(p.from.y, p.to.y, s.row, a, q.from.y, q.to.y, t.row, b)
  same_strip(
    p.from.x - p.from.y,
    p.to.x - p.to.y,
    diagonal_strip(s),
    a,
    q.from.x - q.from.y,
    q.to.x - q.to.y,
    diagonal_strip(t),
    b,
  )
}

// How far a dot is from the side of a triangle that faces `corner`.
spec fn share(dot: Dot, corner: Corner, second: Corner, third: Corner) -> Int {
  (x, y) = (dot.x - second.column * square_side, dot.y - second.row * square_side)
  if second.row == third.row {
    return if corner.row > second.row { y } else { -y }
  }

  if second.column == third.column {
    return if corner.column > second.column { x } else { -x }
  }

  if corner.column - corner.row > second.column - second.row { x - y } else { y - x }
}

// A dot's shares of the lowest, middle and highest corners. In these terms, all triangles are
// alike.
spec fn shares(grid: Grid, triangle: Triangle, dot: Dot) -> (Int, Int, Int) {
  require grid.has(triangle)

  (low, middle, high) = grid.corners(triangle)
  (share(dot, low, middle, high), share(dot, middle, low, high), share(dot, high, low, middle))
}

proof fn shares_of_ends(grid: Grid, triangle: Triangle, level: Level, piece: Piece) {
  require grid.has(triangle) and grid.piece(triangle, level) == piece
  claim {
    (low, _, high) = grid.corners(triangle)
    s = dots_along(low.height, high.height, level)
    shares(grid, triangle, piece.from) == (square_side - s, 0, s)
  }

  claim {
    (low, middle, high) = grid.corners(triangle)
    if level * 1000 <= middle.height {
      t = dots_along(low.height, middle.height, level)
      shares(grid, triangle, piece.to) == (square_side - t, t, 0)
    } else {
      t = dots_along(middle.height, high.height, level)
      shares(grid, triangle, piece.to) == (0, square_side - t, t)
    }
  }
}

proof fn shares_mix(p: Piece, a: Weights, q: Piece, b: Weights, c: Corner, d: Corner, e: Corner) {
  require meet(p, a, q, b)
  claim mix(share(p.from, c, d, e), share(p.to, c, d, e), a)
    == mix(share(q.from, c, d, e), share(q.to, c, d, e), b)
}

// Two pieces that cut off the same corner don't meet if one is further from it on both sides.
proof fn nested(s: Int, t: Int, a: Weights, far_s: Int, far_t: Int, b: Weights) {
  require 0 < s < far_s and 0 < t < far_t and are_comparable(a, b)
  claim mix(s, 0, a) != mix(far_s, 0, b) or mix(0, t, a) != mix(0, far_t, b)
}

// Nor do two that cut off different corners, if they keep their order along the side they share.
proof fn opposite(s: Int, t: Int, a: Weights, far_s: Int, far_t: Int, b: Weights) {
  require 0 < s < far_s < square_side and 0 < t < square_side and 0 < far_t and are_comparable(a, b)
  claim mix(s, 0, a) != mix(far_s, far_t, b)
    or mix(square_side - s, square_side - t, a) != mix(square_side - far_s, 0, b)
}

proof fn apart_in_one_triangle(
  grid: Grid,
  triangle: Triangle,
  m: Level,
  p: Piece,
  a: Weights,
  n: Level,
  q: Piece,
  b: Weights,
) {
  require grid.has(triangle)
    and grid.piece(triangle, m) == p
    and grid.piece(triangle, n) == q
    and m < n
  claim not meet(p, a, q, b)

  if not meet(p, a, q, b) { return }
  (low, middle, high) = grid.corners(triangle)
  shares_mix(p, a, q, b, low, middle, high)
  shares_mix(p, a, q, b, middle, low, high)
  shares_mix(p, a, q, b, high, low, middle)
  shares_of_ends(grid, triangle, m, p)
  shares_of_ends(grid, triangle, n, q)
  higher_is_further(low.height, high.height, m, n)
  (s, far_s) = (dots_along(low.height, high.height, m), dots_along(low.height, high.height, n))

  if n * 1000 <= middle.height {
    higher_is_further(low.height, middle.height, m, n)
    (t, far_t) =
      (dots_along(low.height, middle.height, m), dots_along(low.height, middle.height, n))
    nested(s, t, a, far_s, far_t, b)
  } else if m * 1000 > middle.height {
    higher_is_further(middle.height, high.height, m, n)
    (t, far_t) =
      (dots_along(middle.height, high.height, m), dots_along(middle.height, high.height, n))
    nested(square_side - far_s, square_side - far_t, b, square_side - s, square_side - t, a)
  } else {
    (t, far_t) =
      (dots_along(low.height, middle.height, m), dots_along(middle.height, high.height, n))
    opposite(s, t, a, far_s, far_t, b)
  }
}

// A dot on the side of a triangle belongs to one level only.
spec fn is_crossing(grid: Grid, dot: Dot, level: Level) -> Bool {
  (column, row) = (dot.x / square_side, dot.y / square_side)
  (x, y) = (dot.x % square_side, dot.y % square_side)
  (end_column, end_row) =
    (if x > 0 { column + 1 } else { column }, if y > 0 { row + 1 } else { row })
  if column < 0 or row < 0 or end_column > grid.columns or end_row > grid.rows { return false }
  (start, end) = (grid.corner(column, row).height, grid.corner(end_column, end_row).height)
  if start < end {
    start < level * 1000 <= end and max(x, y) == dots_along(start, end, level)
  } else {
    end < level * 1000 <= start and max(x, y) == square_side - dots_along(end, start, level)
  }
}

proof fn ends_are_crossings(grid: Grid, triangle: Triangle, level: Level, piece: Piece) {
  require grid.has(triangle) and grid.piece(triangle, level) == piece
  claim is_crossing(grid, piece.from, level) and is_crossing(grid, piece.to, level)
}

proof fn one_level_to_a_dot(grid: Grid, dot: Dot, m: Level, n: Level) {
  require is_crossing(grid, dot, m) and is_crossing(grid, dot, n)
  claim m == n
}

spec fn end_of(piece: Piece, weights: Weights) -> Dot {
  if weights.to == 0 { piece.from } else { piece.to }
}

proof fn same_end(p: Piece, a: Weights, q: Piece, b: Weights) {
  require meet(p, a, q, b) and is_end(a) and is_end(b)
  claim end_of(p, a) == end_of(q, b)
}

// Whatever the heights, two different pieces only ever meet end to end, and then they're of the
// same level. So a line never crosses or touches one of another level, and no piece cuts another.
pub proof fn contours_never_cross(
  grid: Grid,
  s: Triangle,
  m: Level,
  p: Piece,
  a: Weights,
  t: Triangle,
  n: Level,
  q: Piece,
  b: Weights,
) {
  require grid.has(s) and grid.piece(s, m) == p
  require grid.has(t) and grid.piece(t, n) == q
  require s != t or m != n
  claim if meet(p, a, q, b) { m == n and is_end(a) and is_end(b) }

  if not meet(p, a, q, b) { return }

  // Each piece keeps to its own triangle.
  stays_inside(grid, s, m, p)
  stays_inside(grid, t, n, q)  // The argument needs both, though the prover finds this one itself.
  if not is_end(a) { same_triangle(p, s, a, q, t, b) }
  if not is_end(b) { same_triangle(q, t, b, p, s, a) }
  if s == t and m < n { apart_in_one_triangle(grid, s, m, p, a, n, q, b) }
  if s == t and n < m { apart_in_one_triangle(grid, s, n, q, b, m, p, a) }

  // So they can only have met at their ends.
  prove is_end(a) and is_end(b)
  ends_are_crossings(grid, s, m, p)
  ends_are_crossings(grid, t, n, q)
  same_end(p, a, q, b)
  one_level_to_a_dot(grid, end_of(p, a), m, n)
}

spec fn segment(contour: Contour, index: Int) -> Piece {
  require 0 < index < contour.dots.size

  Piece { from: contour.dots[index - 1], to: contour.dots[index] }
}

// The same, without naming the triangles.
proof fn pieces_meet_end_to_end(
  grid: Grid,
  m: Level,
  p: Piece,
  a: Weights,
  n: Level,
  q: Piece,
  b: Weights,
) {
  require is_piece(grid, m, p) and is_piece(grid, n, q) and meet(p, a, q, b)
  claim m == n and (p == q or (is_end(a) and is_end(b)))

  prove every s: Triangle {
    every t: Triangle {
      if grid.has(s) and grid.piece(s, m) == p and grid.has(t) and grid.piece(t, n) == q {
        m == n and (p == q or (is_end(a) and is_end(b)))
      }
    }
  } by {
    if grid.has(s) and grid.piece(s, m) == p and grid.has(t) and grid.piece(t, n) == q {
      if s != t or m != n { contours_never_cross(grid, s, m, p, a, t, n, q, b) }
    }
  }
}

// A line may run through a piece backward. This gives the same point, on the piece itself.
spec fn as_piece(grid: Grid, level: Level, part: Piece, weights: Weights) -> (Piece, Weights) {
  if is_piece(grid, level, part) { return (part, weights) }
  (Piece { from: part.to, to: part.from }, Weights { from: weights.to, to: weights.from })
}

// Two segments that meet are of one level, and either are the same piece or meet at a dot.
proof fn segments_meet_at_dots(
  grid: Grid,
  one: Contour,
  i: Int,
  a: Weights,
  other: Contour,
  j: Int,
  b: Weights,
) {
  require follows(one, grid) and follows(other, grid)
  require 0 < i < one.dots.size and 0 < j < other.dots.size
  require meet(segment(one, i), a, segment(other, j), b)
  claim one.level == other.level
  claim {
    (p, q) = (segment(one, i), segment(other, j))
    p == q
      or (p.from == q.to and p.to == q.from)
      or (is_end(a) and is_end(b) and end_of(p, a) == end_of(q, b))
  }

  (p, c) = as_piece(grid, one.level, segment(one, i), a)
  (q, d) = as_piece(grid, other.level, segment(other, j), b)
  pieces_meet_end_to_end(grid, one.level, p, c, other.level, q, d)
  if is_end(a) and is_end(b) { same_end(segment(one, i), a, segment(other, j), b) }
}

// Whether two points of a line are just where one segment ends and the next begins. In a ring, the
// first segment comes after the last.
spec fn is_joint(line: Contour, i: Int, a: Weights, j: Int, b: Weights) -> Bool {
  (j == i + 1 and a.from == 0 and b.to == 0)
    or (line.is_closed() and i == 1 and j == line.dots.size - 1 and a.to == 0 and b.from == 0)
}

// No part of a line touches any part of another, even of the same level.
pub proof fn lines_never_meet(
  grid: Grid,
  one: Contour,
  i: Int,
  a: Weights,
  other: Contour,
  j: Int,
  b: Weights,
) {
  require follows(one, grid) and follows(other, grid) and keep_apart(one, other)
  require 0 < i < one.dots.size and 0 < j < other.dots.size
  claim not meet(segment(one, i), a, segment(other, j), b)

  if not meet(segment(one, i), a, segment(other, j), b) { return }
  segments_meet_at_dots(grid, one, i, a, other, j, b)
}

// Nor does a line cross itself, touch itself or double back.
proof fn line_never_meets_itself(
  grid: Grid,
  line: Contour,
  i: Int,
  a: Weights,
  j: Int,
  b: Weights,
) {
  require follows(line, grid) and is_simple(line.dots) and 0 < i < j < line.dots.size
  claim if meet(segment(line, i), a, segment(line, j), b) { is_joint(line, i, a, j, b) }

  if not meet(segment(line, i), a, segment(line, j), b) { return }
  segments_meet_at_dots(grid, line, i, a, line, j, b)
}

// Pressure lines never cross. Take any point on segment `i` of line `k`, and any on a later segment
// or a later line. If they're the same point, it's only a joint of one line.
pub proof fn isobars_never_cross(
  grid: Grid,
  interval: Interval,
  unit: Unit,
  k: Int,
  i: Int,
  a: Weights,
  l: Int,
  j: Int,
  b: Weights,
) {
  spec all = isobars.isobars(grid, interval, unit)

  require 0 <= k <= l < all.size and (k < l or i < j)
  require 0 < i < all[k].contour.dots.size and 0 < j < all[l].contour.dots.size

  claim if meet(segment(all[k].contour, i), a, segment(all[l].contour, j), b) {
    k == l and is_joint(all[k].contour, i, a, j, b)
  }

  if k == l {
    line_never_meets_itself(grid, all[k].contour, i, a, j, b)
  } else {
    lines_never_meet(grid, all[k].contour, i, a, all[l].contour, j, b)
  }
}
