// Contour lines, one triangle at a time. Both the pressure lines and the coasts are made of these.
//
// Each square of a grid is cut into two triangles, and a contour crosses a triangle in one straight
// piece. Everything is a whole number, and the page draws those very numbers, so no rounding comes
// after what no_crossing.stet proves.
import ./plane { Vector }

// The side of a square, in the map's units and in the finer dots that contours are drawn in.
pub const square_units = 6
pub const dots_per_unit = 100
pub const square_side = square_units * dots_per_unit

// Contours are drawn at whole levels, and heights are in thousandths of a level. Their range is
// small enough that two levels never cross the side of a triangle at the same dot.
pub type Level = Int where -250 <= it <= 250
pub type Height = Int where -250_000 <= it <= 250_000

pub type Index = Int where 0 <= it <= 1000

// `heights` holds the corners of the squares, row by row.
pub data Grid { columns: Index, rows: Index, heights: List<Height> }
  where heights.size == (columns + 1) * (rows + 1)

// The half of a square that's above or below its diagonal, which runs down to the right.
pub data Triangle { column: Index, row: Index, is_upper: Bool }

pub data Corner { column: Int, row: Int, height: Height }
pub data Dot { x: Int, y: Int }
pub data Piece { from: Dot, to: Dot }

// Where a dot is, in the map's units.
pub fn Dot.vector(self) -> Vector { Vector { x: F64(@x), y: F64(@y) } / F64(dots_per_unit) }

pub fn Grid.of(columns: Index, rows: Index, height_at: fn(Int, Int) -> F64) -> Grid {
  var heights = List<Height>()
  for row in 0..=rows {
    for column in 0..=columns {
      heights.push((height_at(column, row) * 1000.0).round().to_int_clamped(-250_000, 250_000))
    }
  }

  Grid { columns, rows, heights }
}

pub fn Grid.has(self, triangle: Triangle) -> Bool {
  triangle.column < @columns and triangle.row < @rows
}

pub fn Grid.corner(self, column: Int, row: Int) -> Corner {
  Corner { column, row, height: @heights[row * (@columns + 1) + column] }
}

// A triangle's corners, from the lowest to the highest.
pub fn Grid.corners(self, triangle: Triangle) -> (Corner, Corner, Corner) {
  (column, row) = (triangle.column, triangle.row)
  first = @corner(column, row)
  last = @corner(column + 1, row + 1)
  third = if triangle.is_upper { @corner(column + 1, row) } else { @corner(column, row + 1) }
  (low, high) = if first.height <= last.height { (first, last) } else { (last, first) }

  if third.height < low.height { return (third, low, high) }
  if third.height > high.height { return (low, high, third) }
  (low, third, high)
}

// How many dots along a side its height reaches `level`. That's never at a corner, where six
// triangles meet, and where lines could otherwise touch.
pub fn dots_along(low: Height, high: Height, level: Level) -> Int {
  require low < level * 1000 <= high
  claim 0 < result < square_side

  1 + (level * 1000 - low) * (square_side - 2) / (high - low)
}

pub fn crossing(low: Corner, high: Corner, level: Level) -> Dot {
  require low.height < level * 1000 <= high.height

  dots = dots_along(low.height, high.height, level)
  Dot {
    x: low.column * square_side + (high.column - low.column) * dots,
    y: low.row * square_side + (high.row - low.row) * dots,
  }
}

// The piece of the contour at `level` that's in this triangle, if any is.
pub fn Grid.piece(self, triangle: Triangle, level: Level) -> Piece? {
  require @has(triangle)

  (low, middle, high) = @corners(triangle)
  if not low.height < level * 1000 <= high.height { return none }

  from = crossing(low, high, level)
  if level * 1000 <= middle.height {
    Piece { from, to: crossing(low, middle, level) }
  } else {
    Piece { from, to: crossing(middle, high, level) }
  }
}
