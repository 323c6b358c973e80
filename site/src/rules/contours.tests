// A cone that's 10.5 high in the middle of the grid, and falls by one for each square.
fn cone() -> Grid {
  Grid.of(20, 20, (column, row) => 10.5 - F64(column - 10).hypot(F64(row - 10)))
}

test "the contours of a cone are circles of the right size" {
  rings = trace(cone(), 4).filter(contour => contour.level > 0)
  expect rings.map(ring => Int(ring.level)) == [4, 8]
  for ring in rings {
    expect ring.is_closed()
    radius = (10.5 - F64(ring.level)) * 600.0
    expect ring.dots.all(dot => F64(dot.x - 6000).hypot(F64(dot.y - 6000)).is_near(radius, 60.0))
  }
}

test "a contour that leaves the grid is one open line for each time that it comes in" {
  corners = trace(cone(), 4).filter(contour => contour.level == 0)
  expect corners.size == 4 and corners.all(contour => not contour.is_closed())
}

test "a path lists a line's dots as they are" {
  line = Contour { level: 0, dots: [Dot { x: 150, y: 0 }, Dot { x: 151, y: 600 }] }
  expect line.path() == "M150 0L151 600"
}

// Whole heights make many ties with the levels, which is where tracing usually goes wrong.
type Bump = Int where -6 <= it <= 6

test "the lines use every piece once, and nothing else" (bumps: [Bump; 20]) {
  step = each(1, 2, 5)
  grid = Grid.of(4, 3, (column, row) => F64(bumps[row * 5 + column]))
  var unused = Set<(Int, Dot, Dot)>()
  for level in -6..=6 {
    for at in 0..24 {
      if level % step != 0 { continue }
      triangle = Triangle { column: at % 4, row: at / 4 % 3, is_upper: at < 12 }
      if grid.piece(triangle, level) is some(piece) { unused.add((level, piece.from, piece.to)) }
    }
  }

  for contour in trace(grid, step) {
    for i in 1..contour.dots.size {
      (level, from, to) = (Int(contour.level), contour.dots[i - 1], contour.dots[i])
      expect unused.swap_remove((level, from, to)) or unused.swap_remove((level, to, from))
    }

    for end in [contour.dots[0], contour.dots[contour.dots.size - 1]] {
      expect contour.is_closed() or end.x % 2400 == 0 or end.y % 1800 == 0
    }
  }

  expect unused.is_empty()
}
