const upper = Triangle { column: 0, row: 0, is_upper: true }
const lower = Triangle { column: 0, row: 0, is_upper: false }

// One square, which rises from 0 on the left to 4 on the right.
fn ramp() -> Grid { Grid.of(1, 1, (column, _) => F64(column) * 4.0) }

test "a contour of a ramp runs straight across it, from one triangle into the next" {
  expect ramp().piece(upper, 1) == Piece { from: Dot { x: 150, y: 150 }, to: Dot { x: 150, y: 0 } }
  expect ramp().piece(lower, 1)
    == Piece { from: Dot { x: 150, y: 150 }, to: Dot { x: 150, y: 600 } }
}

test "a triangle has no piece of a level that's outside its heights" {
  expect ramp().piece(upper, 5) is none
  expect ramp().piece(upper, -1) is none
}

test "a contour at the very height of a corner passes beside it" {
  expect ramp().piece(upper, 4) == Piece { from: Dot { x: 599, y: 599 }, to: Dot { x: 599, y: 0 } }
}

test "flat ground has no contour, even at its own height" {
  expect Grid.of(1, 1, (_, _) => 3.0).piece(upper, 3) is none
}
