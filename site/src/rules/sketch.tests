import ./samples

fn loop_round(middle: Vector, long: F64, short: F64, tilt: F64, degrees: Int) -> List<Vector> {
  List.filled_by(degrees / 10 + 1, i => {
    turn = Vector.toward(F64(i * 10))
    middle + Vector.toward(tilt) * (turn.x * long) + Vector.toward(tilt + 90.0) * (turn.y * short)
  })
}

test "a tilted oval becomes a center of the same shape" {
  found = center(loop_round(Vector { x: 500.0, y: 300.0 }, 180.0, 125.0, -30.0, 360), :low)
  expect found == Center {
    kind: :low,
    at: Point { x: 500, y: 300 },
    strength: 27,
    radius: 150,
    stretch: 144,
    degrees: -30,
  }
}

test "a loop that overshoots keeps its middle and its size" {
  found = center(loop_round(Vector { x: 500.0, y: 300.0 }, 100.0, 100.0, 0.0, 500), :high)
  expect (found.at, found.radius, found.strength) == (Point { x: 500, y: 300 }, 100, 11)
}

test "a front joins the end of another that it starts beside" {
  other = samples.front(:warm, [(100, 100), (300, 100)])
  found = front([Vector { x: 310.0, y: 110.0 }, Vector { x: 310.0, y: 400.0 }], :cold, [other])
  expect found?.points.first() == Point { x: 300, y: 100 }
  expect found?.points.last() == Point { x: 310, y: 400 }
}

expect front([Vector {}, Vector { x: 69.0 }], :cold, []) is none

test "any scribble can be read, however long" (first: (u8, u8), rest: [(u8, u8)]) {
  once = ([first] + rest).map(((x, y)) => Vector { x: F64(x) * 4.7, y: F64(y) * 3.0 })
  stroke = once + once + once
  expect center(stroke, :low).at.is_on_sheet()
  expect outline(stroke).size >= 3
  if front(stroke, :cold, []) is some(found) { expect found.points[0] == Point.near(stroke[0]) }
}

test "land that's drawn along the edge goes on past it" {
  drawn = outline([
    Vector { x: 900.0, y: 100.0 },
    Vector { x: 1200.0, y: 100.0 },
    Vector { x: 1200.0, y: 400.0 },
  ])
  expect drawn.first() == Point { x: 900, y: 100 } and drawn.last() == Point { x: 1270, y: 400 }
}
