// Wind marks. A barb's staff points to where the wind comes from, and its feathers give the speed.
import ./lines
import ./plane { Vector }
import ./wind { Air, Hemisphere }

pub data Feathers { pennants: Int, whole: Int, halves: Int }

// A pennant is 50 knots, a whole feather 10 and a half feather 5.
pub fn feathers(knots: Size) -> Feathers {
  claim (result.pennants * 50 + result.whole * 10 + result.halves * 5 - knots).abs() <= 2
  claim result.pennants >= 0 and 0 <= result.whole <= 4 and 0 <= result.halves <= 1

  fives = (knots + 2) / 5
  Feathers { pennants: fives / 10, whole: fives % 10 / 2, halves: fives % 2 }
}

pub fn whole_knots(wind: Vector) -> Size { wind.length().round().to_int_clamped(0, 1000) }

// A wind that rounds to no feathers at all is drawn as a ring.
pub fn is_calm(knots: Size) -> Bool { knots < 3 }

pub data WindMark { at: Vector, wind: Vector }

// Marks in staggered rows, wherever `is_clear` says that there's room.
pub fn wind_marks(air: Air, is_clear: fn(Vector) -> Bool) -> List<WindMark> {
  var marks = List<WindMark>()
  for row in 0..10 {
    for column in 0..13 - row % 2 {
      at = Vector { x: F64(48 + 46 * (row % 2) + 92 * column), y: F64(48 + 76 * row) }
      if is_clear(at) { marks.push(WindMark { at, wind: air.wind(at) }) }
    }
  }

  marks
}

const staff_length = 30.0
const calm_ring = "M-3.5 0a3.5 3.5 0 1 0 7 0a3.5 3.5 0 1 0-7 0"

// SVG path data for a barb that's centered on the origin, in a wind that blows to the east. Its
// feathers are on the side of the low pressure, which depends on the hemisphere.
pub fn barb_path(knots: Size, hemisphere: Hemisphere) -> Text {
  if is_calm(knots) { return calm_ring }

  count = feathers(knots)
  feather = Vector { x: -4.0, y: -11.0 * F64(hemisphere.turn) }
  var root = Vector { x: -staff_length / 2.0 }
  var path = lines.path([root, -root])
  for _ in 0..count.pennants {
    path.add(lines.path([root, root + Vector { y: feather.y }, root + Vector { x: 6.0 }]) + "Z")
    root.x += 10.0
  }

  for _ in 0..count.whole {
    path.add(lines.path([root, root + feather]))
    root.x += 4.5
  }

  // A lone half feather is set in from the end, so that it can't be taken for a whole one.
  if count.pennants + count.whole == 0 { root.x += 4.5 }
  if count.halves == 1 { path.add(lines.path([root, root + feather * 0.5])) }
  path
}

// The same for a plain arrow, whose length gives the speed. It grows by the square root, so that a
// breeze's can be seen and a hurricane's still fits.
pub fn arrow_path(knots: Size) -> Text {
  if is_calm(knots) { return calm_ring }
  tip = Vector { x: 3.2 * F64(knots).sqrt() }
  head = [tip + Vector { x: -6.0, y: -3.0 }, tip, tip + Vector { x: -6.0, y: 3.0 }]
  lines.path([-tip, tip]) + lines.path(head) + "Z"
}
