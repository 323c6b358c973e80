// The wind that a pressure field implies.
import json { Json }
import ./plane { Vector }
import ./pressure { Field }

// `turn` is 1 where the wind goes anticlockwise round a low, and -1 where it goes clockwise.
pub table Hemisphere | label: Str | turn: Int {
  north              | "Northern" | 1
  south              | "Southern" | -1
}

pub Hemisphere is Json

// A vector in whole numbers, so that claims about its direction are exact.
pub data Arrow { east: Int, south: Int }

pub fn Arrow.near(vector: Vector) -> Arrow {
  Arrow {
    east: vector.x.round().to_int_clamped(-1_000_000, 1_000_000),
    south: vector.y.round().to_int_clamped(-1_000_000, 1_000_000),
  }
}

pub fn Arrow.vector(self) -> Vector { Vector { x: F64(@east), y: F64(@south) } }

// Positive if `b` points partly the same way as `a`.
pub spec fn along(a: Arrow, b: Arrow) -> Int { a.east * b.east + a.south * b.south }

// Positive if `b` points to the right of someone who's facing along `a`.
pub spec fn to_right(a: Arrow, b: Arrow) -> Int { a.east * b.south - a.south * b.east }

// The wind follows the pressure lines, and friction tips it toward low pressure by one part in
// four.
pub fn blow(uphill: Arrow, hemisphere: Hemisphere) -> Arrow {
  spec is_sloping = uphill.east != 0 or uphill.south != 0

  // Buys Ballot's law: with your back to a northern wind, the high pressure is on your right.
  claim if is_sloping and hemisphere == :north { to_right(result, uphill) > 0 }
  claim if is_sloping and hemisphere == :south { to_right(result, uphill) < 0 }

  // Air always leaves a high and enters a low, and is still where the pressure is level.
  claim if is_sloping { along(result, uphill) < 0 } else { result == Arrow { east: 0, south: 0 } }

  Arrow {
    east: 4 * hemisphere.turn * uphill.south - uphill.east,
    south: -4 * hemisphere.turn * uphill.east - uphill.south,
  }
}

// Switching hemispheres exactly reverses the wind along a pressure line, at the same speed.
pub proof fn hemispheres_mirror(slope: Vector) {
  spec uphill = Arrow.near(slope)
  claim to_right(blow(uphill, :north), uphill) == -to_right(blow(uphill, :south), uphill)
  claim along(blow(uphill, :north), uphill) == along(blow(uphill, :south), uphill)
}

// This gives 12 knots where the pressure changes by a hectopascal in 100 km.
const knots_per_slope = 300.0
const top_knots = 100.0

pub data Air { field: Field, hemisphere: Hemisphere }

// The wind in thousandths of a knot. Wind marks, fronts and balloons all go by this.
pub fn Air.exact_wind(self, point: Vector) -> Arrow {
  slope = @field.slope(point)
  knots = top_knots * (slope.length() * knots_per_slope / top_knots).tanh()

  // `blow` lengthens an arrow by the hypotenuse of 4 and 1.
  blow(Arrow.near(slope.with_length(knots * 1000.0 / 4.0.hypot(1.0))), @hemisphere)
}

// The wind in knots.
pub fn Air.wind(self, point: Vector) -> Vector { @exact_wind(point).vector() / 1000.0 }
