// The wind that a pressure field implies.
import json { Json }
import ./plane { Vector }
import ./pressure { Field }

// `turn` is 1 where the wind goes anticlockwise round a low, and -1 where it goes clockwise.
pub table Hemisphere | label: Str | turn: Int {
  north              | "Northern" | 1
  south              | "Southern" | -1
}

pub Hemisphere is Json

// A vector in whole numbers, so that claims about its direction are exact.
pub data Arrow { east: Int, south: Int }

pub fn Arrow.near(vector: Vector) -> Arrow {
  Arrow {
    east: vector.x.round().to_int_clamped(-1_000_000, 1_000_000),
    south: vector.y.round().to_int_clamped(-1_000_000, 1_000_000),
  }
}

pub fn Arrow.vector(self) -> Vector { Vector { x: F64(@east), y: F64(@south) } }

// Positive if `b` points partly the same way as `a`.
pub spec fn along(a: Arrow, b: Arrow) -> Int { a.east * b.east + a.south * b.south }

// Positive if `b` points to the right of someone who's facing along `a`.
pub spec fn to_right(a: Arrow, b: Arrow) -> Int { a.east * b.south - a.south * b.east }

// The wind follows the pressure lines, and friction tips it toward low pressure by one part in
// four.
pub fn blow(uphill: Arrow, hemisphere: Hemisphere) -> Arrow {
  spec is_sloping = uphill.east != 0 or uphill.south != 0

  // Buys Ballot's law: with your back to a northern wind, the high pressure is on your right.
  claim if is_sloping and hemisphere == :north { to_right(result, uphill) > 0 }
  claim if is_sloping and hemisphere == :south { to_right(result, uphill) < 0 }

  // Air always leaves a high and enters a low, and is still where the pressure is level.
  claim if is_sloping { along(result, uphill) < 0 } else { result == Arrow { east: 0, south: 0 } }

  Arrow {
    east: 4 * hemisphere.turn * uphill.south - uphill.east,
    south: -4 * hemisphere.turn * uphill.east - uphill.south,
  }
}

// This gives 12 knots where the pressure changes by a hectopascal in 100 km.
const knots_per_slope = 300.0
const top_knots = 100.0

// How far a knot takes something in an hour, which is 1.852 km.
pub const units_per_knot_hour = 1.852 / plane.kilometers_per_unit

pub data Air { field: Field, hemisphere: Hemisphere }

// The slope, scaled to the wind that it drives. It's the same in both hemispheres.
pub fn uphill_arrow(slope: Vector) -> Arrow {
  // It points the slope's way to within rounding, wherever there's a thirtieth of a knot. The
  // prover knows nothing of `tanh`, so these are only tested.
  tested claim if 1e-4 <= slope.length() <= 1000.0 { result.vector().dot(slope) > 0.0 }
  tested claim if 1e-4 <= slope.length() <= 1000.0 {
    result.vector().cross(slope).abs() <= slope.length()
  }

  knots = top_knots * (slope.length() * knots_per_slope / top_knots).tanh()

  // `blow` lengthens an arrow by the hypotenuse of 4 and 1.
  Arrow.near(slope.with_length(knots * 1000.0 / 4.0.hypot(1.0)))
}

// The wind in thousandths of a knot. Wind marks, fronts and balloons all go by this.
pub fn Air.exact_wind(self, point: Vector) -> Arrow {
  spec uphill = uphill_arrow(@field.slope(point))
  spec is_sloping = uphill.east != 0 or uphill.south != 0

  // It keeps `blow`'s laws, for the slope at this very point and for this air's own hemisphere.
  claim if is_sloping and @hemisphere == :north { to_right(result, uphill) > 0 }
  claim if is_sloping and @hemisphere == :south { to_right(result, uphill) < 0 }
  claim if is_sloping { along(result, uphill) < 0 } else { result == Arrow { east: 0, south: 0 } }

  blow(uphill_arrow(@field.slope(point)), @hemisphere)
}

// The wind in knots.
pub fn Air.wind(self, point: Vector) -> Vector { @exact_wind(point).vector() / 1000.0 }

// On any chart and at any point, switching hemispheres exactly reverses the wind along the pressure
// line, and leaves the wind across it alone.
pub proof fn winds_mirror(field: Field, point: Vector) {
  spec uphill = uphill_arrow(field.slope(point))
  spec north = Air { field, hemisphere: :north }.exact_wind(point)
  spec south = Air { field, hemisphere: :south }.exact_wind(point)
  claim to_right(north, uphill) == -to_right(south, uphill)
  claim along(north, uphill) == along(south, uphill)
}

// The same of `blow` alone. It adds that the mirroring holds for an arrow of any length, even one
// that no chart gives, and so doesn't depend on how `uphill_arrow` scales a slope.
pub proof fn hemispheres_mirror(slope: Vector) {
  spec uphill = Arrow.near(slope)
  claim to_right(blow(uphill, :north), uphill) == -to_right(blow(uphill, :south), uphill)
  claim along(blow(uphill, :north), uphill) == along(blow(uphill, :south), uphill)
}

// Take a point that lies `outward` from a center. If the pressure there rises within 75° of that
// way, as it does round a low, the wind goes anticlockwise round the center in the north and
// clockwise in the south. If it falls, as it does round a high, it's the other way about.
pub proof fn circulation_reverses(field: Field, point: Vector, outward: Arrow) {
  spec uphill = uphill_arrow(field.slope(point))
  spec rise = along(outward, uphill)
  spec sideways = to_right(outward, uphill).abs()
  spec north = to_right(outward, Air { field, hemisphere: :north }.exact_wind(point))
  spec south = to_right(outward, Air { field, hemisphere: :south }.exact_wind(point))
  claim if 4 * rise > sideways { north < 0 < south }
  claim if 4 * rise < -sideways { south < 0 < north }
}
