// Points and directions on the map. East is to the right, and y runs down the sheet, to the south.
import json { Json }

pub const width = 1200
pub const height = 780
pub const kilometers_per_unit = 4.0

pub data Vector { x: F64 = 0.0, y: F64 = 0.0 }
pub Vector is vector

pub fn Vector.dot(self, other: Vector) -> F64 { @x * other.x + @y * other.y }
pub fn Vector.length(self) -> F64 { (@x * @x + @y * @y).sqrt() }
pub fn Vector.distance_to(self, other: Vector) -> F64 { (other - self).length() }

// Positive if `other` is clockwise from this, as seen on the screen.
pub fn Vector.cross(self, other: Vector) -> F64 { @x * other.y - @y * other.x }

// Angles run clockwise from east, as they do in SVG.
pub fn Vector.degrees(self) -> F64 { @y.atan2(@x).to_degrees() }

pub fn Vector.toward(degrees: F64) -> Vector {
  Vector { x: degrees.to_radians().cos(), y: degrees.to_radians().sin() }
}

// A vector of zero has no direction, and stays zero.
pub fn Vector.with_length(self, length: F64) -> Vector {
  if @length() == 0.0 { self } else { self * (length / @length()) }
}

// Whether this is on the sheet, and at least `margin` from its edges.
pub fn Vector.is_on_sheet(self, margin: F64 = 0.0) -> Bool {
  margin <= @x <= F64(width) - margin and margin <= @y <= F64(height) - margin
}

pub fn Vector.kept_on_sheet(self, margin: F64 = 0.0) -> Vector {
  Vector { x: @x.clamp(margin, F64(width) - margin), y: @y.clamp(margin, F64(height) - margin) }
}

const compass: List<Text> = [
  "east", "southeast", "south", "southwest", "west", "northwest", "north", "northeast",
]

// The nearest of the eight points of the compass.
pub fn Vector.compass_point(self) -> Text {
  compass[(@degrees() / 45.0).round().to_int_clamped(-4, 4).floor_mod(8)]
}

pub fn Vector.bits(self) -> (u64, u64) { (@x.bits(), @y.bits()) }

// The two numbers, as SVG takes them.
pub fn Vector.coordinates(self) -> Text { "{@x.to_fixed(1)} {@y.to_fixed(1)}" }

// What's saved is in whole units. A line may hang over the sheet's edge, by up to its own size.
pub type Coordinate = Int where -2400 <= it <= 2400
pub data Point is Json { x: Coordinate, y: Coordinate }

// From west to east, and then from north to south.
pub Point is Ordered

pub fn Point.near(vector: Vector) -> Point {
  Point {
    x: vector.x.round().to_int_clamped(-2400, 2400),
    y: vector.y.round().to_int_clamped(-2400, 2400),
  }
}

pub fn Point.vector(self) -> Vector { Vector { x: F64(@x), y: F64(@y) } }
pub fn Point.is_on_sheet(self) -> Bool { 0 <= @x <= width and 0 <= @y <= height }
