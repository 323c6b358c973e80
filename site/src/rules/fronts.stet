// Fronts, as they're drawn and saved. symbols.stet works out what the wind makes of them.
import json { Json }
import ./lines
import ./plane { Point, Vector }
import ./wind { Hemisphere }

pub const max_fronts = 12
pub const max_points = 120

// A natural front is cold wherever the wind brings its cold air forward, and warm elsewhere.
pub table Kind | label: Str | title: Str {
  natural      | "Auto"     | "Front"
  cold         | "Cold"     | "Cold front"
  warm         | "Warm"     | "Warm front"
  occluded     | "Occluded" | "Occluded front"
}

pub Kind is Json

// The cold air is on the side toward the pole, or on the west if neither side is, unless the front
// `is_swapped`.
pub data Front is Json { kind: Kind, points: List<Point>, is_swapped: Bool = false }
  where 2 <= points.size <= max_points

// The points from the western end, or from the northern if neither end is further west. The weather
// goes by these, so it can't matter which end the pen began at.
pub fn Front.course(self) -> List<Point> {
  claim result == @points or result == @points.reversed()
  claim result[0] <= result[result.size - 1]

  backward = @points.reversed()
  if backward < @points { backward } else { @points }
}

// The smooth line that's drawn, and that the pressure lines kink at.
pub fn Front.line(self) -> List<Vector> {
  lines.rounded(lines.rounded(@course().map(point => point.vector())))
}

pub fn Front.middle(self) -> Vector { @points[@points.size / 2].vector() }

pub fn Front.moved_by(self, shift: Vector) -> Front {
  Front { ..self, points: @points.map(point => Point.near(point.vector() + shift)) }
}

// The sides of a front, for someone who's walking along its `course`.
pub type Side = left | right

pub fn Side.opposite(self) -> Side {
  if self == :left { :right } else { :left }
}

// A front as it lies at some hour. Its line always runs the way that its course did, so the cold
// air stays on the same side however it turns. `moves` has how its points went in the last hour.
pub data Boundary { kind: Kind, line: List<Vector>, cold_side: Side, moves: List<Move> = [] }
pub data Move { from: Vector, to: Vector }

// The front as it lies at Now.
pub fn Front.boundary(self, hemisphere: Hemisphere) -> Boundary {
  // A course runs east, with the north on its left, or else due south, with the west on its right.
  course = @course()
  runs_east = course[0].x < course[course.size - 1].x
  usual: Side = if runs_east and hemisphere == :north { :left } else { :right }
  Boundary {
    kind: @kind,
    line: @line(),
    cold_side: if @is_swapped { usual.opposite() } else { usual },
  }
}
