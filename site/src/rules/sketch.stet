// Reads a freehand stroke as a center, a front or a coast.
import ./centers { Center }
import ./fronts { Front }
import ./land { Outline }
import ./lines
import ./plane { Point, Vector }

const tap_length = 14.0
const tapped_radius = 140.0
const islet_radius = 34.0
const shortest_front = 70.0
const snap_distance = 22.0

// Whether a stroke is too small to have a shape. A click always is, since its stroke is one point,
// but so is a short dash of the mouse or the keys, which would have been enough to drag a mark.
pub fn is_tap(stroke: [Vector]) -> Bool {
  stroke.all(point => point.distance_to(stroke[0]) < tap_length)
}

// The center whose oval best fits the stroke. A bigger loop makes a stronger one.
pub fn center(stroke: [Vector], kind: centers.Kind) -> Center {
  require not stroke.is_empty()

  if is_tap(stroke) {
    return oval(kind, stroke[0], tapped_radius, tapped_radius, 0.0)
  }

  // The loop is measured by its extents, so going round more than once does no harm.
  degrees = long_axis(lines.evened(stroke, 6.0))
  (along, across) = (Vector.toward(degrees), Vector.toward(degrees + 90.0))
  (middle_along, long) = extent(stroke, along)
  (middle_across, short) = extent(stroke, across)
  narrowest = long / (F64(centers.max_stretch) / 100.0)
  oval(kind, along * middle_along + across * middle_across, long, max(short, narrowest), degrees)
}

fn oval(kind: centers.Kind, at: Vector, long: F64, short: F64, degrees: F64) -> Center {
  radius = (long * short).sqrt()
  stretch = 100.0 * long / short

  // Real lows are deeper than real highs are high.
  strength = radius * (if kind == :low { 0.18 } else { 0.11 })
  Center {
    kind,
    at: Point.near(at.kept_on_sheet()),
    strength: strength.round().to_int_clamped(centers.min_strength, centers.max_strength),
    radius: radius.round().to_int_clamped(centers.min_radius, centers.max_radius),
    stretch: stretch.round().to_int_clamped(centers.min_stretch, centers.max_stretch),
    degrees: degrees.round().to_int_clamped(-centers.max_degrees, centers.max_degrees),
  }
}

// The direction in which the points are most spread out, from -90 to 90 degrees.
fn long_axis(points: [Vector]) -> F64 {
  mean = lines.mean(points)
  var doubled = Vector {}
  for point in points {
    offset = point - mean
    doubled += Vector { x: offset.x * offset.x - offset.y * offset.y, y: 2.0 * offset.x * offset.y }
  }

  doubled.degrees() / 2.0
}

// The middle of the points along an axis, and how far they reach to either side of it.
fn extent(points: [Vector], axis: Vector) -> (F64, F64) {
  reaches = points.map(point => point.dot(axis))
  (least, most) = (reaches.min() else 0.0, reaches.max() else 0.0)
  ((least + most) / 2.0, (most - least) / 2.0)
}

// The stroke with its wobbles taken out, or none if it's too short. An end that's near the end of
// another front joins it, as where a cold front meets a warm one.
pub fn front(stroke: [Vector], kind: fronts.Kind, others: [Front]) -> Front? {
  length = lines.length(stroke)
  if is_tap(stroke) or length < shortest_front { return none }

  gap = max(34.0, length / F64(fronts.max_points - 4))
  var points = lines.evened(stroke, gap).map(point => Point.near(point))
  for end in [0, points.size - 1] { points[end] = snapped(points[end], others) }
  Front { kind, points }
}

fn snapped(point: Point, others: [Front]) -> Point {
  for other in others {
    for end in [other.points[0], other.points[other.points.size - 1]] {
      if end.vector().distance_to(point.vector()) < snap_distance { return end }
    }
  }

  point
}

// The outline of some land, which closes by itself. A tap makes a small island.
pub fn outline(stroke: [Vector]) -> Outline {
  require not stroke.is_empty()

  if is_tap(stroke) { return islet(stroke[0], islet_radius) }

  gap = max(24.0, lines.length(stroke) / F64(land.max_points - 4))
  lines.evened(stroke, gap).map(point => Point.near(past_edge(point)))
}

pub fn islet(middle: Vector, radius: F64) -> Outline {
  List.filled_by(8, i => Point.near(middle + Vector.toward(F64(i * 45)) * radius))
}

// Land that's drawn up against the sheet's edge is meant to go on beyond it, with no coast there.
fn past_edge(point: Vector) -> Vector {
  point + (point - point.kept_on_sheet(margin: 8.0)).with_length(70.0)
}
