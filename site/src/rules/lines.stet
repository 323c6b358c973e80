// Lines that are made of straight segments, each given as a list of its points.
import ./plane { Vector }

// A place on a line, and the direction in which the line runs there, which has a length of 1.
// It's on the segment that ends at the line's point number `segment`.
pub data Station { at: Vector, heading: Vector, segment: Int }

pub spec fn is_on(station: Station, line: [Vector]) -> Bool {
  if not 0 < station.segment < line.size { return false }
  (from, to) = (line[station.segment - 1], line[station.segment])
  identical(station.heading, (to - from).with_length(1.0)) and any ahead: F64 {
    0.0 <= ahead < from.distance_to(to) and identical(station.at, from + station.heading * ahead)
  }
}

pub fn length(line: [Vector]) -> F64 {
  var total = 0.0
  for i in 1..line.size { total += line[i - 1].distance_to(line[i]) }
  total
}

// Cuts the line into `count` equal lengths, and gives the middle of each. A line that has no length
// has no stations.
pub fn stations(line: [Vector], count: Int) -> List<Station> {
  claim every station in result { is_on(station, line) }

  gap = length(line) / F64(count)
  var found = List<Station>(), walked = 0.0
  for i in 1..line.size {
    segment = line[i] - line[i - 1]
    heading = segment.with_length(1.0)
    while found.size < count {
      // Rounding could put a station that's on a corner just behind this segment.
      ahead = max((F64(found.size) + 0.5) * gap - walked, 0.0)
      if not ahead < segment.length() { break }
      found.push(Station { at: line[i - 1] + heading * ahead, heading, segment: i })
    }

    walked += segment.length()
  }

  found
}

// Cuts the line into `count` parts of equal length, each of which has one of those stations in its
// middle.
pub fn split(line: [Vector], count: Int) -> List<List<Vector>> {
  gap = length(line) / F64(count)
  var parts = List<List<Vector>>(), part: List<Vector> = [line[0]], walked = 0.0
  for i in 1..line.size {
    segment = line[i] - line[i - 1]
    while parts.size < count - 1 {
      ahead = F64(parts.size + 1) * gap - walked
      if ahead > segment.length() { break }
      cut = line[i - 1] + segment.with_length(ahead)
      parts.push(part + [cut])
      part = [cut]
    }

    part.push(line[i])
    walked += segment.length()
  }

  parts + [part]
}

// The same line with the same ends, and its points about `gap` apart.
pub fn evened(line: [Vector], gap: F64) -> List<Vector> {
  [first, .., last] = line else return line
  count = (length(line) / gap).round().to_int_clamped(1, 10_000)
  [first] + stations(line, count).map(station => station.at) + [last]
}

// Cuts each corner off, by Chaikin's method, and keeps the ends.
pub fn rounded(line: [Vector]) -> List<Vector> {
  [first, .., last] = line else return line
  var points: List<Vector> = [first]
  for i in 1..line.size - 1 {
    points.push(line[i] * 0.75 + line[i - 1] * 0.25)
    points.push(line[i] * 0.75 + line[i + 1] * 0.25)
  }

  points + [last]
}

// The very same line, with more points on any segment that's longer than `gap`.
pub fn divided(line: [Vector], gap: F64) -> List<Vector> {
  var points: List<Vector> = [line[0]]
  for i in 1..line.size {
    segment = line[i] - line[i - 1]
    count = (segment.length() / gap).ceil().to_int_clamped(1, 10_000)
    for part in 1..count {
      points.push(line[i - 1] + segment * (F64(part) / F64(count)))
    }

    points.push(line[i])
  }

  points
}

// The line with the same ends, and without details that are smaller than `reach`. Points that are
// that close together are dropped, and sharp corners are cut, each time halving their angle.
pub fn eased(line: [Vector], reach: F64) -> List<Vector> {
  var points = thinned(line, reach)
  if reach > 0.0 {
    for _ in 0..4 { points = blunted(points, reach) }
  }

  points
}

fn thinned(line: [Vector], gap: F64) -> List<Vector> {
  [first, .., last] = line else return line
  var points: List<Vector> = [first]
  for point in line[1..line.size - 1] {
    if point.distance_to(points[points.size - 1]) >= gap { points.push(point) }
  }

  if points.size > 1 and points[points.size - 1].distance_to(last) < gap { _ = points.pop() }
  points + [last]
}

// A corner is sharp if it turns by over 12°.
const sharp_cosine = 0.978

fn blunted(line: [Vector], reach: F64) -> List<Vector> {
  [first, .., last] = line else return line
  var points: List<Vector> = [first]
  for i in 1..line.size - 1 {
    (before, after) = (line[i] - line[i - 1], line[i + 1] - line[i])
    if before.dot(after) < sharp_cosine * before.length() * after.length() {
      cut = min(reach, min(before.length(), after.length()) / 4.0)
      points.extend([line[i] - before.with_length(cut), line[i] + after.with_length(cut)])
    } else {
      points.push(line[i])
    }
  }

  points + [last]
}

// This is infinite for a line that has no segments.
pub fn distance(line: [Vector], point: Vector) -> F64 {
  var least = F64.infinity()
  for i in 1..line.size {
    least = min(least, squared_distance(line[i - 1], line[i], point))
  }

  least.sqrt()
}

// The place on a line that's nearest to a point.
pub fn nearest(line: [Vector], point: Vector) -> Station {
  var found = Station { at: line[0], heading: Vector {}, segment: 1 }, least = F64.infinity()
  for i in 1..line.size {
    (from, to) = (line[i - 1], line[i])
    squared = squared_distance(from, to, point)
    if from == to or squared >= least { continue }
    heading = (to - from).with_length(1.0)
    ahead = heading.dot(point - from).clamp(0.0, from.distance_to(to))
    found = Station { at: from + heading * ahead, heading, segment: i }
    least = squared
  }

  found
}

// The square of the distance from a segment to a point.
pub fn squared_distance(from: Vector, to: Vector, point: Vector) -> F64 {
  (x, y) = (point.x - from.x, point.y - from.y)
  (dx, dy) = (to.x - from.x, to.y - from.y)
  along = ((x * dx + y * dy) / max(dx * dx + dy * dy, 1e-9)).clamp(0.0, 1.0)
  (off_x, off_y) = (x - along * dx, y - along * dy)
  off_x * off_x + off_y * off_y
}

// Whether a closed line goes round the point. Going round it twice counts too.
pub fn encloses(line: [Vector], point: Vector) -> Bool { turns_round(line, point) != 0 }

// How many times a closed line goes clockwise round the point, less the times that it goes back.
pub fn turns_round(line: [Vector], point: Vector) -> Int {
  var turns = 0
  for i in 1..line.size {
    (from, to) = (line[i - 1], line[i])
    if (from.y <= point.y) == (to.y <= point.y) { continue }
    x = from.x + (to.x - from.x) * (point.y - from.y) / (to.y - from.y)
    if x > point.x {
      turns += if to.y > from.y { 1 } else { -1 }
    }
  }

  turns
}

// The middle and the radius of a circle that holds the whole line, though not always the smallest.
pub fn enclosing_circle(line: [Vector]) -> (Vector, F64) {
  middle = mean(line)
  (middle, line.map(point => point.distance_to(middle)).max() else 0.0)
}

pub fn mean(points: [Vector]) -> Vector {
  var total = Vector {}
  for point in points { total += point / F64(points.size) }
  total
}

// The line as SVG path data.
pub fn path(line: [Vector]) -> Text {
  if line.is_empty() { "" } else { "M" + line.map(point => point.coordinates()).join("L") }
}
