// The pressure that a set of highs, lows and fronts implies, at any point.
//
// Each center proposes a smooth dome or bowl, and the proposals are averaged with weights that
// favor the nearest. Simply adding them would slide a peak away from its letter, or swallow it.
// This way each center is a true peak or pit, and has just the pressure that's printed on it.
//
// Each front then cuts a V-shaped trough, whose crease puts the kink in the pressure lines.
import ./centers { Center, normal_pressure }
import ./fronts { Boundary }
import ./lines
import ./plane { Vector }
import ./sizes

// In hectopascals. It's less than the weakest low, so a trough never outdoes one.
const trough_depth = 4.5
const trough_reach = 130.0

// A trough has a level floor, as narrow as the front's own line. So the wind on a front comes from
// the weather around it, and not from whichever wall of its trough is nearer.
const trough_floor = 1.5

// `along` and `across` are the oval's axes, each divided by the square of its length.
data Dome { at: Vector, rise: F64, along: Vector, across: Vector }

// A few segments of a front, all within `radius` of `middle`, so that far ones can be skipped.
data Stretch { line: List<Vector>, middle: Vector, radius: F64, on_line: Vector }

pub type Field { domes: List<Dome>, troughs: List<List<Stretch>> }

pub fn Field.new(centers: [Center], fronts: [Boundary]) -> Field {
  Field {
    domes: centers.map(center => dome(center, centers)),
    troughs: fronts.map(front => stretches(front.line)),
  }
}

fn dome(center: Center, all: [Center]) -> Dome {
  (length, aspect) = (sizes.half_length(center, all), center.aspect())
  Dome {
    at: center.at.vector(),
    rise: F64(center.pressure() - normal_pressure),
    along: Vector.toward(F64(center.degrees)) / length,
    across: Vector.toward(F64(center.degrees) + 90.0) * (aspect * aspect / length),
  }
}

fn stretches(line: [Vector]) -> List<Stretch> {
  var found = List<Stretch>()
  for start in 0..line.size - 1 by 6 {
    part = line[start..min(start + 7, line.size)]
    (middle, radius) = lines.enclosing_circle(part)
    found.push(Stretch { line: part, middle, radius, on_line: part[part.size / 2] })
  }

  found
}

// The pressure in hectopascals.
pub fn Field.at(self, point: Vector) -> F64 {
  var clear = 1.0
  for trough in @troughs {
    clear *= clear_of_trough(distance_within_reach(trough, point))
  }

  @under_troughs(point, 1.0 - clear)
}

// `trough_share` runs from 1 on any front, to 0 out of reach of them all.
fn Field.under_troughs(self, point: Vector, trough_share: F64) -> F64 {
  var weighted = 0.0, weights = 1e-30, trough_scale = 1.0
  for dome in @domes {
    (x, y) = (point.x - dome.at.x, point.y - dome.at.y)
    (u, v) = (x * dome.along.x + y * dome.along.y, x * dome.across.x + y * dome.across.y)
    rise = dome.rise * falloff(u * u + v * v)
    squared = x * x + y * y + 1e-6
    weight = 1.0 / (squared * squared.sqrt())
    weighted += weight * rise
    weights += weight

    // Troughs fade out toward a center, at no more than two thirds of the rate at which its own
    // pressure changes. Any faster, and a front could level the floor of a weak low.
    change = (dome.rise - rise).abs()
    trough_scale = min(trough_scale, change / (change + 1.5 * trough_depth))
  }

  F64(normal_pressure) + weighted / weights - trough_depth * trough_scale * trough_share
}

// From 1 at a center, to about a half on its loop, and on toward 0.
fn falloff(distance_squared: F64) -> F64 {
  spread = 1.0 + 0.6 * distance_squared
  1.0 / (spread * spread.sqrt())
}

// From nearly 0 on a front, to 1 out of its reach.
fn clear_of_trough(distance: F64) -> F64 {
  nearness = 1.0 - max(distance, trough_floor) / trough_reach
  1.0 - nearness * nearness * nearness
}

fn distance_within_reach(trough: [Stretch], point: Vector) -> F64 {
  var least = trough_reach
  for stretch in trough {
    if stretch.may_be_within(least, point) {
      least = min(least, lines.distance(stretch.line, point))
    }
  }

  least
}

fn Stretch.may_be_within(self, distance: F64, point: Vector) -> Bool {
  (x, y, limit) = (point.x - @middle.x, point.y - @middle.y, distance + @radius)
  x * x + y * y < limit * limit
}

// Points toward higher pressure, in hectopascals for each unit of distance. It's just the
// difference of `at` across a unit. Moving the fronts takes thousands, so its four points share one
// search.
pub fn Field.slope(self, point: Vector) -> Vector {
  (east, south) = (Vector { x: 0.5 }, Vector { y: 0.5 })
  around = [point + east, point - east, point + south, point - south]
  var clear = [1.0; 4]
  for trough in @troughs {
    // The segment that's nearest to one of the four is within a unit of being the nearest to
    // `point`.
    var bound = rough_distance(trough, point) + 1.1, least = [trough_reach; 4]
    for stretch in trough {
      if not stretch.may_be_within(bound, point) { continue }
      for i in 1..stretch.line.size {
        (from, to) = (stretch.line[i - 1], stretch.line[i])
        squared = lines.squared_distance(from, to, point)
        if squared >= bound * bound { continue }
        bound = min(bound, squared.sqrt() + 1.1)
        for k in 0..4 {
          least[k] = min(least[k], lines.squared_distance(from, to, around[k]).sqrt())
        }
      }
    }

    for k in 0..4 { clear[k] *= clear_of_trough(least[k]) }
  }

  [a, b, c, d] =
    List.filled_by(4, k => @under_troughs(around[k], 1.0 - clear[k])) else panic("there are four")
  Vector { x: a - b, y: c - d }
}

// This is quick to find, and is never less than `distance_within_reach`.
fn rough_distance(trough: [Stretch], point: Vector) -> F64 {
  var least = trough_reach * trough_reach
  for stretch in trough {
    (x, y) = (point.x - stretch.on_line.x, point.y - stretch.on_line.y)
    if x * x + y * y < least { least = x * x + y * y }
  }

  least.sqrt()
}
