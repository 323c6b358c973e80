// The pressure that a set of highs, lows and fronts implies, at any point.
//
// Each center proposes a smooth dome or bowl, and the proposals are averaged with weights that
// favor the nearest. Simply adding them would slide a peak away from its letter, or swallow it.
// This way each center is a true peak or pit, and has just the pressure that's printed on it.
//
// Each front then cuts a V-shaped trough, whose crease puts the kink in the pressure lines.
import ./centers { Center, normal_pressure }
import ./fronts { Boundary }
import ./lines
import ./plane { Vector }
import ./sizes

// In hectopascals. It's less than the weakest low, so a trough never outdoes one.
const trough_depth = 4.5
const trough_reach = 130.0

// A trough has a level floor, as narrow as the front's own line. So the wind on a front comes from
// the weather around it, and not from whichever wall of its trough is nearer.
const trough_floor = 1.5

// `along` and `across` are the oval's axes, each divided by the square of its length.
data Dome { at: Vector, rise: F64, along: Vector, across: Vector }

// A few segments of a front, all within `radius` of `middle`, so that far ones can be skipped.
data Stretch { line: List<Vector>, middle: Vector, radius: F64 }

pub type Field { domes: List<Dome>, troughs: List<List<Stretch>> }

pub fn Field.new(centers: [Center], fronts: [Boundary]) -> Field {
  Field {
    domes: centers.map(center => dome(center, centers)),
    troughs: fronts.map(front => stretches(front.line)),
  }
}

fn dome(center: Center, all: [Center]) -> Dome {
  (length, aspect) = (sizes.half_length(center, all), center.aspect())
  Dome {
    at: center.at.vector(),
    rise: F64(center.pressure() - normal_pressure),
    along: Vector.toward(F64(center.degrees)) / length,
    across: Vector.toward(F64(center.degrees) + 90.0) * (aspect * aspect / length),
  }
}

fn stretches(line: [Vector]) -> List<Stretch> {
  var found = List<Stretch>()
  for start in 0..line.size - 1 by 6 {
    part = line[start..min(start + 7, line.size)]
    (middle, radius) = lines.enclosing_circle(part)
    found.push(Stretch { line: part, middle, radius })
  }

  found
}

// The pressure in hectopascals.
pub fn Field.at(self, point: Vector) -> F64 {
  var weighted = 0.0, weights = 1e-30, trough_scale = 1.0
  for dome in @domes {
    (x, y) = (point.x - dome.at.x, point.y - dome.at.y)
    (u, v) = (x * dome.along.x + y * dome.along.y, x * dome.across.x + y * dome.across.y)
    rise = dome.rise * falloff(u * u + v * v)
    squared = x * x + y * y + 1e-6
    weight = 1.0 / (squared * squared.sqrt())
    weighted += weight * rise
    weights += weight

    // Troughs fade out toward a center, at no more than two thirds of the rate at which its own
    // pressure changes. Any faster, and a front could level the floor of a weak low.
    change = (dome.rise - rise).abs()
    trough_scale = min(trough_scale, change / (change + 1.5 * trough_depth))
  }

  F64(normal_pressure) + weighted / weights - trough_depth * trough_scale * @trough_share(point)
}

// From 1 at a center, to about a half on its loop, and on toward 0.
fn falloff(distance_squared: F64) -> F64 {
  spread = 1.0 + 0.6 * distance_squared
  1.0 / (spread * spread.sqrt())
}

// From 1 on any front, to 0 out of reach of them all.
fn Field.trough_share(self, point: Vector) -> F64 {
  var clear = 1.0
  for trough in @troughs {
    nearness = 1.0 - max(distance_within_reach(trough, point), trough_floor) / trough_reach
    clear *= 1.0 - nearness * nearness * nearness
  }

  1.0 - clear
}

fn distance_within_reach(trough: [Stretch], point: Vector) -> F64 {
  var least = trough_reach
  for stretch in trough {
    (x, y, limit) = (point.x - stretch.middle.x, point.y - stretch.middle.y, least + stretch.radius)
    if x * x + y * y < limit * limit { least = min(least, lines.distance(stretch.line, point)) }
  }

  least
}

// Points toward higher pressure, in hectopascals for each unit of distance.
pub fn Field.slope(self, point: Vector) -> Vector {
  (east, south) = (Vector { x: 0.5 }, Vector { y: 0.5 })
  Vector { x: @at(point + east) - @at(point - east), y: @at(point + south) - @at(point - south) }
}
