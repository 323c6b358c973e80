// Weather for the other tests to use.
import random
import ./centers { Center, Centers }
import ./fronts { Front }
import ./plane { Point, Vector }
import ./pressure { Field }

pub fn low(x: Int, y: Int, strength: Int = 24) -> Center {
  Center { kind: :low, at: Point { x, y }, strength, radius: 150 }
}

pub fn high(x: Int, y: Int, strength: Int = 24) -> Center {
  Center { ..low(x, y, strength: strength), kind: :high }
}

pub fn sent(center: Center, x: Int, y: Int) -> Center { Center { ..center, end: Point { x, y } } }

pub fn front(kind: fronts.Kind, points: [(Int, Int)]) -> Front {
  Front { kind, points: points.map(((x, y)) => Point { x, y }) }
}

// The pressure at Now, which is the same in either hemisphere.
pub fn field_of(centers: [Center], fronts: [Front]) -> Field {
  Field(centers, fronts.map(it => it.boundary(:north)))
}

pub data Weather { centers: List<Center>, fronts: List<Front> }

// Crowded, awkward weather: the extremes of every size, and fronts that run through the centers.
pub fn random_weather(seed: Int) -> Weather {
  var rng = random.new(seed), centers = Centers(), drawn = List<Front>()
  spread = rng.between(100, 380)
  for _ in 0..rng.between(1, 16) {
    centers.add(Center {
      kind: if rng.chance(0.5) { :low } else { :high },
      at: Point { x: 600 + rng.between(-spread, spread), y: 390 + rng.between(-spread, spread) },
      strength: rng.between(-10, 66).clamp(6, 50),
      radius: rng.between(0, 440).clamp(50, 360),
      stretch: rng.between(70, 230).clamp(100, 200),
      degrees: rng.between(-90, 90),
    })
  }

  for _ in 0..rng.below(4) {
    var at = centers.all[rng.below(centers.all.size)].at.vector(), points = List<Point>()
    var degrees = rng.float() * 360.0
    for _ in 0..rng.between(2, 14) {
      points.push(Point.near(at))
      degrees += rng.normal() * 25.0
      at += Vector.toward(degrees) * 40.0
    }

    drawn.push(Front { kind: fronts.Kind.all[rng.below(4)], points, is_swapped: rng.chance(0.3) })
  }

  Weather { centers: centers.all, fronts: drawn }
}
