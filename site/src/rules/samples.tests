// Weather for the other tests to use.
import random
import ./centers { Center, Centers }
import ./day { Day, Snapshot }
import ./fronts { Front }
import ./plane { Point, Vector }
import ./pressure { Field }
import ./sketch
import ./wind { Hemisphere }

pub fn low(x: Int, y: Int, strength: Int = 24) -> Center {
  Center { kind: :low, at: Point { x, y }, strength, radius: 150 }
}

pub fn high(x: Int, y: Int, strength: Int = 24) -> Center {
  Center { ..low(x, y, strength: strength), kind: :high }
}

pub fn sent(center: Center, x: Int, y: Int) -> Center { Center { ..center, end: Point { x, y } } }

pub fn front(kind: fronts.Kind, points: [(Int, Int)]) -> Front {
  Front { kind, points: points.map(((x, y)) => Point { x, y }) }
}

// The pressure at Now, which is the same in either hemisphere.
pub fn field_of(centers: [Center], fronts: [Front]) -> Field {
  Field(centers, fronts.map(it => it.boundary(:north)))
}

pub data Weather { centers: List<Center>, fronts: List<Front> }

// Crowded, awkward weather: the extremes of every size, and fronts that run through the centers.
pub fn random_weather(seed: Int) -> Weather {
  var rng = random.new(seed), centers = Centers(), drawn = List<Front>()
  spread = rng.between(100, 380)
  for _ in 0..rng.between(1, 16) {
    centers.add(Center {
      kind: if rng.chance(0.5) { :low } else { :high },
      at: Point { x: 600 + rng.between(-spread, spread), y: 390 + rng.between(-spread, spread) },
      strength: rng.between(-10, 66).clamp(6, 50),
      radius: rng.between(0, 440).clamp(50, 360),
      stretch: rng.between(70, 230).clamp(100, 200),
      degrees: rng.between(-90, 90),
    })
  }

  for _ in 0..rng.below(4) {
    var at = centers.all[rng.below(centers.all.size)].at.vector(), points = List<Point>()
    var degrees = rng.float() * 360.0
    for _ in 0..rng.between(2, 14) {
      points.push(Point.near(at))
      degrees += rng.normal() * 25.0
      at += Vector.toward(degrees) * 40.0
    }

    drawn.push(Front { kind: fronts.Kind.all[rng.below(4)], points, is_swapped: rng.chance(0.3) })
  }

  Weather { centers: centers.all, fronts: drawn }
}

// The same, with tracks for as many centers as have room for them.
pub fn moving_weather(seed: Int) -> Weather {
  weather = random_weather(seed)
  var rng = random.new(seed + 1), centers = Centers()
  for center in weather.centers { centers.add(center) }
  for i, center in weather.centers {
    way = Vector.toward(rng.float() * 360.0) * (rng.float() * 400.0)
    end = Point.near((center.at.vector() + way).kept_on_sheet())
    centers.replace(i, Center { ..center, end, end_strength: rng.between(6, 50) })
  }

  Weather { ..weather, centers: centers.all }
}

pub fn whole_day(centers: [Center], fronts: [Front], hemisphere: Hemisphere = :north) -> Day {
  var day = Day(Snapshot(centers, fronts, hemisphere))
  day.work_out(24)
  day
}

// This is at 977 hPa.
pub fn deep_low() -> Center { Center { ..low(600, 300, strength: 36), radius: 200 } }

// This goes from 989 to 977 hPa, on its way to the northeast.
pub fn deepening_low() -> Center { Center { ..sent(low(300, 400), 540, 280), end_strength: 36 } }

// These are at 972 and 1004 hPa, and ask to be 1,840 and 400 km across.
pub fn storm(x: Int, y: Int) -> Center { Center { ..low(x, y, strength: 41), radius: 230 } }
pub fn small_low(x: Int, y: Int) -> Center { Center { ..low(x, y, strength: 9), radius: 50 } }

// A front that's scribbled to and fro across the map, from top to bottom.
pub fn scribble(crossings: Int) -> Front {
  stroke = List.filled_by(crossings + 1, i => {
    Vector { x: if i % 2 == 0 { 30.0 } else { 1170.0 }, y: F64(40 + 700 * i / crossings) }
  })

  sketch.front(stroke, :natural, []) else panic("it's long enough")
}
