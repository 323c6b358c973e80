import random
import ./centers { Center }
import ./day { Snapshot }
import ./fronts { Front }
import ./plane { Point }
import ./samples { deep_low, front, high, low, moving_weather, whole_day }
import ./wind { Arrow, Hemisphere }

fn news(day: Day, x: Int, y: Int, after: Hour = 0) -> Text {
  next_front(day, Vector { x: F64(x), y: F64(y) }, after).map(it => it.words()) else ""
}

fn southward(kind: fronts.Kind, x: Int = 600) -> Front { front(kind, [(x, 450), (x, 700)]) }

test "a front is coming only to the towns in its way, and only until it has passed" {
  north = whole_day([deep_low()], [southward(:cold)])
  expect [0, 3, 7].all(hour => news(north, 660, 560, after: hour) == "Cold front by +8 h")
  expect [8, 12, 24].all(hour => news(north, 660, 560, after: hour) == "")
  expect news(north, 520, 560) == "" and news(north, 1000, 560) == ""

  south = whole_day([deep_low()], [southward(:cold)], :south)
  expect [520, 660, 1000].map(x => news(south, x, 560)) == ["Cold front by +11 h", "", ""]
}

test "an Auto front is named for what it is at the town" {
  day = whole_day([deep_low()], [front(:natural, [(200, 300), (1000, 300)])])
  expect news(day, 450, 320) == "Cold front by +3 h" and news(day, 750, 280) == "Warm front by +3 h"
}

test "the next front is the one after the hour shown, and on a tie it's the first drawn" {
  day = whole_day([deep_low()], [southward(:occluded, x: 560), southward(:warm), southward(:cold)])
  expect news(day, 660, 560) == "Warm front by +8 h"
  expect news(day, 660, 560, after: 8).starts_with("Occluded front by +1")
}

test "a front that's already over a town isn't coming to it, in any wind or none" {
  hemisphere = each(Hemisphere.north, Hemisphere.south)
  weather = each([deep_low()][..], [])
  for drawn in [southward(:cold), front(:cold, [(500, 460), (700, 660)])] {
    expect news(whole_day(weather, [drawn], hemisphere), 600, 560) == ""
  }
}

// The town is just ahead of a symbol, in a fresh wind that blows across the front. Right at a
// center that wind wouldn't last. Seeds 2 and 6 fold their fronts, and half a fold may get there
// first.
test "a town is told of the front whose symbol is about to cross it" {
  set_time_limit(2m)
  weather = moving_weather(each(0..12))
  day = whole_day(weather.centers, [weather.fronts.first() else return])
  for hour, shown in day.hours[..24] {
    air = shown.air()
    for it in symbols.symbols(shown.fronts[0], air) {
      way = it.facing.vector().with_length(1.0)
      (place, knots) = (it.at + way * 0.5, air.wind(it.at))
      if knots.dot(way) < max(10.0, knots.length() / 2.0) { continue }
      if shown.centers.any(center => center.at.vector().distance_to(place) < 10.0) { continue }

      found = next_front(day, place, hour) else panic("nothing is coming")
      is_nearest = lines.distance(shown.fronts[0].line, place) > 0.499
      expect found.hour == hour + 1 and (found.look == it.look or not is_nearest)
    }
  }
}

test "a front that creeps over a town at under half a knot is stationary" {
  far_off = Center { ..samples.low(600, 0, strength: 10), radius: 150 }
  day = whole_day([far_off], [front(:cold, [(600, 600), (600, 760)])])
  expect news(day, 601, 720).starts_with("Stationary front by")
}

// The wind blows hard along a front that lies between these.
fn low_and_high() -> List<Center> {
  [low(200, 390, strength: 30), high(1000, 390, strength: 30)].map(it => Center {
    ..it,
    radius: 300,
  })
}

test "a front that slides along itself as it creeps over a town is stationary, whatever its kind" {
  day = whole_day(low_and_high(), [front(fronts.Kind.all[each(0..4)], [(560, 390), (583, 490)])])
  expect [0, 7].all(hour => news(day, 546, 340, after: hour) == "Stationary front by +8 h")
  expect news(day, 546, 340, after: 8) == "Stationary front by +11 h"
}

// The look that the map gives a front all round a place, if it's of one look there. That goes by
// the symbols that the line would have all along it, since a few units of it may be stationary.
fn drawn_look(weather: Snapshot, place: Vector) -> Look? {
  (drawn, air) = (weather.fronts[0], weather.air())
  near = List
    .filled_by(drawn.line.size - 1, i => [drawn.line[i], drawn.line[i + 1]])
    .filter(segment => lines.distance(segment, place) < 12.0)
    .flat_map(segment => lines.stations(segment, 12))
  looks = near.map(it => {
    heading = Arrow.near(it.heading * 1000.0)
    symbols.symbol(it.at, heading, air.exact_wind(it.at), drawn.kind, drawn.cold_side, false).look
  })

  first = try looks.first()
  if looks.all(it => it == first) { first } else { none }
}

// The front follows the wind, or nearly, so that much of it is stationary or only just moving.
fn front_along_wind(weather: [Center], seed: Int) -> Front {
  var rng = random.new(seed)
  air = Snapshot(weather, [], :north).air()
  var at = Vector { x: F64(rng.between(400, 800)), y: F64(rng.between(250, 550)) }
  var points = List<Point>()
  lean = F64(rng.between(-3, 3))
  for _ in 0..rng.between(2, 6) {
    points.push(Point.near(at))
    at += Vector.toward(air.wind(at).degrees() + lean) * 50.0
  }

  Front { kind: fronts.Kind.all[rng.below(4)], points }
}

test "a front is announced as it's drawn at the town, if that's the same just before and after" {
  set_time_limit(3m)
  var checked = Map<Look, Int>()
  for seed in 0..40 {
    weather = if seed % 2 == 0 { low_and_high() } else { samples.random_weather(seed).centers }
    day = whole_day(weather, [front_along_wind(weather, seed)])
    for hour in 1..=24 {
      // A town is halfway along the way that each point went in this hour.
      for move in day.hours[hour].fronts[0].moves {
        place = (move.from + move.to) / 2.0
        found = next_front(day, place, hour - 1) else continue
        if found.hour != hour { continue }
        look = drawn_look(day.hours[hour - 1], place) else continue
        if drawn_look(day.hours[hour], place) != look { continue }
        expect found.look == look
        checked.get_or_insert(look, 0) += 1
      }
    }
  }

  expect Look.all.all(look => (checked.get(look) else 0) > 200)
}
