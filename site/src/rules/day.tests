import ./lines
import ./plane { Point, Vector }
import ./samples { deep_low, front, high, low, moving_weather, scribble, sent, whole_day }
import ./scenes
import ./symbols { Look, Symbol }

fn ends(weather: Snapshot, index: Int = 0) -> List<Vector> {
  line = weather.fronts[index].line
  [line[0], line[line.size - 1]]
}

// Each end of the first front is within 2 units of where it's expected.
fn expect_ends(weather: Snapshot, expected: [(Int, Int)]) {
  for i, (x, y) in expected {
    expect ends(weather)[i].distance_to(Vector { x: F64(x), y: F64(y) }) < 2.0
  }
}

fn looks(weather: Snapshot) -> Set<Look> {
  Set.of(symbols.symbols(weather.fronts[0], weather.air()).map(it => it.look))
}

test "a cold front swings round its low, and the other way in the south" {
  drawn = front(:cold, [(600, 450), (600, 700)])
  north = whole_day([deep_low()], [drawn])
  expect_ends(north.hours[12], [(688, 387), (649, 684)])
  expect_ends(north.hours[24], [(695, 280), (699, 661)])
  expect_ends(whole_day([deep_low()], [drawn], :south).hours[12], [(512, 387), (551, 684)])
}

test "an Auto front keeps its cold side when it comes to lean the other way" {
  drawn = Front { ..front(:natural, [(600, 450), (620, 700)]), is_swapped: true }
  day = whole_day([deep_low()], [drawn])
  expect_ends(day.hours[12], [(688, 387), (668, 682)])
  for weather in day.hours { expect looks(weather) == Set.of([Look.cold]) }
}

test "a front in still air stays just where it is, however it bends" {
  day = whole_day([], [front(:cold, [(300, 400), (400, 300), (330, 420), (600, 380)])])
  (first, last) = (day.hours[0].fronts[0].line, day.hours[24].fronts[0].line)
  expect first.all(point => last.has(point))
  expect last.all(point => lines.distance(first, point) < 1e-9)
}

test "in a hurricane a front goes at 20 knots, and it can blow off the map" {
  day = whole_day(
    [Center { ..high(1100, 60, strength: 50), radius: 100 }],
    [front(:warm, [(1000, 60), (1040, 60)])],
  )

  expect ends(day.hours[0])[0].distance_to(ends(day.hours[1])[0]).is_near(9.26, 0.01)
  expect day.hours[16].fronts[0].line.all(point => not point.is_on_sheet())
}

// A slow model of one point of a lone front, in steps of three minutes. The front is taken to be
// right under the point, as its trough is.
fn carried(centers: [Center], hemisphere: Hemisphere, start: Vector) -> Vector {
  var at = start
  for step in 0..480 {
    then = centers.map(center => center.after(3 * step + 1))
    speck = Boundary { kind: :cold, line: [at, at], cold_side: :left }
    knots = Air { field: Field(then, [speck]), hemisphere }.wind(at)
    at += knots.with_length(min(knots.length(), 20.0)) * (0.05 * 1.852 / 4.0)
  }

  at
}

test "every part of a front goes where the changing wind takes it" {
  hemisphere = each(Hemisphere.north, Hemisphere.south)
  centers = [Center { ..sent(low(300, 300), 700, 240), end_strength: 40 }, high(950, 600)]
  day = whole_day(centers, [front(:cold, [(400, 380), (300, 680)])], hemisphere)
  for station in lines.stations(day.hours[0].fronts[0].line, 12) {
    expect lines.distance(day.hours[24].fronts[0].line, carried(centers, hemisphere, station.at))
      < 3.0
  }

  for i, end in ends(day.hours[0]) {
    expect ends(day.hours[24])[i].distance_to(carried(centers, hemisphere, end)) < 3.0
  }
}

// How far a front has gone by the next hour, measured from a symbol and the way that it faces. It's
// none if the front has slid along, and its end has gone past the symbol.
fn advance(it: Symbol, later: [Vector]) -> F64? {
  way = it.facing.vector().with_length(1.0)
  var found = List<F64>()
  for i in 1..later.size {
    (from, to) = (later[i - 1] - it.at, later[i] - it.at)
    if (way.cross(from) < 0.0) == (way.cross(to) < 0.0) { continue }
    found.push(way.dot(from + (to - from) * (way.cross(from) / way.cross(from - to))))
  }

  found.filter(ahead => ahead.abs() < 20.0).min_by(ahead => (ahead.abs() * 1000.0).to_int_clamped())
}

// By the next hour, another part of the front has slid to a symbol's place. This allows it a
// kilometer.
const slack = 0.25

// A symbol is stationary for the wind at its own hour, and a passing low can raise one before the
// next.
fn expect_moves_with_symbols(day: Day) {
  var advanced = 0
  for hour, weather in day.hours[..24] {
    (air, later_air) = (weather.air(), day.hours[hour + 1].air())
    for i, moving in weather.fronts {
      for it in symbols.symbols(moving, air) {
        ahead = advance(it, day.hours[hour + 1].fronts[i].line) else continue
        way = it.facing.vector().with_length(1.0)
        change = (later_air.wind(it.at + way * ahead) - air.wind(it.at)).dot(way)
        most = (0.5 + change.abs() / 2.0) * 0.463
        expect if it.look == :stationary { ahead.abs() < most + slack } else { ahead > -slack }
        if ahead > 1.0 { advanced += 1 }
      }
    }
  }

  expect advanced >= 24 * day.hours[0].fronts.size
}

test "from each hour to the next, a front moves toward its symbols" {
  hemisphere = each(Hemisphere.north, Hemisphere.south)
  drawn = each(front(:natural, [(300, 320), (900, 320)]), front(:cold, [(600, 450), (600, 700)]))
  expect_moves_with_symbols(whole_day([deep_low()], [drawn], hemisphere))
  expect_moves_with_symbols(whole_day([sent(deep_low(), 800, 250)], [drawn], hemisphere))
}

test "a front that ends on the middle of another stays on it" {
  day = whole_day(
    [sent(deep_low(), 800, 250)],
    [front(:cold, [(600, 450), (600, 700)]), front(:warm, [(600, 553), (800, 600)])],
  )

  for weather in day.hours {
    expect lines.distance(weather.fronts[0].line, ends(weather, 1)[0]) < 1.5
  }
}

test "in any weather, fronts stay smooth, and those that join stay joined" {
  set_time_limit(2m)
  weather = moving_weather(each(0..40))
  first = weather.fronts.first() else return
  branch = Front { ..first, points: [first.points[0], Point { x: 100, y: 700 }] }
  for later in whole_day(weather.centers, [first, branch]).hours[1..] {
    expect ends(later, 0).any(end => ends(later, 1).has(end))
    for it in later.fronts {
      for i in 2..it.line.size {
        (before, after) = (it.line[i - 1] - it.line[i - 2], it.line[i] - it.line[i - 1])
        expect before.cross(after).atan2(before.dot(after)).to_degrees().abs() < 25.0
      }
    }
  }
}

test "at a later hour, every center still has its own pressure, and is a true peak or pit" {
  set_time_limit(2m)
  weather = moving_weather(each(0..12))
  for later in whole_day(weather.centers, weather.fronts).hours {
    field = later.air().field
    for center in later.centers {
      at = center.at.vector()
      expect field.at(at).is_near(F64(center.pressure()), 1e-6)
      for degrees in 0..360 by 45 {
        outward = Vector.toward(F64(degrees))
        expect field.slope(at + outward * 8.0).dot(outward) * F64(center.kind.sign) < 0.0
      }
    }
  }
}

test "a fast low that runs along a front leaves no teeth in it" {
  storm = Center { ..sent(low(100, 400, strength: 40), each(400, 700, 1100), 400), radius: 80 }
  for later in whole_day([storm], [front(:cold, [(150, 400), (900, 400)])]).hours {
    line = later.fronts[0].line
    turns = List.filled_by(line.size - 2, i => {
      (line[i + 1] - line[i]).with_length(1.0).cross((line[i + 2] - line[i + 1]).with_length(1.0))
    })

    bends = turns.filter(turn => turn.abs() > 0.1)
    expect List.filled_by(bends.size, i => i > 0 and bends[i - 1] * bends[i] < 0.0).count(it => it)
      <= 4
  }
}

test "the day is the same whether it's worked out at once or an hour at a time" {
  weather = moving_weather(1106)
  var day = Day(Snapshot(weather.centers, weather.fronts, :north))
  for hour in [0, 1, 2, 17, 3, 24] { day.work_out(hour) }
  expect day == whole_day(weather.centers, weather.fronts)
}

test "a day that's made of jobs is the same day, and takes no job twice, or of other weather" {
  weather = moving_weather(each(1106, 2930))
  var day = Day(Snapshot(weather.centers, weather.fronts, :north))
  var other = Day(Snapshot(weather.centers, weather.fronts, :south))
  for hour in 1..=24 {
    done = (day.next_job() else panic("it isn't whole yet")).run()
    for _ in 0..2 { day.add(done) }
    other.add(done)
    expect day.hours.size == hour + 1 and other.hours.size == hour
    other.work_out(hour)
  }

  expect day.next_job() is none and day.hours == whole_day(weather.centers, weather.fronts).hours
}

test "an example's whole day is quick, a scribble's stops short, and three's isn't even begun" {
  chart = scenes.stage(scenes.Scene.all[each(0..4)], scenes.first_chart())
  var day = Day(Snapshot(chart.centers.all, chart.fronts, each(Hemisphere.north, Hemisphere.south)))
  day.work_out_if_quick(24)
  expect day.is_whole()

  day = Day(Snapshot(chart.centers.all, chart.fronts + [scribble(20)], :north))
  day.work_out_if_quick(24)
  expect day.hours.size <= 2

  day = Day(Snapshot(chart.centers.all, chart.fronts + List.filled(3, scribble(20)), :north))
  day.work_out_if_quick(24)
  expect day.hours.size == 1
}
