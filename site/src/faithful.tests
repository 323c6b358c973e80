// No claim says what a view draws. So these page tests read the whole map back, on awkward charts,
// and compare it with what the proved functions give.
import random
import test_tabs { BrowserTab, css, wait }
import ./driving { hold, is_working, numbers, open_with, show_hour }
import ./rules/coming
import ./rules/day { Day, Snapshot }
import ./rules/forecast
import ./rules/isobars { Isobar }
import ./rules/lines
import ./rules/plane { Vector }
import ./rules/samples {
  Weather, deep_low, front, high, low, moving_weather, random_weather, scribble, sent, whole_day,
}
import ./rules/symbols
import ./rules/units { Unit }
import ./rules/wind { Air, Hemisphere }

with test_tabs

// Where something is drawn, and the way that it points.
fn placing(tab: BrowserTab, selector: Str) -> (Vector, Vector) {
  [x, y, degrees] = numbers(tab, selector, "transform") else panic("{selector} isn't placed")
  (Vector { x, y }, Vector.toward(degrees))
}

fn expect_lines(tab: BrowserTab, all: [Isobar]) {
  expect tab.count(css(".isobars path")) == all.size
  for i, isobar in all {
    drawn = numbers(tab, ".isobars path:nth-child({i + 1})", "d")
    expect drawn == isobar.contour.dots.flat_map(dot => [F64(dot.x), F64(dot.y)])
  }
}

fn expect_labels(tab: BrowserTab, all: [Isobar], interval: Int, unit: Unit) {
  texts = tab.texts(css(".isobar-label"))
  expect not texts.is_empty()
  for i, text in texts {
    (digits, step) = if unit == :inches {
      (text.replace(".", ""), 3 * interval)
    } else {
      (text, interval)
    }

    count = digits.to_int() else panic("{text} isn't a reading")
    (at, _) = placing(tab, ".isobar-label:nth-of-type({i + 1})")
    expect count % step == 0
    expect all.any(isobar => {
      isobar.reading.count == count and isobar.line().any(it => it.distance_to(at) < 0.1)
    })
  }
}

fn expect_symbols(tab: BrowserTab, weather: Snapshot, air: Air) {
  for f, drawn in weather.fronts {
    group = ".map .front:nth-child({f + 1} of .front)"
    all = symbols.symbols(drawn, air)
    expect tab.count(css("{group} .symbol")) == all.size
    for i, it in all {
      (at, way) =
        placing(tab, "{group} > .{it.look.name}.{it.shape.name}:nth-child({i + 1}) .symbol")
      expect at.distance_to(it.at) < 0.1
      expect way.distance_to(it.facing.vector().with_length(1.0)) < 0.002
    }
  }
}

fn expect_wind_marks(tab: BrowserTab, air: Air) {
  count = tab.count(css(".wind-marks path"))
  expect count > 20
  for nth in 1..=count {
    (at, way) = placing(tab, ".wind-marks path:nth-child({nth})")
    expect air.wind(at) == Vector {} or way.distance_to(air.wind(at).with_length(1.0)) < 0.002
  }
}

fn expect_map(tab: BrowserTab, weather: Weather, hemisphere: Hemisphere, interval: Int) {
  expect_snapshot(tab, Snapshot(weather.centers, weather.fronts, hemisphere), interval)
}

fn expect_snapshot(tab: BrowserTab, weather: Snapshot, interval: Int, unit: Unit = :hectopascals) {
  air = weather.air()
  all = isobars.isobars(isobars.pressure_grid(air.field, unit), interval, unit)
  expect_lines(tab, all)
  expect_labels(tab, all, interval, unit)
  expect_symbols(tab, weather, air)
  expect_wind_marks(tab, air)
}

test "the page draws the lines, labels, symbols and winds that the rules give" {
  set_time_limit(2m)
  weather = random_weather(each(1106, 2930))
  expect weather.fronts.size >= 2
  tab = open_with(weather.centers, fronts: weather.fronts)
  expect_map(tab, weather, :north, 4)
  tab.click("Southern")
  tab.click("5 hPa")
  expect_map(tab, weather, :south, 5)
}

test "it draws a later hour just as faithfully, and follows a change that's made there" {
  set_time_limit(2m)
  weather = moving_weather(2930)
  tab = open_with(weather.centers, fronts: weather.fronts)
  show_hour(tab, 13)
  expect_snapshot(tab, whole_day(weather.centers, weather.fronts).hours[13], 4)
  tab.click("Southern")
  expect_snapshot(tab, whole_day(weather.centers, weather.fronts, :south).hours[13], 4)
}

test "it draws the lines for inches just as faithfully, with the same symbols and winds" {
  set_time_limit(2m)
  weather = moving_weather(2930)
  day = whole_day(weather.centers, weather.fronts)
  tab = open_with(weather.centers, fronts: weather.fronts)
  tab.click("Inches")
  expect_snapshot(tab, day.hours[0], 4, :inches)
  show_hour(tab, 13)
  tab.click("0.15 inHg")
  expect_snapshot(tab, day.hours[13], 5, :inches)
}

test "no label or wind mark is under a letter or a front" {
  weather = random_weather(2930)
  tab = open_with(weather.centers, fronts: weather.fronts)
  labels =
    List.filled_by(tab.count(css(".isobar-label")), i => ".isobar-label:nth-of-type({i + 1})")
  marks = List.filled_by(tab.count(css(".wind-marks path")), i => ".wind-marks :nth-child({i + 1})")
  for selector in labels + marks {
    (at, _) = placing(tab, selector)
    expect weather.centers.all(center => center.at.vector().distance_to(at) > 50.0)
    expect weather.fronts.all(drawn => lines.distance(drawn.line(), at) > 30.0)
  }
}

test "the whole map keeps up in the middle of a drag, and goes back if that's canceled" {
  set_time_limit(2m)
  before = Weather {
    centers: [low(300, 400), high(900, 300)],
    fronts: [front(:natural, [(400, 150), (560, 380), (500, 650)])],
  }

  tab = open_with(before.centers, fronts: before.fronts)
  hold(tab, [(300, 400), (700, 500)])
  expect_map(tab, Weather { ..before, centers: [low(700, 500), high(900, 300)] }, :north, 4)
  tab.press("escape")
  expect_map(tab, before, :north, 4)

  tab.pointer_up()
  tab.click("Move")
  hold(tab, [(400, 150), (150, 150)])
  moved = front(:natural, [(150, 150), (310, 380), (250, 650)])
  expect_map(tab, Weather { ..before, fronts: [moved] }, :north, 4)
}

// The hour that the title gives.
fn titled_hour(tab: BrowserTab) -> Int {
  label = tab.texts(css("h2 .hour")).first() else return 0
  label.replace("at +", "").replace(" h", "").to_int() else panic("{label} isn't an hour")
}

// The lines and the one town's forecast are those of this day, at the hour in the title.
fn expect_titled_hour(tab: BrowserTab, day: Day, town: Vector) {
  hour = titled_hour(tab)
  (weather, air) = (day.hours[hour], day.hours[hour].air())
  grid = isobars.pressure_grid(air.field, :hectopascals)
  expect_lines(tab, isobars.isobars(grid, 4, :hectopascals))

  here = forecast.at(town, air, symbols.symbols(weather.fronts[0], air))
  words = "{here.sky.words}. {here.wind}."
  next = coming.next_front(day, town, hour).map(it => " {it.words()}.") else ""
  expect [words, words + next].has(tab.texts(css(".forecasts p"))[0])
}

test "whatever is asked for during a wait, the sheet has one chart at one hour, and ends on the last" {
  set_time_limit(4m)
  (centers, fronts) = ([sent(deep_low(), 800, 300)], [scribble(12)])
  (north, south) = (whole_day(centers, fronts), whole_day(centers, fronts, :south))
  tab = open_with(centers, fronts: fronts, towns: [(660, 560)])
  var rng = random.new(each(1, 2)), waits = 0
  show_hour(tab, 24)
  for step in 0..=10 {
    match rng.below(4) {
      0 => show_hour(tab, rng.between(12, 24))
      1 if tab.is_enabled("Undo") => tab.click("Undo")
      else => tab.click(if tab.has_text(css(".legend"), "South") { "Northern" } else { "Southern" })
    }

    wait(if step == 10 { 2s } else { 40ms * rng.below(5) })
    day = if tab.has_text(css(".legend"), "South") { south } else { north }
    expect_titled_hour(tab, day, Vector { x: 660.0, y: 560.0 })
    expect is_working(tab) == (tab.value("Hour") != "{titled_hour(tab)}")
    if is_working(tab) { waits += 1 }
    expect step < 10 or not is_working(tab)
  }

  expect waits > 0
}
