// Page tests for what the towns say.
import test_tabs { BrowserTab, css, wait }
import ./driving { draw, forecasts, hold, open_with, show_hour }
import ./rules/centers { Center }
import ./rules/samples { deep_low, front, high, low }

with test_tabs

test "a clear sky isn't called settled in a storm" {
  weather = [high(500, 390, strength: 30), low(800, 390, strength: 40)]
  tab = open_with(weather.map(it => Center { ..it, radius: 120 }), towns: [(570, 390), (510, 390)])
  expect forecasts(tab) == [
    "Clear and windy. Storm from the north, 55 knots.",
    "Clear and settled. Moderate breeze from the north, 11 knots.",
  ]
}

// What each forecast adds after its wind.
fn coming(tab: BrowserTab) -> List<Text> {
  wait(1s)
  forecasts(tab).map(text => (text.cut_text("knots.").1 else "").trim())
}

fn open_cold_front() -> BrowserTab {
  fronts = [front(:cold, [(600, 450), (600, 700)])]
  open_with([deep_low()], fronts: fronts, towns: [(520, 560), (660, 560), (1000, 560)])
}

test "a town names the next front after the hour shown" {
  set_time_limit(2m)
  tab = open_cold_front()
  expect coming(tab) == ["", "Cold front by +8 h.", ""]
  show_hour(tab, 3)
  expect coming(tab) == ["", "Cold front by +8 h.", ""]
  show_hour(tab, 12)
  expect coming(tab) == ["", "", ""] and forecasts(tab)[1].starts_with("Squalls")

  show_hour(tab, 0)
  tab.click("Southern")
  expect tab.count(css(".forecasts b")) == 0
  expect coming(tab) == ["Cold front by +11 h.", "", ""]
}

test "the coming fronts catch up when a drag ends, and follow Undo" {
  set_time_limit(2m)
  tab = open_cold_front()
  tab.click("Move")
  draw(tab, [(520, 560), (660, 560)])
  expect coming(tab) == ["Cold front by +8 h.", "Cold front by +8 h.", ""]
  hold(tab, [(600, 650), (750, 650)])
  expect coming(tab) == ["Cold front by +8 h.", "Cold front by +8 h.", ""]
  tab.pointer_up()
  expect coming(tab) == ["", "", ""]
  for _ in 0..2 { tab.click("Undo") }
  expect coming(tab) == ["", "Cold front by +8 h.", ""]
}

test "a town in the way of a front that's drawn as stationary is told so" {
  set_time_limit(2m)
  weather = [low(200, 390, strength: 30), high(1000, 390, strength: 30)]
  tab = open_with(
    weather.map(it => Center { ..it, radius: 300 }),
    fronts: [front(:cold, [(560, 390), (583, 490)])],
    towns: [(546, 340)],
  )

  for (hour, passing) in [(0, 8), (7, 8), (8, 11)] {
    show_hour(tab, hour)
    expect coming(tab) == ["Stationary front by +{passing} h."]
    expect tab.count(css(".map .stationary")) == tab.count(css(".map .symbol"))
  }
}
