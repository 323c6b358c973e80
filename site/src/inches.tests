// Page tests for pressures in inches of mercury.
import json
import test_tabs { BrowserTab, css, open_tab, wait }
import ./driving {
  attributes, children, circle, forecasts, notices, open_file, open_with, readings, show_hour,
  surface, weather_shown,
}
import ./rules/centers { Center }
import ./rules/samples { high, low, moving_weather, small_low, storm }
import ./rules/scenes

with test_tabs

fn town_pressures(tab: BrowserTab) -> List<Text> { tab.texts(css(".forecasts small")) }

test "the first chart opens in hPa, and can be read in inches at any hour" {
  set_time_limit(2m)
  tab = open_tab("/")
  tab.click("Gather balloons")
  expect tab.attribute("hPa", "aria-pressed") == "true"
  tab.click("Inches")
  wait(1s)
  expect tab.attribute("Inches", "aria-pressed") == "true"
  expect readings(tab) == ["L 28.85", "H 30.45", "H 30.21", "L 29.50"]
  expect tab.texts(css(".forecasts h3"))[3].starts_with("Rookstow")
  expect forecasts(tab)[3]
    == "Mild, with showers coming. Fresh breeze from the southwest, 19 knots. Cold front by +22 h."

  show_hour(tab, 24)
  expect readings(tab)[0] == "L 28.67"
  tab.click("hPa")
  expect readings(tab)[0] == "L 971"
}

test "a town's pressure and the pointer's are converted from the exact pressure there" {
  tab = open_with([low(300, 400)], towns: [(300, 400), (420, 400)])
  forecast = "Showers. Near gale from the south, 30 knots."
  expect town_pressures(tab) == ["989 hPa", "998 hPa"] and forecasts(tab)[1] == forecast
  tab.click("Inches")
  expect readings(tab) == ["L 29.21"]
  expect town_pressures(tab) == ["29.21 inHg", "29.48 inHg"] and forecasts(tab)[1] == forecast
  tab.point_at(surface, 420.0, 400.0)
  expect tab.texts(css(".readout")) == ["29.48 inHg · Near gale from the south, 30 knots"]

  tab.click("Clear the weather")
  tab.point_at(surface, 420.0, 400.0)
  expect town_pressures(tab) == ["29.91 inHg", "29.91 inHg"]
  expect tab.texts(css(".readout")) == ["29.91 inHg · Calm"]
}

test "the strength sliders keep their steps and limits, and are read out in inches" {
  (center, weakest, strongest) =
    each((low(300, 400), "29.74 inHg", "28.44 inHg"), (high(300, 400), "30.09 inHg", "31.39 inHg"))
  tab = open_with([center])
  tab.click("Inches")
  tab.press("n")
  for slider in ["Strength", "Strength at +24 h"] {
    expect tab.attribute(slider, "min") == "6" and tab.attribute(slider, "max") == "50"
    for (strength, reading) in [("6", weakest), ("50", strongest)] {
      tab.type(slider, strength)
      expect tab.attribute(slider, "aria-valuetext") == reading and tab.is_visible(reading)
    }
  }
}

test "a deepening low reads its whole hPa at each hour, in inches" {
  tab = open_with([Center { ..low(300, 400), end_strength: 36 }])
  tab.click("Inches")
  tab.press("n")
  show_hour(tab, 6)
  expect readings(tab) == ["L 29.12"]
  expect tab.texts(css(".caption .number")) == ["29.21 inHg at Now", "1,200 km", "28.85 inHg"]
}

test "the panel names a center's neighbors in inches" {
  tab = open_with([storm(300, 390), small_low(500, 390)])
  tab.click("Inches")
  tab.press("n")
  expect tab.texts(css(".caption .number"))[..2] == ["28.70 inHg", "960 km"]
  expect tab.is_visible("The 29.65 inHg low holds it below the 1,840 km that you asked for.")
  tab.press("n")
  tab.type("Size", "120")
  expect tab.has_text(css(".current .wind"), "the 28.70 inHg low may take over further out.")
}

test "a notice names a center in inches" {
  tab = open_with([storm(300, 390)])
  tab.click("Inches")
  circle(tab, 500, 390, 50.0)
  expect notices(tab) == [
    "The 28.70 inHg low has shrunk to make room for the new one. Moving them apart will undo that.",
  ]
}

test "the intervals, the key and the labels are in inches, and a label is a multiple of the key's" {
  tab = open_with([low(600, 390, strength: 22)])
  tab.click("Inches")
  expect tab.texts(css("[aria-label='Pressure lines, inHg apart'] button"))
    == ["0.06", "0.12", "0.15", "0.24", "0.30"]
  for (button, expected) in [
    ("0.15 inHg", ["29.40", "29.55", "29.70", "29.85"]),
    ("0.24 inHg", ["29.52", "29.76"]),
    ("0.30 inHg", ["29.40", "29.70"]),
  ] {
    tab.click(button)
    expect tab.is_visible("Lines every {button} · Northern hemisphere")
    expect Set.of(tab.texts(css(".isobar-label"))) == Set.of(expected.map(label => "{label}"))
  }

  // Only the button that goes back to it says so, to the eye or to a screen reader.
  expect tab.screen().split_text("hPa").size == 2
  tab.click("hPa")
  expect tab.is_visible("Lines every 10 hPa · Northern hemisphere")
}

test "inches outlast a reload, and one Undo takes them back and nothing else" {
  tab = open_with([low(300, 400)])
  tab.click("5 hPa")
  before = tab.stored(:unsent, "chart")
  for button in ["hPa", "Inches", "Inches"] { tab.click(button) }
  tab.reload()
  expect readings(tab) == ["L 29.21"]
  tab.click("Undo")
  expect readings(tab) == ["L 989"] and tab.stored(:unsent, "chart") == before
  tab.click("Undo")
  expect tab.is_visible("Lines every 4 hPa · Northern hemisphere") and tab.is_disabled("Undo")
}

test "a file opens in its own unit, and one from before there was a choice opens in hPa" {
  tab = open_with([low(300, 400)])
  for button in ["Inches", "Save file"] { tab.click(button) }
  other = open_tab("/", browser: "school")
  open_file(other, "inches.json", tab.downloads()[0].body)
  expect readings(other) == ["L 29.21"]

  earlier = json.encode(scenes.first_chart())
  expect not earlier.contains("unit")
  open_file(other, "earlier.json", earlier.bytes)
  expect readings(other) == ["L 977", "H 1031", "H 1023", "L 999"]
}

test "examples, a new country and clearing keep the unit" {
  tab = open_with([low(300, 400)])
  for button in ["Inches", "Examples", "Tropical cyclone"] { tab.click(button) }
  expect readings(tab)[0] == "L 28.44"
  for button in ["Invent another", "Clear the land", "Clear the weather"] {
    tab.click(button)
    expect tab.is_visible("Lines every 0.12 inHg · Northern hemisphere")
  }
}

fn weather_and_tracks(tab: BrowserTab) -> List<Text> {
  tips = children(tab, ".tracks").map(track => "{track} .head")
  weather_shown(tab) + attributes(tab, tips, "transform")
}

test "the weather is the same in either unit, and going back gives the very same chart" {
  set_time_limit(3m)
  weather = moving_weather(2930)
  towns = List.filled_by(12, i => (300 + i % 4 * 200, 200 + i / 4 * 190))
  tab = open_with(weather.centers, fronts: weather.fronts, towns: towns)
  show_hour(tab, each(0, 9))
  wait(1s)
  (shown, screen) = (weather_and_tracks(tab), tab.texts(css(".sheet")))
  expect tab.count(css(".forecasts b")) > 0

  tab.click("Inches")
  expect weather_and_tracks(tab) == shown and tab.texts(css(".sheet")) != screen
  tab.click("hPa")
  expect weather_and_tracks(tab) == shown and tab.texts(css(".sheet")) == screen
  expect tab.stored(:unsent, "chart") == tab.stored(:local, "chart")
}
