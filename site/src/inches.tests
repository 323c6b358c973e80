// Page tests for pressures in inches of mercury.
import test_tabs { BrowserTab, css, open_tab, wait }
import ./driving { circle, notices, open_with, readings, show_hour, surface }
import ./rules/centers { Center }
import ./rules/samples { high, low }

with test_tabs

fn town_pressures(tab: BrowserTab) -> List<Text> { tab.texts(css(".forecasts small")) }
fn forecasts(tab: BrowserTab) -> List<Text> { tab.texts(css(".forecasts p")) }

test "the first chart opens in hPa, and can be read in inches at any hour" {
  set_time_limit(2m)
  tab = open_tab("/")
  tab.click("Gather balloons")
  expect tab.attribute("hPa", "aria-pressed") == "true"
  tab.click("Inches")
  wait(1s)
  expect tab.attribute("Inches", "aria-pressed") == "true"
  expect readings(tab) == ["L 28.85", "H 30.45", "H 30.21", "L 29.50"]
  expect tab.texts(css(".forecasts h3"))[3].starts_with("Rookstow")
  expect forecasts(tab)[3]
    == "Mild, with showers coming. Fresh breeze from the southwest, 19 knots. Cold front by +22 h."

  show_hour(tab, 24)
  expect readings(tab)[0] == "L 28.67"
  tab.click("hPa")
  expect readings(tab)[0] == "L 971"
}

test "a town's pressure and the pointer's are converted from the exact pressure there" {
  tab = open_with([low(300, 400)], towns: [(300, 400), (420, 400)])
  forecast = "Showers. Near gale from the south, 30 knots."
  expect town_pressures(tab) == ["989 hPa", "998 hPa"] and forecasts(tab)[1] == forecast
  tab.click("Inches")
  expect readings(tab) == ["L 29.21"]
  expect town_pressures(tab) == ["29.21 inHg", "29.48 inHg"] and forecasts(tab)[1] == forecast
  tab.point_at(surface, 420.0, 400.0)
  expect tab.texts(css(".readout")) == ["29.48 inHg · Near gale from the south, 30 knots"]

  tab.click("Clear the weather")
  tab.point_at(surface, 420.0, 400.0)
  expect town_pressures(tab) == ["29.91 inHg", "29.91 inHg"]
  expect tab.texts(css(".readout")) == ["29.91 inHg · Calm"]
}

test "the strength sliders keep their steps and limits, and are read out in inches" {
  (center, weakest, strongest) =
    each((low(300, 400), "29.74 inHg", "28.44 inHg"), (high(300, 400), "30.09 inHg", "31.39 inHg"))
  tab = open_with([center])
  tab.click("Inches")
  tab.press("n")
  for slider in ["Strength", "Strength at +24 h"] {
    expect tab.attribute(slider, "min") == "6" and tab.attribute(slider, "max") == "50"
    for (strength, reading) in [("6", weakest), ("50", strongest)] {
      tab.type(slider, strength)
      expect tab.attribute(slider, "aria-valuetext") == reading and tab.is_visible(reading)
    }
  }
}

test "a deepening low reads its whole hPa at each hour, in inches" {
  tab = open_with([Center { ..low(300, 400), end_strength: 36 }])
  tab.click("Inches")
  tab.press("n")
  show_hour(tab, 6)
  expect readings(tab) == ["L 29.12"]
  expect tab.texts(css(".caption .number")) == ["29.21 inHg at Now", "1,200 km", "28.85 inHg"]
}

fn storm() -> Center { Center { ..low(300, 390, strength: 41), radius: 230 } }

test "the panel names a center's neighbors in inches" {
  tab = open_with([storm(), Center { ..low(500, 390, strength: 9), radius: 50 }])
  tab.click("Inches")
  tab.press("n")
  expect tab.texts(css(".caption .number"))[..2] == ["28.70 inHg", "960 km"]
  expect tab.is_visible("The 29.65 inHg low holds it below the 1,840 km that you asked for.")
  tab.press("n")
  tab.type("Size", "120")
  expect tab.has_text(css(".current .wind"), "the 28.70 inHg low may take over further out.")
}

test "a notice names a center in inches" {
  tab = open_with([storm()])
  tab.click("Inches")
  circle(tab, 500, 390, 50.0)
  expect notices(tab) == [
    "The 28.70 inHg low has shrunk to make room for the new one. Moving them apart will undo that.",
  ]
}

test "the intervals, the key and the labels are in inches, and a label is a multiple of the key's" {
  tab = open_with([low(600, 390, strength: 22)])
  tab.click("Inches")
  expect tab.texts(css("[aria-label='Pressure lines, inHg apart'] button"))
    == ["0.06", "0.12", "0.15", "0.24", "0.30"]
  for (button, expected) in [
    ("0.15 inHg", ["29.40", "29.55", "29.70", "29.85"]),
    ("0.24 inHg", ["29.52", "29.76"]),
    ("0.30 inHg", ["29.40", "29.70"]),
  ] {
    tab.click(button)
    expect tab.is_visible("Lines every {button} · Northern hemisphere")
    expect Set.of(tab.texts(css(".isobar-label"))) == Set.of(expected.map(label => "{label}"))
  }

  // Only the button that goes back to it says so, to the eye or to a screen reader.
  expect tab.screen().split_text("hPa").size == 2
  tab.click("hPa")
  expect tab.is_visible("Lines every 10 hPa · Northern hemisphere")
}
