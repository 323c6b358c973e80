// Page tests for making a country of one's own.
import test_tabs { css, open_tab }
import ./driving { circle, draw, numbers, open_with, readings, surface }
import ./rules/samples { low }

with test_tabs

test "a loop with the Land tool becomes a coast in the same place" {
  tab = open_with([])
  tab.click("Land")
  circle(tab, 400, 300, 150.0)
  expect tab.attribute(css(".land"), "transform") == "translate(-6 -6) scale(0.01)"
  coast = numbers(tab, ".tier-coast", "d")
  expect coast.size > 200
  for dot in coast.chunks(2) {
    expect (dot[0] - 40_600.0).hypot(dot[1] - 30_600.0).is_near(15_000.0, 4500.0)
  }

  tab.click("Clear the land")
  expect numbers(tab, ".tier-coast", "d").is_empty() and tab.is_disabled("Clear the land")
}

test "a small loop makes an island, even where the coast's roughness would drown it" {
  tab = open_with([])
  tab.click("Land")
  circle(tab, 350, 300, 14.0)
  coast = numbers(tab, ".tier-coast", "d")
  expect not coast.is_empty()
  expect coast.chunks(2).all(dot => (dot[0] - 35_600.0).hypot(dot[1] - 30_600.0) < 6000.0)
}

test "a town is placed, named and dragged, and a name is kept without leaving its field" {
  tab = open_with([])
  tab.click("Town")
  draw(tab, [(400, 300)])
  tab.type("Town's name", "Löwen <b>")
  draw(tab, [(800, 300)])
  tab.type("Town's name", "Port Ada")
  draw(tab, [(400, 300), (500, 350)])
  expect tab.value("Town's name") == "Löwen <b>"

  tab.reload()
  expect tab.texts(css(".town text")) == ["Löwen <b>", "Port Ada"]
  expect tab.count(css(".town circle[cx='500'][cy='350']")) == 1
}

test "inventing another country keeps the weather, and can be undone" {
  tab = open_tab("/")
  (towns, weather) = (tab.texts(css(".town text")), readings(tab))
  tab.click("Invent another")
  expect tab.texts(css(".town text")) != towns and readings(tab) == weather
  tab.click("Undo")
  expect tab.texts(css(".town text")) == towns
}

test "a town's forecast and the readout give the pressure and the wind at their own places" {
  tab = open_with([low(600, 400)])
  expect tab.count(css(".forecasts")) == 0
  tab.click("Town")
  draw(tab, [(750, 400)])
  tab.type("Town's name", "Ayr")
  expect tab.texts(css(".forecasts li"))
    == ["Ayr 1001 hPa Showers. Strong breeze from the south, 26 knots."]

  tab.click("Southern")
  tab.type("Town's name", " ")
  expect tab.texts(css(".forecasts li"))
    == ["Unnamed town 1001 hPa Showers. Strong breeze from the north, 26 knots."]

  // 24 / (1 + 0.6 × 4)^1.5 is 3.8, and the slope is 24 × 1.8 × 2 / 150 / 3.4^2.5, or 8.1 knots.
  tab.point_at(surface, 600.0, 100.0)
  expect tab.texts(css(".readout")) == ["1009 hPa · Gentle breeze from the west, 8 knots"]
}
