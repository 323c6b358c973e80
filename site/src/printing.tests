// Page tests for paper and for small screens.
import test_tabs { BrowserTab, css, open_tab, role, wait }
import ./driving { draw, open_chart, show_hour, surface }
import ./rules/country { Town }
import ./rules/plane { Point }
import ./rules/samples { front }
import ./rules/scenes
import ./rules/units { Unit }

with test_tabs

// The window is the printable part of a sheet of paper: Letter's width, and A4's height.
test "a printout is the chart alone, and fits on one page with any number of towns" {
  set_time_limit(2m)
  tab = open_tab("/")
  tab.click("Gather balloons")
  tab.click("Town")
  for more_towns in [0, 6] {
    for i in 0..more_towns { draw(tab, [(100 + i * 150, 60)]) }
    expect tab.is_visible("Print") and tab.count(css(".forecasts li")) == 6 + more_towns
    tab.resize(979, 718)
    tab.set_printing(true)
    expect not tab.is_visible("Print") and not tab.is_visible("Southern")
    expect not tab.is_visible(css(".selected")) and not tab.is_visible(css(".readout"))
    sheet = tab.bounding_box(css(".sheet"))
    expect sheet.y + sheet.height <= 718.0 and sheet.width >= 700.0
    tab.set_printing(false)
    tab.resize(1280, 800)
  }
}

test "with the Keys dialog open, the chart is printed and the keys aren't" {
  tab = open_tab("/")
  tab.click("Keys")
  expect tab.is_visible(role(:dialog))
  tab.set_printing(true)
  expect tab.is_visible(css(".picture")) and not tab.is_visible(role(:dialog))
}

test "long names shrink the printed map, which keeps its shape and is clear of the forecasts" {
  set_time_limit(2m)
  (count, name) = each((7, "Wwwwwwwwwwww Mmmmmmmmmm0"), (12, "WWWWWWWWWWWWWWWWWWWWWWWW"))
  var chart = scenes.first_chart().with_unit(each(Unit.hectopascals, Unit.inches))
  chart.country.name = name
  chart.country.towns =
    List.filled_by(count, i => Town { name, at: Point { x: 200 + i * 70, y: 100 + i * 50 } })
  tab = open_chart(chart)
  tab.resize(979, 718)
  tab.set_printing(true)

  (map, forecasts) = (tab.bounding_box(css(".picture")), tab.bounding_boxes(css(".forecasts li")))
  expect map.width >= 600.0 and (map.width / map.height).is_near(1200.0 / 780.0, 0.005)
  expect tab.bounding_box(surface) == map
  expect forecasts.size == count
  for box in forecasts {
    expect box.y > map.y + map.height and box.y + box.height <= 718.0 and box.x + box.width <= 979.0
    expect forecasts.count(other => other.overlaps(box)) == 1
  }

  expect_whole_headings(tab)
}

// Nothing is cut off a name, so the pressure that follows it still shows.
fn expect_whole_headings(tab: BrowserTab) {
  headings = tab.bounding_boxes(css(".forecasts h3"))
  for i, reading in tab.bounding_boxes(css(".forecasts small")) {
    expect reading.y + reading.height <= headings[i].y + headings[i].height + 0.5
  }
}

test "a later hour prints with its title, its arrows and twelve whole forecasts" {
  set_time_limit(2m)
  name = "WWWWWWWWWWWWWWWWWWWWWWWW"
  var chart = scenes.first_chart().with_unit(each(Unit.hectopascals, Unit.inches))
  chart.country.name = name
  chart.fronts = [front(:occluded, [(470, 300), (470, 480)])]
  chart.country.towns =
    List.filled_by(12, i => Town { name, at: Point { x: 545 + i % 4 * 4, y: 330 + i / 4 * 10 } })
  tab = open_chart(chart)
  show_hour(tab, 6)
  wait(1s)
  tab.resize(979, 718)
  tab.set_printing(true)

  (sheet, hour) = (tab.bounding_box(css(".sheet")), tab.bounding_box(css("h2 .hour")))
  expect tab.texts(css(".sheet h2"))[0].ends_with("W at +6 h") and not tab.is_visible("Play")
  expect hour.width > 50.0 and hour.x + hour.width <= sheet.x + sheet.width + 0.5
  expect tab.bounding_boxes(css(".map .track")).count(box => box.width > 20.0) == 4
  expect tab.bounding_box(css(".picture")).width >= 550.0

  (cells, coming) =
    (tab.bounding_boxes(css(".forecasts li")), tab.bounding_boxes(css(".forecasts b")))
  expect coming.size == 12
  for i, box in coming {
    expect box.x + box.width <= cells[i].x + cells[i].width + 0.5 and box.y + box.height <= 718.0
    expect cells.count(other => other.overlaps(box)) == 1
  }

  expect_whole_headings(tab)
}

test "the key follows the chart's settings" {
  tab = open_tab("/")
  expect tab.texts(css(".legend li")) == [
    "cold",
    "warm",
    "occluded",
    "stationary",
    "track to +24 h",
    "5 knots",
    "10 knots",
    "50 knots",
    "Lines every 4 hPa · Northern hemisphere",
  ]
  tab.click("Southern")
  tab.click("5 hPa")
  tab.click("None")
  expect tab.texts(css(".legend li"))[5..] == ["Lines every 5 hPa · Southern hemisphere"]
}

test "the page fits a phone" {
  tab = open_tab("/")
  tab.resize(360, 740)
  expect not tab.overflows_horizontally(css("html"))
}
