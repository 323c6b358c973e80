// Steps and questions that the page tests share.
import json
import test_tabs { BoundingBox, BrowserTab, css, open_blank_tab }
import ./rules/centers { Center, Centers }
import ./rules/fronts { Front }
import ./rules/chart { Chart }
import ./rules/plane { Point, Vector }
import ./rules/country { Country, Town }
import ./rules/land { Land }

pub const surface = "Drawing surface"

fn open_sea() -> Country {
  Country { name: "Nowhere", land: Land { seed: 1 }, towns: [] }
}

// Opens the page on a saved chart that has just this weather.
pub fn open_with(weather: [Center], fronts: [Front] = [], towns: [(Int, Int)] = []) -> BrowserTab {
  open_chart(chart_with(weather, fronts: fronts, towns: towns))
}

pub fn chart_with(weather: [Center], fronts: [Front] = [], towns: [(Int, Int)] = []) -> Chart {
  var centers = Centers(), country = open_sea()
  for center in weather { centers.add(center) }
  country.towns = towns.map(((x, y)) => Town { name: "Port {x}", at: Point { x, y } })
  Chart { country, centers, fronts }
}

// `phone` is the width and height of a touch screen to open it on.
pub fn open_chart(chart: Chart, browser: Str = "tab", phone: (Int, Int)? = none) -> BrowserTab {
  tab = open_blank_tab(browser: browser)
  if phone is some((width, height)) {
    tab.add_touch_screen()
    tab.resize(width, height)
  }

  // A test can't write to `:unsent` before the page opens, so this uses the chart's earlier place.
  tab.store(:local, "chart", json.encode(chart))
  tab.visit("/")
  tab
}

pub fn open_file(tab: BrowserTab, name: Str, contents: [u8]) {
  tab.add_file(name, "application/json", contents)
  tab.type("Open file", name)
}

// Presses at the first point and moves through the rest, without letting go.
pub fn hold(tab: BrowserTab, points: [(Int, Int)]) {
  for i, (x, y) in points {
    tab.point_at(surface, F64(x), F64(y))
    if i == 0 { tab.pointer_down() }
  }
}

pub fn draw(tab: BrowserTab, points: [(Int, Int)]) {
  hold(tab, points)
  tab.pointer_up()
}

pub fn circle(tab: BrowserTab, x: Int, y: Int, radius: F64) {
  draw(tab, List.filled_by(13, i => {
    offset = Vector.toward(F64(i * 30)) * radius
    (x + offset.x.round().to_int_clamped(), y + offset.y.round().to_int_clamped())
  }))
}

// Each center's letter and pressure, as in "L 989".
pub fn readings(tab: BrowserTab) -> List<Text> {
  letters = tab.texts(css(".center .letter"))
  pressures = tab.texts(css(".center .reading"))
  List.filled_by(letters.size, i => "{letters[i]} {pressures[i]}")
}

// The numbers in an attribute of the one element that matches, such as a path or a transform.
pub fn numbers(tab: BrowserTab, selector: Str, attribute: Str) -> List<F64> {
  text = tab.attribute(css(selector), attribute) else panic("{selector} has no {attribute}")
  var spaced = ""
  for c in text.bytes {
    spaced.push(if c is '0'..='9' | '.' | '-' { c } else { ' ' })
  }

  spaced.words().list().filter_map(word => word.to_float())
}

// Where each match is laid out, in the map's own units.
pub fn boxes(tab: BrowserTab, selector: Str) -> List<BoundingBox> {
  map = tab.bounding_box(css(".picture"))
  scale = 1200.0 / map.width
  tab.bounding_boxes(css(selector)).map(box => BoundingBox {
    x: (box.x - map.x) * scale,
    y: (box.y - map.y) * scale,
    width: box.width * scale,
    height: box.height * scale,
  })
}

// A selector for each child of `parent` that matches `child`, in order.
pub fn children(tab: BrowserTab, parent: Str, child: Str = "*") -> List<Text> {
  count = tab.count(css("{parent} > {child}"))
  List.filled_by(count, i => "{parent} > :nth-child({i + 1} of {child})")
}

// One attribute of each of these elements, with its selector.
pub fn attributes(tab: BrowserTab, selectors: [Text], name: Str) -> List<Text> {
  selectors.map(it => "{it} {tab.attribute(css(it), name) else panic("{it} has no {name}")}")
}

// Where each center and front's symbol is drawn, and what the towns are told. None of it depends
// on the unit.
pub fn weather_shown(tab: BrowserTab) -> List<Text> {
  shares = children(tab, ".picture", ".front").flat_map(front => children(tab, front))
  placed = children(tab, ".picture", ".center") + shares.map(share => "{share} > .symbol")
  expect placed.size == tab.count(css(".center, .map .symbol"))
  attributes(tab, placed, "transform") + forecasts(tab)
}

pub fn title(tab: BrowserTab) -> Text { tab.texts(css(".sheet h2"))[0] }
pub fn forecasts(tab: BrowserTab) -> List<Text> { tab.texts(css(".forecasts p")) }
pub fn is_working(tab: BrowserTab) -> Bool { tab.has_text(css(".sheet"), "Working out") }

pub fn show_hour(tab: BrowserTab, hour: Int) { tab.type("Hour", "{hour}") }

pub fn notices(tab: BrowserTab) -> List<Text> {
  tab.texts(css(".toast")).map(it => it.replace(" ×", ""))
}
