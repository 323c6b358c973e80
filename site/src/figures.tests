// Page tests that a high or a low keeps its whole figure, wherever it is.
import json
import random
import test_tabs { BoundingBox, BrowserTab, css }
import ./driving { boxes, chart_with, numbers, open_with, readings, show_hour }
import ./rules/centers { Center }
import ./rules/plane { Vector }
import ./rules/samples { high, low, sent }
import ./rules/units { Unit }

with test_tabs

fn is_inside(box: BoundingBox, map: BoundingBox) -> Bool {
  map.x <= box.x
    and box.x + box.width <= map.x + map.width
    and map.y <= box.y
    and box.y + box.height <= map.y + map.height
}

fn expect_whole_figures(tab: BrowserTab) {
  map = tab.bounding_box(css(".picture"))
  for figure in tab.bounding_boxes(css(".center .reading")) { expect is_inside(figure, map) }
}

test "a low that's sent to the east edge has all of its figure at +24 h" {
  tab = open_with([sent(low(900, 400), 1197, 400)])
  show_hour(tab, 24)
  expect readings(tab) == ["L 989"] and numbers(tab, ".center", "transform") == [1197.0, 400.0]
  expect_whole_figures(tab)
}

test "figures by the south and east edges are whole, in either unit and on paper" {
  tab = open_with([low(300, 775), high(1195, 300)])
  for (unit, expected) in [("hPa", "L 989, H 1037"), ("Inches", "L 29.21, H 30.62")] {
    tab.click(unit)
    for is_printing in [true, false] {
      tab.set_printing(is_printing)
      expect readings(tab).join(", ") == expected
      expect_whole_figures(tab)
    }
  }
}

// One in each corner and eight along the edges, each up to `margin` from its edges.
fn round_the_edges(seed: Int, margin: Int) -> List<Center> {
  var rng = random.new(seed), found = List<Center>()
  for x in [0, 300, 600, 900, 1200] {
    for y in [0, 390, 780] {
      if y == 390 and 0 < x < 1200 { continue }
      at = (
        if x < 600 { x + rng.between(0, margin) } else { x - rng.between(0, margin) },
        if y < 390 { y + rng.between(0, margin) } else { y - rng.between(0, margin) },
      )

      found.push(if rng.chance(0.5) { low(at.0, at.1) } else { high(at.0, at.1) })
    }
  }

  found
}

// Each figure is compared with where it would be if it lay as it does in the middle of the map.
// `usual` has a low's and a high's there, less their centers' places. All is in the map's units.
fn expect_placed(tab: BrowserTab, centers: [Center], usual: [BoundingBox]) {
  expect_whole_figures(tab)
  for i, figure in boxes(tab, ".center .reading") {
    at = centers[i].at.vector()
    expect numbers(tab, ".center:nth-child({i + 1} of .center)", "transform") == [at.x, at.y]

    // The margin is a pixel on a phone.
    unmoved = shifted(usual[Int(centers[i].kind)], at)
    if is_inside(unmoved, BoundingBox { x: 4.0, y: 4.0, width: 1192.0, height: 772.0 }) {
      expect figure.x.is_near(unmoved.x, 0.1) and figure.y.is_near(unmoved.y, 0.1)
    }

    // It's beside its letter, and not on it.
    expect figure.x - 5.0 < at.x < figure.x + figure.width + 5.0
    expect 20.0 < (figure.y + figure.height / 2.0 - at.y).abs() < 45.0
  }
}

fn shifted(box: BoundingBox, by: Vector) -> BoundingBox {
  BoundingBox { ..box, x: box.x + by.x, y: box.y + by.y }
}

test "any figure is whole and beside its letter, and only moves if it has to" {
  set_time_limit(2m)
  (width, is_printing) = each((1280, false), (360, false), (979, true), (360, true))
  tab = open_with([])
  tab.resize(width, 800)
  tab.set_printing(is_printing)
  for unit in Unit.all {
    middle = [low(400, 390), high(800, 390)]
    tab.store(:unsent, "chart", json.encode(chart_with(middle).with_unit(unit)))
    usual =
      List.filled_by(2, i => shifted(boxes(tab, ".center .reading")[i], -middle[i].at.vector()))
    for margin in [0, 25, 45, 60] {
      centers = round_the_edges(width + margin, margin)
      tab.store(:unsent, "chart", json.encode(chart_with(centers).with_unit(unit)))
      expect readings(tab).size == 12
      expect_placed(tab, centers, usual)
    }
  }
}
