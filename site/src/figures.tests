// Page tests that a high or a low keeps its whole figure, wherever it is.
import test_tabs { BoundingBox, BrowserTab, css }
import ./driving { numbers, open_with, readings, show_hour }
import ./rules/samples { high, low, sent }

with test_tabs

fn is_inside(box: BoundingBox, map: BoundingBox) -> Bool {
  map.x <= box.x
    and box.x + box.width <= map.x + map.width
    and map.y <= box.y
    and box.y + box.height <= map.y + map.height
}

fn expect_whole_figures(tab: BrowserTab) {
  map = tab.bounding_box(css(".picture"))
  for figure in tab.bounding_boxes(css(".center .reading")) { expect is_inside(figure, map) }
}

test "a low that's sent to the east edge has all of its figure at +24 h" {
  tab = open_with([sent(low(900, 400), 1197, 400)])
  show_hour(tab, 24)
  expect readings(tab) == ["L 989"] and numbers(tab, ".center", "transform") == [1197.0, 400.0]
  expect_whole_figures(tab)
}

test "figures by the south and east edges are whole, in either unit and on paper" {
  tab = open_with([low(300, 775), high(1195, 300)])
  for (unit, expected) in [("hPa", "L 989, H 1037"), ("Inches", "L 29.21, H 30.62")] {
    tab.click(unit)
    for is_printing in [true, false] {
      tab.set_printing(is_printing)
      expect readings(tab).join(", ") == expected
      expect_whole_figures(tab)
    }
  }
}
