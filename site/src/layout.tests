// Page tests that measure the picture as the browser lays it out.
import test_tabs { css }
import ./driving { boxes, numbers, open_with }
import ./rules/samples { front, low }

with test_tabs

test "triangles and bumps stand on their line, on its downwind side, in either hemisphere" {
  tab = open_with([low(600, 400)], fronts: [front(:natural, [(424, 400), (776, 400)])])
  for (hemisphere, on_north, on_south) in [
    ("Northern", "bump", "triangle"), ("Southern", "triangle", "bump"),
  ] {
    tab.click(hemisphere)
    expect boxes(tab, ".map .{on_north} .symbol")
      .all(box => (box.y + box.height).is_near(400.0, 1.0))
    expect boxes(tab, ".map .{on_south} .symbol").all(box => box.y.is_near(400.0, 1.0))
  }
}

test "each symbol colors its own share of the line" {
  tab = open_with([low(600, 400)], fronts: [front(:natural, [(424, 400), (776, 400)])])
  expect numbers(tab, ".map .front > :nth-child(6) .line", "d") == [644.0, 400.0, 688.0, 400.0]
}

test "a label sits on the line that it names" {
  tab = open_with([low(600, 390)])
  labels = tab.texts(css(".isobar-label"))
  expect labels.has("996") and labels.has("1008")
  for i, box in boxes(tab, ".isobar-label") {
    radius = (box.x + box.width / 2.0 - 600.0).hypot(box.y + box.height / 2.0 - 390.0)
    pressure = 1013.0 - 24.0 / (1.0 + 0.6 * (radius / 150.0).powi(2)).pow(1.5)
    expect pressure.to_fixed(0) == labels[i]
  }
}

test "the scale bar is 500 km of a map that's 4,800 km wide" {
  tab = open_with([])
  expect numbers(tab, ".scale rect:first-child", "width") == [125.0]
  expect tab.texts(css(".scale text")) == ["500 km"]
}
