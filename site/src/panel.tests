// Page tests for the side panel, and for the rules as they show in the drawing itself.
import test_tabs { BrowserTab, css }
import ./driving { draw, numbers, open_with, readings }
import ./rules/plane { Vector }
import ./rules/samples { front, high, low }

with test_tabs

test "each interval labels its own multiples, and every label's line is drawn" {
  tab = open_with([low(600, 390, strength: 22)])
  for (button, expected) in [
    ("5 hPa", ["995", "1000", "1005", "1010"]),
    ("8 hPa", ["1000", "1008"]),
    ("10 hPa", ["1000", "1010"]),
  ] {
    tab.click(button)
    expect Set.of(tab.texts(css(".isobar-label"))) == Set.of(expected.map(label => "{label}"))
    expect expected.all(label => tab.count(css(".isobars [data-pressure='{label}']")) == 1)
  }
}

test "a pressure line is drawn where the pressure has that value" {
  tab = open_with([low(600, 390)])
  expect tab.attribute(css(".isobars"), "transform") == "scale(0.01)"

  // 24 / (1 + 0.6 × (r / 150)²)^1.5 is 13 where r is 137.6.
  path = numbers(tab, ".isobars [data-pressure='1000']", "d")
  expect path.size > 100
  for dot in path.chunks(2) {
    expect (dot[0] - 60_000.0).hypot(dot[1] - 39_000.0).is_near(13_760.0, 15.0)
  }
}

// For each wind mark within 170 of a point, whether it points clockwise round that point.
fn turning_near(tab: BrowserTab, middle: Vector) -> Set<Bool> {
  var found = Set<Bool>()
  for nth in 1..=tab.count(css(".wind-marks path")) {
    [x, y, degrees] =
      numbers(tab, ".wind-marks path:nth-child({nth})", "transform") else panic("no transform")
    outward = Vector { x, y } - middle
    if outward.length() < 170.0 { found.add(outward.cross(Vector.toward(degrees)) > 0.0) }
  }

  found
}

test "switching hemispheres turns the wind marks and a front's symbols round" {
  tab = open_with([low(300, 390), high(900, 390)], fronts: [front(:cold, [(300, 450), (300, 670)])])
  (at_low, at_high) = (Vector { x: 300.0, y: 390.0 }, Vector { x: 900.0, y: 390.0 })
  expect turning_near(tab, at_low) == Set.of([false])
    and turning_near(tab, at_high) == Set.of([true])
  expect numbers(tab, ".map .front > :first-child .symbol", "transform") == [300.0, 472.0, 0.0]

  tab.click("Southern")
  expect turning_near(tab, at_low) == Set.of([true])
    and turning_near(tab, at_high) == Set.of([false])
  expect numbers(tab, ".map .front > :first-child .symbol", "transform") == [300.0, 472.0, 180.0]
}

test "a wind mark shows the speed at its place, in the chosen style" {
  // This is 150 east of the low, where the wind is 26 knots.
  tab = open_with([low(450, 352)])
  mark = ".wind-marks [transform^='translate(600.0 352.0)']"
  expect numbers(tab, mark, "d") == [
    -15.0, 0.0, 15.0, 0.0, -15.0, 0.0, -19.0, -11.0, -10.5, 0.0, -14.5, -11.0, -6.0, 0.0, -8.0,
    -5.5,
  ]
  tab.click("Southern")
  expect numbers(tab, mark, "d")[4..8] == [-15.0, 0.0, -19.0, 11.0]
  tab.click("Arrows")
  expect numbers(tab, mark, "d")[0] == -16.3
  tab.click("None")
  expect tab.count(css(mark)) == 0
}

test "the selected center can be changed, and a slider's moves are one step to undo" {
  tab = open_with([low(300, 390), high(900, 390)])
  draw(tab, [(900, 390)])
  expect tab.is_visible("The wind goes clockwise round it, and spirals out.")
  tab.type("Strength", "30")
  tab.type("Strength", "40")
  tab.type("Size", "200")
  expect readings(tab) == ["L 989", "H 1053"] and tab.is_visible("1,600 km")
  tab.click("Make it a low")
  expect readings(tab) == ["L 989", "L 973"]
  tab.click("Remove")
  expect readings(tab) == ["L 989"]

  for _ in 0..4 { tab.click("Undo") }
  expect readings(tab) == ["L 989", "H 1037"] and tab.is_disabled("Undo")
}

test "a front takes the kind that's chosen, before it's drawn or after" {
  tab = open_with([low(300, 390)])
  tab.click("Front")
  tab.click("Warm")
  draw(tab, [(300, 450), (300, 670)])
  expect tab.is_visible("The wind pushes the warm front east.")
    and tab.count(css(".map .warm")) == 5
  tab.click("Auto")
  expect tab.is_visible("The wind pushes the cold front east.")
    and tab.count(css(".map .cold")) == 5
  tab.click("Swap the warm and cold air")
  expect tab.is_visible("The wind pushes the warm front east.")
    and tab.count(css(".map .warm")) == 5
}

test "the same slider on two centers makes two steps to undo" {
  tab = open_with([low(300, 390), high(900, 390)])
  for _ in 0..2 {
    tab.press("n")
    tab.type("Strength", "10")
  }

  tab.click("Undo")
  expect readings(tab) == ["L 1003", "H 1037"]
}
