// Page tests for the balloons.
import test_tabs { BrowserTab, css, open_blank_tab, open_tab, wait }
import ./driving { draw, numbers, open_with, show_hour }
import ./rules/samples { low, sent }

with test_tabs

fn balloon_y(tab: BrowserTab) -> F64 { numbers(tab, ".balloon .body", "transform")[1] }

test "a balloon rides the wind, waits while paused, and turns back when the hemisphere changes" {
  tab = open_with([low(600, 390)])
  tab.click("Balloon")
  draw(tab, [(750, 390)])

  // A second is four hours, in which 25 knots to the north is 46 units.
  wait(1s)
  tab.click("Pause")
  paused_at = balloon_y(tab)
  expect paused_at.is_near(344.0, 4.0)
  wait(1s)
  expect balloon_y(tab) == paused_at

  tab.click("Southern")
  tab.click("Fly on")
  wait(1s)
  expect balloon_y(tab) > paused_at + 30.0
  tab.click("Gather balloons")
  expect tab.count(css(".balloon")) == 0
}

test "a balloon can be let go at a later hour, and rides that hour's wind" {
  tab = open_with([sent(low(600, 390), 900, 390)])
  show_hour(tab, 24)
  tab.click("Balloon")
  draw(tab, [(750, 390)])
  wait(1s)
  expect balloon_y(tab).is_near(436.0, 4.0) and tab.value("Hour") == "24"
}

test "a flight that ends is reported once, and then fades away" {
  tab = open_with([])
  tab.set_frame_rate(5)
  tab.click("Balloon")
  expect tab.is_disabled("Release one from every town")
  draw(tab, [(750, 390)])
  wait(23s)
  expect tab.texts(css(".stories li")).is_empty()
  wait(2s)
  expect tab.count(css(".balloon")) == 1
  wait(5s)
  expect tab.texts(css(".stories li")) == ["The red balloon flew 0 km and came down at sea."]
  expect tab.count(css(".balloon")) == 0
}

test "balloons greet a first visit, and no more than thirty are ever out" {
  tab = open_tab("/")
  expect tab.count(css(".balloon")) == 6
  tab.click("Balloon")
  for _ in 0..5 { tab.click("Release one from every town") }
  expect tab.count(css(".balloon")) == 30

  tab.click("Southern")
  tab.reload()
  expect tab.count(css(".balloon")) == 0
}

test "nothing moves by itself for someone who has asked for less motion" {
  tab = open_blank_tab()
  tab.set_reduced_motion(true)
  tab.visit("/")
  expect tab.count(css(".town")) == 6 and tab.count(css(".balloon")) == 0
}

// SVG paints its elements in order.
test "every town's name is painted over the balloons" {
  tab = open_tab("/")
  expect tab.count(css(".town text")) == 6 and tab.count(css(".balloon ~ .town text")) == 6
  expect tab.count(css(".town ~ .balloon")) == 0
}
