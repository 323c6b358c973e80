import test_tabs { css, open_tab }
import ./driving {
  circle, draw, hold, notices, numbers, open_with, readings, show_hour, surface, title,
}
import ./rules/samples { front, high, low }

with test_tabs

test "the page opens on a storm" {
  tab = open_tab("/")
  expect readings(tab) == ["L 977", "H 1031", "H 1023", "L 999"]
  expect tab.count(css(".map .front")) == 3
}

test "README.md's example runs as it's shown" {
  set_time_limit(2m)
  tab = open_tab("/")
  tab.click("Clear the weather")
  draw(tab, [(600, 390)])
  expect readings(tab) == ["L 988"]
  expect Set.of(tab.texts(css(".isobar-label")))
    == Set.of(["992", "996", "1000", "1004", "1008", "1012"])

  tab.click("Front")
  draw(tab, [(350, 390), (600, 390), (850, 390)])
  expect tab.is_visible("The wind pushes the cold front south, and the warm front north.")
  tab.click("Southern")
  expect tab.is_visible("The wind pushes the cold front north, and the warm front south.")

  show_hour(tab, 6)
  tab.set_printing(true)
  expect title(tab) == "The weather over Rookoria at +6 h" and tab.is_visible(css(".legend"))
  expect tab.count(css(".forecasts li")) == 6
}

test "a loop becomes a low or a high, with pressure lines round it" {
  tab = open_with([])
  expect tab.count(css(".isobars path")) == 0
  circle(tab, 400, 400, 100.0)
  expect readings(tab) == ["L 995"]
  expect numbers(tab, ".center", "transform") == [400.0, 400.0]
  expect Set.of(tab.texts(css(".isobar-label"))) == Set.of(["1000", "1004", "1008", "1012"])

  tab.click("High")
  circle(tab, 900, 400, 100.0)
  expect readings(tab) == ["L 995", "H 1024"]
}

test "a line through a low becomes a cold front to its west and a warm one to its east" {
  tab = open_with([low(600, 400)])
  tab.click("Front")
  draw(tab, [(424, 400), (600, 400), (776, 400)])
  expect tab.count(css(".map .cold.triangle")) == 4 and tab.count(css(".map .warm.bump")) == 4
  expect numbers(tab, ".map .front > :first-child .symbol", "transform") == [446.0, 400.0, 90.0]
  expect numbers(tab, ".map .front > :last-child .symbol", "transform") == [754.0, 400.0, -90.0]
}

test "a stroke that makes nothing says why, and leaves nothing to undo" {
  tab = open_with([low(600, 400)])
  circle(tab, 640, 400, 100.0)
  expect tab.is_visible("That's too close to another high or low. Give each a little room.")
  tab.click("Front")
  draw(tab, [(100, 100), (140, 100)])
  expect tab.is_visible("Drag a longer line to make a front.")
  expect readings(tab) == ["L 989"] and tab.is_disabled("Undo")
}

test "a thirteenth high or low is refused" {
  tab = open_with(List.filled_by(12, i => low(100 + i % 6 * 200, 100 + i / 6 * 200)))
  draw(tab, [(600, 650)])
  expect notices(tab) == ["A chart has room for 12 highs and lows. Remove one first."]
  expect readings(tab).size == 12 and tab.stored(:unsent, "chart") is none
  expect tab.is_disabled("Undo")
}

test "a drag is one step to undo, and stops short of another center" {
  tab = open_with([low(300, 400), high(700, 400)])
  draw(tab, [(310, 410), (400, 410), (560, 410), (700, 410)])
  expect numbers(tab, ".center.low", "transform") == [550.0, 400.0]
  tab.click("Undo")
  expect numbers(tab, ".center.low", "transform") == [300.0, 400.0] and tab.is_disabled("Undo")
  tab.click("Redo")
  expect numbers(tab, ".center.low", "transform") == [550.0, 400.0] and tab.is_disabled("Redo")
}

test "an interrupted touch draws nothing, and a second finger doesn't join in" {
  tab = open_with([])
  tab.finger_down(surface, 300.0, 300.0)
  tab.finger_move(surface, 500.0, 400.0)
  expect tab.count(css(".ink")) == 1
  tab.cancel_touch()
  expect tab.count(css(".ink")) == 0 and readings(tab).is_empty()

  tab.finger_down(surface, 300.0, 300.0)
  tab.finger_down(surface, 900.0, 600.0, finger: 2)
  tab.finger_up(finger: 2)
  tab.finger_up()
  expect numbers(tab, ".center", "transform") == [300.0, 300.0]
}

test "the chart outlasts a reload, and follows another tab even in the middle of a drag" {
  set_time_limit(2m)
  tab = open_with([low(300, 400)])
  draw(tab, [(800, 400)])
  tab.reload()
  expect readings(tab) == ["L 989", "L 988"]

  other = open_tab("/")
  draw(other, [(600, 100)])
  hold(tab, [(600, 100), (650, 150)])
  other.click("Undo")
  tab.pointer_up()
  expect readings(tab) == ["L 989", "L 988"]
  tab.click("Undo")
  expect readings(tab) == ["L 989"] and tab.is_disabled("Undo")
}

test "a click that slips a little selects a center, and doesn't move it" {
  tab = open_with([low(300, 400)])
  draw(tab, [(300, 400), (302, 402)])
  expect tab.is_visible("Make it a high") and tab.is_disabled("Undo")
}

test "a move that's enough to drag a center is too small for a stroke, and only selects it" {
  tab = open_with([low(600, 400)])
  tab.resize(1440, 900)
  tab.click("Front")
  draw(tab, [(600, 400), (610, 400)])
  expect tab.is_visible("Make it a high") and notices(tab).is_empty() and tab.is_disabled("Undo")

  draw(tab, [(600, 400), (620, 400)])
  expect tab.count(css(".highlight")) == 0 and tab.is_disabled("Undo")
  expect notices(tab) == ["Drag a longer line to make a front."]

  tab.click("Move")
  draw(tab, [(600, 400), (610, 400)])
  expect readings(tab) == ["L 989"] and numbers(tab, ".center", "transform") == [610.0, 400.0]
}

test "the Move tool drags a whole front, and draws nothing on open sea" {
  tab = open_with([low(600, 400)], fronts: [front(:warm, [(700, 400), (876, 400)])])
  tab.click("Move")
  draw(tab, [(100, 100), (300, 200)])
  expect tab.is_disabled("Undo")

  // From east of the low to west of it, where the wind blows the other way.
  draw(tab, [(800, 405), (400, 405)])
  expect numbers(tab, ".map .front > :first-child .symbol", "transform") == [322.0, 400.0, 90.0]
}

test "clicking and typing at random breaks nothing" {
  set_time_limit(3m)
  tab = open_with([low(300, 400)], fronts: [front(:natural, [(300, 400), (876, 400)])])
  tab.set_frame_rate(4)
  tab.run_random_steps(60)
}
