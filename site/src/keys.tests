// Page tests for the keyboard.
import test_tabs { css, open_tab, role }
import ./driving { draw, hold, numbers, open_with, readings, surface }
import ./rules/samples { high, low }

with test_tabs

test "a chart can be made with the keyboard alone" {
  tab = open_with([])
  tab.press_in(surface, "enter")
  expect readings(tab) == ["L 988"] and numbers(tab, ".center", "transform") == [600.0, 390.0]

  for key in ["f", "enter"] { tab.press(key) }
  expect tab.is_visible("The wind pushes the warm front north.")

  for key in ["h", "shift+up", "shift+up", "left", "enter"] { tab.press(key) }
  expect numbers(tab, ".center.high", "transform") == [590.0, 290.0]
}

test "Enter makes a straight front to the east, or to the west if there's no room for that" {
  (presses, start, end) = each((4, 890.0, 1198.0), (5, 900.0, 592.0))
  tab = open_with([])
  tab.press_in(surface, "f")
  for key in List.filled(5, "shift+right") { tab.press(key) }
  for key in List.filled(presses, "right") { tab.press(key) }
  expect numbers(tab, ".cursor", "transform") == [start, 390.0]

  // A front's line runs from its western end, wherever it began.
  tab.press("enter")
  points = numbers(tab, ".selected-line", "d").chunks(2).list()
  expect points[0] == [min(start, end), 390.0] and points.last() == [max(start, end), 390.0]
  expect points.all(point => point[1] == 390.0)
}

test "the keyboard can draw a front that runs south" {
  tab = open_with([low(600, 340)])
  tab.press_in(surface, "f")
  for key in ["space"] + List.filled(4, "shift+down") + ["space"] { tab.press(key) }
  expect tab.is_visible("The wind pushes the cold front east.")
  expect numbers(tab, ".map .front > :last-child .symbol", "transform") == [600.0, 570.0, 0.0]
}

table Way | east: Int | south: Int {
  left    | -50       | 0
  right   | 50        | 0
  up      | 0         | -50
  down    | 0         | 50
}

// The keys' cursor starts in the middle of the map.
fn points_along(ways: [Way]) -> List<(Int, Int)> {
  var points: List<(Int, Int)> = [(600, 390)]
  for i, way in ways {
    points.push((points[i].0 + way.east, points[i].1 + way.south))
  }

  points
}

test "with each tool, the keys draw just what the mouse does along the same path" {
  set_time_limit(2m)
  tool = each("Move", "Low", "High", "Front", "Land")
  ways: List<Way> = each([Way.down, :down, :left, :down, :left, :down, :left, :left][..], [
    Way.right,
    :right,
    :right,
    :right,
    :up,
    :up,
    :left,
    :left,
    :left,
    :left,
    :down,
    :down,
  ])

  tab = open_with([if tool == "Move" { low(610, 400) } else { low(200, 200) }])
  tab.click(tool)
  tab.press_in(surface, "space")
  for way in ways { tab.press("shift+{way.name}") }
  tab.press("space")
  by_keys = tab.stored(:unsent, "chart")

  tab.press("ctrl+z")
  draw(tab, points_along(ways))
  expect tab.stored(:unsent, "chart") == by_keys

  // A drag that ends where it began changes nothing.
  expect (by_keys is none) == (tool == "Move" and points_along(ways).last() == (600, 390))
}

test "a stroke by the keys ignores a passing mouse, and ends with Enter, Escape or a click" {
  ending = each("enter", "escape", "click")
  tab = open_with([])
  for key in ["space", "shift+right"] { tab.press_in(surface, key) }
  tab.point_at(surface, 100.0, 100.0)
  tab.press("shift+right")
  expect numbers(tab, ".ink", "d") == [600.0, 390.0, 650.0, 390.0, 700.0, 390.0]

  if ending == "click" { draw(tab, [(200, 200)]) } else { tab.press(ending) }
  expect tab.count(css(".ink")) == 0
  match ending {
    "enter" => expect numbers(tab, ".center", "transform") == [650.0, 390.0]
    "click" => expect numbers(tab, ".center", "transform") == [200.0, 200.0]
    else => expect readings(tab).is_empty()
  }
}

test "the arrows move the selection in one step for Undo, and Delete removes it" {
  tab = open_with([low(300, 400), high(700, 400)])
  for key in ["n", "n", "right", "shift+down"] { tab.press(key) }
  expect numbers(tab, ".center.high", "transform") == [710.0, 450.0]
  for key in ["delete", "delete"] { tab.press(key) }
  expect readings(tab) == ["L 989"]
  for key in ["ctrl+z", "ctrl+z"] { tab.press(key) }
  expect numbers(tab, ".center.high", "transform") == [700.0, 400.0] and tab.is_disabled("Undo")
}

test "Backspace removes what's selected too, and Ctrl+Y is Redo too" {
  tab = open_tab("/")
  for key in ["n", "backspace"] { tab.press_in(surface, key) }
  expect readings(tab) == ["H 1031", "H 1023", "L 999"]
  tab.press("ctrl+z")
  expect readings(tab) == ["L 977", "H 1031", "H 1023", "L 999"]
  tab.press("ctrl+y")
  expect readings(tab) == ["H 1031", "H 1023", "L 999"]
}

test "a key in the middle of a gesture ends it cleanly" {
  tab = open_with([low(300, 400)])
  for key in ["escape", "ctrl+z", "h", "n"] {
    hold(tab, [(300, 400), (500, 400)])
    expect numbers(tab, ".center", "transform") == [500.0, 400.0]
    tab.press(key)
    tab.pointer_up()
    expect numbers(tab, ".center", "transform") == [300.0, 400.0] and tab.is_disabled("Undo")
  }

  hold(tab, [(300, 400), (500, 400)])
  tab.press("delete")
  tab.point_at(surface, 600.0, 400.0)
  tab.pointer_up()
  expect readings(tab).is_empty()
}

test "typing a name isn't taken for shortcuts" {
  tab = open_with([low(300, 400)])
  tab.press("n")
  tab.type("Country's name", "the vale?")
  tab.press("backspace")
  expect readings(tab) == ["L 989"] and tab.count(role(:dialog)) == 0
  expect tab.texts(css(".tools [aria-pressed=true] span")) == ["Low"]

  tab.press_in(surface, "?")
  expect tab.has_text(role(:dialog), "Select the next thing")
}
