// Page tests for the keyboard.
import test_tabs { css, role }
import ./driving { hold, numbers, open_with, readings, surface }
import ./rules/samples { high, low }

with test_tabs

test "a chart can be made with the keyboard alone" {
  tab = open_with([])
  tab.press_in(surface, "enter")
  expect readings(tab) == ["L 988"] and numbers(tab, ".center", "transform") == [600.0, 390.0]

  for key in ["f", "enter"] { tab.press(key) }
  expect tab.is_visible("The wind pushes the warm front north.")

  for key in ["h", "shift+up", "shift+up", "left", "enter"] { tab.press(key) }
  expect numbers(tab, ".center.high", "transform") == [590.0, 290.0]
}

test "the keyboard can draw a front that runs south" {
  tab = open_with([low(600, 340)])
  tab.press_in(surface, "f")
  for key in ["space"] + List.filled(4, "shift+down") + ["space"] { tab.press(key) }
  expect tab.is_visible("The wind pushes the cold front east.")
  expect numbers(tab, ".map .front > :last-child .symbol", "transform") == [600.0, 570.0, 0.0]
}

test "the arrows move the selection in one step for Undo, and Delete removes it" {
  tab = open_with([low(300, 400), high(700, 400)])
  for key in ["n", "n", "right", "shift+down"] { tab.press(key) }
  expect numbers(tab, ".center.high", "transform") == [710.0, 450.0]
  for key in ["delete", "delete"] { tab.press(key) }
  expect readings(tab) == ["L 989"]
  for key in ["ctrl+z", "ctrl+z"] { tab.press(key) }
  expect numbers(tab, ".center.high", "transform") == [700.0, 400.0] and tab.is_disabled("Undo")
}

test "a key in the middle of a gesture ends it cleanly" {
  tab = open_with([low(300, 400)])
  for key in ["escape", "ctrl+z", "h", "n"] {
    hold(tab, [(300, 400), (500, 400)])
    expect numbers(tab, ".center", "transform") == [500.0, 400.0]
    tab.press(key)
    tab.pointer_up()
    expect numbers(tab, ".center", "transform") == [300.0, 400.0] and tab.is_disabled("Undo")
  }

  hold(tab, [(300, 400), (500, 400)])
  tab.press("delete")
  tab.point_at(surface, 600.0, 400.0)
  tab.pointer_up()
  expect readings(tab).is_empty()
}

test "typing a name isn't taken for shortcuts" {
  tab = open_with([low(300, 400)])
  tab.press("n")
  tab.type("Country's name", "the vale?")
  tab.press("backspace")
  expect readings(tab) == ["L 989"] and tab.count(role(:dialog)) == 0
  expect tab.texts(css(".tools [aria-pressed=true] span")) == ["Low"]

  tab.press_in(surface, "?")
  expect tab.has_text(role(:dialog), "Select the next thing")
}
