// Page tests for choosing the hour, and for Play.
import test_tabs { BrowserTab, css, open_tab, wait }
import ./driving {
  attributes, children, circle, draw, hold, numbers, open_file, open_with, readings, show_hour,
  surface, title, weather_shown,
}
import ./rules/samples { deep_low, deepening_low, front, low }

with test_tabs

// All that the map and the forecasts say of the weather at one hour, which leaves out the tracks.
fn weather(tab: BrowserTab) -> List<Text> {
  weather_shown(tab)
    + attributes(tab, children(tab, ".isobars"), "d")
    + attributes(tab, children(tab, ".wind-marks"), "transform")
    + readings(tab)
    + tab.texts(css(".forecasts h3"))
}

test "a low follows its track, and has the weather of a low that's drawn there" {
  tab = open_with([deepening_low()])
  for (hour, place, reading) in [
    (1, [310.0, 395.0], "L 989"),
    (24, [540.0, 280.0], "L 977"),
    (6, [360.0, 370.0], "L 986"),
  ] {
    show_hour(tab, hour)
    expect numbers(tab, ".center", "transform") == place and readings(tab) == [reading]
  }

  moved = weather(tab)
  tab.close()
  expect moved == weather(open_with([low(360, 370, strength: 27)]))
}

test "the title names a later hour, which isn't saved and isn't a step" {
  tab = open_with([deepening_low()])
  expect title(tab) == "The weather over Nowhere" and tab.is_visible("Now")
  show_hour(tab, 6)
  expect title(tab) == "The weather over Nowhere at +6 h" and tab.is_visible("+6 h")
  expect tab.is_disabled("Undo") and tab.stored(:unsent, "chart") is none

  tab.click("Southern")
  tab.click("Undo")
  expect tab.value("Hour") == "6"
  tab.reload()
  expect title(tab) == "The weather over Nowhere" and readings(tab) == ["L 989"]
}

test "Play runs on to +24 h, can be stopped, and begins again from Now" {
  set_time_limit(2m)
  tab = open_with([])
  show_hour(tab, 10)
  tab.click("Play")
  wait(1100ms)
  tab.click("Stop")
  wait(1s)
  expect tab.value("Hour") == "14"

  tab.click("Play")
  wait(5s)
  expect tab.value("Hour") == "24"
  tab.click("Play")
  expect tab.value("Hour") == "0"
  wait(600ms)
  expect tab.value("Hour") == "2"

  // Picking an hour stops it too.
  show_hour(tab, 7)
  wait(1s)
  expect tab.value("Hour") == "7" and tab.is_visible("Play")
}

test "Play goes on through an Undo, with the chart that it brings back" {
  set_time_limit(3m)
  tab = open_tab("/")
  for button in ["Gather balloons", "Southern", "Play"] { tab.click(button) }
  wait(2100ms)
  expect title(tab).ends_with("at +8 h")
  tab.click("Undo")
  expect tab.is_visible("Stop")

  wait(5s)
  expect title(tab).ends_with("at +24 h") and tab.has_text(css(".legend"), "Northern")
  expect readings(tab)[0] == "L 971" and tab.is_disabled("Undo")
  expect numbers(tab, ".center:nth-child(1 of .center)", "transform") == [700.0, 215.0]
}

test "the first chart's +17 h is the same however it's reached" {
  set_time_limit(3m)
  tab = open_tab("/")
  tab.click("Gather balloons")
  now = weather(tab)
  show_hour(tab, 17)
  wait(1s)
  jumped = weather(tab)
  expect jumped != now

  tab.reload()
  tab.click("Gather balloons")
  tab.click("Play")
  wait(4350ms)
  tab.click("Stop")
  expect tab.value("Hour") == "17" and weather(tab) == jumped

  for hour in reverse 17..=24 { show_hour(tab, hour) }
  expect weather(tab) == jumped

  tab.click("Save file")
  other = open_tab("/", browser: "school")
  for button in ["Gather balloons", "Clear the weather"] { other.click(button) }
  open_file(other, "first.json", tab.downloads()[0].body)
  show_hour(other, 17)
  wait(1s)
  expect weather(other) == jumped
}

test "a stroke at a later hour only goes back to Now" {
  set_time_limit(2m)
  tab = open_with([deepening_low()])
  for tool in ["High", "Low", "Front", "Land", "Town"] {
    tab.click(tool)
    show_hour(tab, 6)
    circle(tab, 900, 400, 100.0)
    expect tab.value("Hour") == "0" and readings(tab) == ["L 989"] and tab.is_disabled("Undo")
  }
}

test "so does a drag, and so do the keys that draw or drag" {
  set_time_limit(2m)
  tab = open_with([deepening_low()])
  show_hour(tab, 24)
  draw(tab, [(540, 280), (560, 280), (700, 300)])
  expect tab.value("Hour") == "0" and tab.is_disabled("Undo")

  for keys in [["right"][..], ["escape", "shift+down", "enter"], ["space", "right", "escape"]] {
    show_hour(tab, 24)
    for key in keys { tab.press_in(surface, key) }
    expect tab.value("Hour") == "0" and tab.is_disabled("Undo")
  }
}

test "at a later hour, a click selects what's shown there, and the panel and Undo work" {
  set_time_limit(2m)
  tab = open_with([deepening_low()])
  tab.click(each("Move", "Low", "Front"))
  show_hour(tab, 24)
  draw(tab, [(540, 280), (542, 281)])
  expect tab.texts(css(".caption .number"))[0] == "989 hPa at Now"
  tab.click("Make it a high")
  expect readings(tab) == ["H 1049"]
  tab.click("Undo")
  expect readings(tab) == ["L 977"] and tab.value("Hour") == "24"
}

test "a front is picked where it has got to, and the panel says how it's moving then" {
  tab = open_with([deep_low()], fronts: [front(:cold, [(600, 450), (600, 500)])])
  tab.click("Move")
  draw(tab, [(600, 470)])
  expect tab.is_visible("The wind pushes the cold front east.")
  show_hour(tab, 24)
  draw(tab, [(600, 470)])
  expect tab.count(css(".highlight")) == 0
  draw(tab, [(695, 280)])
  expect tab.is_visible("The wind pushes the cold front northeast.") and tab.value("Hour") == "24"
}

test "Play drops a stroke that's begun, and a stroke stops Play" {
  tab = open_with([])
  for key in ["space", "shift+right"] { tab.press_in(surface, key) }
  tab.click("Play")
  expect tab.count(css(".ink")) == 0

  hold(tab, [(300, 300), (400, 300)])
  wait(1s)
  tab.pointer_up()
  expect tab.value("Hour") == "0" and readings(tab).size == 1
}
