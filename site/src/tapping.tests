// Page tests that a tap does just what a click does.
import json
import random
import test_tabs { BrowserTab, css, wait }
import ./driving { chart_with, numbers, open_chart, readings, surface }
import ./rules/centers { Center }
import ./rules/chart { Chart }
import ./rules/samples { front, high, low, sent }
import ./rules/scenes
import ./state/pen { Tool }

with test_tabs

fn tap(tab: BrowserTab, x: Int, y: Int) {
  tab.finger_down(surface, F64(x), F64(y))
  tab.finger_up()
}

test "a tap selects the first chart's high, and it takes a second tap to remove it" {
  set_time_limit(2m)
  (width, height) = each((360, 600), (320, 568))
  tab = open_chart(scenes.first_chart(), phone: (width, height))
  tap(tab, 960, 590)
  expect readings(tab) == ["L 977", "H 1031", "H 1023", "L 999"] and tab.is_disabled("Undo")
  expect tab.is_visible("Make it a low")

  wait(1s)
  tab.tap("Remove")
  expect readings(tab) == ["L 977", "H 1023", "L 999"]
}

test "a tap doesn't press the controls that it brings up under the finger" {
  set_time_limit(2m)
  (width, height, x) = each((375, 667, 1020), (360, 560, 300), (360, 560, 850))
  chart = chart_with([Center { ..high(x, 750, strength: 18), radius: 210 }])
  tab = open_chart(chart, phone: (width, height))
  tap(tab, x, 750)
  expect tab.texts(css(".caption .number")) == ["1031 hPa", "1,680 km", "the same"]
  expect tab.is_disabled("Undo")
}

// The place on the map that's so many pixels to the east of `x`.
fn east_of(tab: BrowserTab, x: F64, pixels: F64) -> F64 {
  x + pixels * 1200.0 / tab.bounding_box(surface).width
}

test "a finger that slips 11 pixels only selects a low, and one that goes 20 moves it" {
  set_time_limit(2m)
  (pixels, is_moved) = each((11.0, false), (20.0, true))
  tab = open_chart(chart_with([low(600, 200)]), phone: (360, 600))
  end = east_of(tab, 600.0, pixels)
  tab.finger_down(surface, 600.0, 200.0)
  tab.finger_move(surface, end, 200.0)
  tab.finger_up()

  expect tab.is_visible("Make it a high") and tab.is_enabled("Undo") == is_moved
  expect numbers(tab, ".center", "transform") == [if is_moved { end.round() } else { 600.0 }, 200.0]
}

// The marks are low on the map, where a phone's controls come up.
fn busy_chart() -> Chart {
  chart_with(
    [low(300, 740), sent(high(1020, 720), 850, 740)],
    fronts: [front(:natural, [(420, 700), (700, 740)])],
    towns: [(140, 700)],
  )
}

const marked_places: List<(Int, Int)> = [
  (300, 740), (1020, 720), (850, 740), (560, 720), (140, 700),
]

type Pointer = mouse | finger

// Presses at a place, and slips so many pixels to the east before letting go. Gives what came of
// that, and then takes it back.
fn outcome(
  tab: BrowserTab,
  pointer: Pointer,
  place: (Int, Int),
  slip: F64,
) -> (Chart, List<Text>, Bool) {
  (x, y) = (F64(place.0), F64(place.1))
  end = east_of(tab, x, slip)
  match pointer {
    :mouse => {
      tab.point_at(surface, x, y)
      tab.pointer_down()
      tab.point_at(surface, end, y)
      tab.pointer_up()
    }
    :finger => {
      tab.finger_down(surface, x, y)
      if slip > 0.0 { tab.finger_move(surface, end, y) }
      tab.finger_up()
    }
  }

  var chart = tab.stored(:unsent, "chart").map(text => json.decode<Chart>(text)) else busy_chart()
  for edit town in chart.country.towns { town.name = "whatever was picked at random" }
  found = (chart, tab.texts(css(".current")), tab.is_focused(surface))

  if tab.count(css(".toast")) > 0 { tab.click(css(".toast button")) }
  tab.press_in(surface, "escape")
  if tab.is_enabled("Undo") { tab.press("ctrl+z") }
  tab.focus("Move")
  found
}

test "a tap does just what a steady click does, with any tool, on any screen, and if the hand slips" {
  set_time_limit(3m)
  (width, height) = each((320, 568), (360, 560), (375, 667), (800, 1000))
  tab = open_chart(busy_chart(), phone: (width, height))
  var rng = random.new(height)
  for place in marked_places + [(rng.between(100, 1100), rng.between(100, 500))] {
    for tool in [Tool.move, Tool.all[rng.between(1, 6)]] {
      tab.click(tool.label)
      clicked = outcome(tab, :mouse, place, 0.0)
      expect outcome(tab, :finger, place, 0.0) == clicked
      expect outcome(tab, :finger, place, 8.0) == clicked
      expect outcome(tab, :mouse, place, 2.0) == clicked
    }
  }
}

test "selecting any mark never changes the chart, by mouse, finger or keys" {
  set_time_limit(2m)
  tab = open_chart(busy_chart(), phone: (360, 560))
  tab.click("Move")
  for place in marked_places {
    for (pointer, slip) in [(Pointer.mouse, 2.0), (Pointer.finger, 0.0), (Pointer.finger, 8.0)] {
      (_, controls, _) = outcome(tab, pointer, place, slip)
      expect controls[0].contains("Remove") and tab.stored(:unsent, "chart") is none
    }

    tab.press_in(surface, "n")
    expect tab.is_visible("Remove") and tab.stored(:unsent, "chart") is none
    tab.press("escape")
  }
}
