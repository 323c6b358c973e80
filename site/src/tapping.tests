// Page tests that a tap does just what a click does.
import json
import test_tabs { BrowserTab, css, open_blank_tab, wait }
import ./driving { chart_with, readings, surface }
import ./rules/centers { Center }
import ./rules/chart { Chart }
import ./rules/samples { high }
import ./rules/scenes

with test_tabs

fn open_phone(chart: Chart, width: Int, height: Int) -> BrowserTab {
  tab = open_blank_tab()
  tab.add_touch_screen()
  tab.resize(width, height)
  tab.store(:local, "chart", json.encode(chart))
  tab.visit("/")
  tab
}

fn tap(tab: BrowserTab, x: Int, y: Int) {
  tab.finger_down(surface, F64(x), F64(y))
  tab.finger_up()
}

test "a tap selects the first chart's high, and it takes a second tap to remove it" {
  set_time_limit(2m)
  (width, height) = each((360, 600), (320, 568))
  tab = open_phone(scenes.first_chart(), width, height)
  tap(tab, 960, 590)
  expect readings(tab) == ["L 977", "H 1031", "H 1023", "L 999"] and tab.is_disabled("Undo")
  expect tab.is_visible("Make it a low")

  wait(1s)
  tab.tap("Remove")
  expect readings(tab) == ["L 977", "H 1023", "L 999"]
}

test "a tap doesn't press the controls that it brings up under the finger" {
  set_time_limit(2m)
  (width, height, x) = each((375, 667, 1020), (360, 560, 300), (360, 560, 850))
  tab = open_phone(
    chart_with([Center { ..high(x, 750, strength: 18), radius: 210 }]),
    width,
    height,
  )
  tap(tab, x, 750)
  expect tab.texts(css(".caption .number")) == ["1031 hPa", "1,680 km", "the same"]
  expect tab.is_disabled("Undo")
}
