// Page tests that what someone has made isn't lost.
import json
import test_tabs { BrowserTab, css }
import ./driving { draw, open_with, readings }
import ./rules/samples { low }
import ./rules/scenes

with test_tabs

const newer_readings: List<Text> = ["L 977", "H 1031", "H 1023", "L 999"]

// Another tab saves a chart, and this one misses the news, as it can while it's asleep.
fn save_unheard(tab: BrowserTab) {
  tab.store(:local, "chart", json.encode(scenes.first_chart()), is_heard: false)
}

test "a tab that missed another's save doesn't save over it" {
  tab = open_with([low(300, 400)])
  save_unheard(tab)
  tab.click("Southern")
  tab.reload()
  expect readings(tab) == newer_readings
}
