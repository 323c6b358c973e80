// Page tests for a chart whose day takes a while. test/scribbles.mjs times the real thing.
import test_tabs { BrowserTab, css, wait }
import ./driving { is_working, open_with, show_hour, title }
import ./rules/samples { deep_low, low, scribble, sent }

with test_tabs

fn open_scribble() -> BrowserTab {
  open_with([sent(deep_low(), 800, 300)], fronts: [scribble(12)], towns: [(660, 560), (300, 200)])
}

test "the page says that it's working on a later hour, and can go back to Now meanwhile" {
  set_time_limit(3m)
  tab = open_scribble()
  show_hour(tab, 24)
  expect is_working(tab) and title(tab) == "The weather over Nowhere"
  show_hour(tab, 0)
  expect not is_working(tab)
  wait(2s)
  expect not is_working(tab) and title(tab) == "The weather over Nowhere"
}

test "the hour that was shown stays until the one that was picked last is ready" {
  set_time_limit(3m)
  tab = open_scribble()
  show_hour(tab, 1)
  expect title(tab).ends_with("at +1 h") and not is_working(tab)
  for hour in [24, 22] { show_hour(tab, hour) }
  expect title(tab).ends_with("at +1 h") and tab.is_visible("Working out the weather at +22 h…")
  wait(2s)
  expect title(tab).ends_with("at +22 h") and not is_working(tab)
}

test "Play doesn't go on to an hour that isn't ready, and can be stopped meanwhile" {
  set_time_limit(3m)
  tab = open_with([sent(low(100, 300), 1100, 300)], fronts: List.filled(4, scribble(20)))
  tab.click("Play")
  expect tab.is_visible("Working out the weather at +1 h…") and tab.value("Hour") == "0"
  tab.click("Stop")
  expect not is_working(tab) and tab.value("Hour") == "0"
}

// A page test can't see the print dialog, so test/scribbles.mjs checks when that comes.
test "Print says that it's working until the forecasts are ready" {
  set_time_limit(3m)
  tab = open_scribble()
  tab.click("Print")
  expect tab.is_visible("Working out the forecasts to print…")
  expect tab.attribute(css("progress"), "max") == "24" and tab.count(css(".forecasts b")) == 0
  wait(2s)
  expect not is_working(tab) and tab.count(css(".forecasts b")) == 2
}

test "the browser's own Print has the hour that was picked, and doesn't say that it's working" {
  set_time_limit(3m)
  tab = open_scribble()
  show_hour(tab, 23)
  tab.set_printing(true)
  expect title(tab).ends_with("at +23 h") and not is_working(tab)
}

test "an hour that's slow to draw is announced first, except to the browser's own Print" {
  set_time_limit(4m)
  tab = open_with([], fronts: List.filled(7, scribble(4)))
  show_hour(tab, 1)
  expect is_working(tab) and title(tab) == "The weather over Nowhere"
  if each(false, true) { tab.set_printing(true) } else { wait(110ms) }
  expect not is_working(tab) and title(tab).ends_with("at +1 h")
}
