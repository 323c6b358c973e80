// Page tests for a chart whose day takes a while. test/scribbles.mjs times the real thing.
import test_tabs { BrowserTab, css, wait }
import ./driving { open_with, show_hour }
import ./rules/samples { deep_low, scribble, sent }

with test_tabs

fn open_scribble() -> BrowserTab {
  open_with([sent(deep_low(), 800, 300)], fronts: [scribble(12)], towns: [(660, 560), (300, 200)])
}

fn title(tab: BrowserTab) -> Text { tab.texts(css(".sheet h2"))[0] }
fn is_working(tab: BrowserTab) -> Bool { tab.has_text(css(".sheet"), "Working out") }

test "the page says that it's working on a later hour, and can go back to Now meanwhile" {
  set_time_limit(3m)
  tab = open_scribble()
  show_hour(tab, 24)
  expect is_working(tab) and title(tab) == "The weather over Nowhere"
  show_hour(tab, 0)
  expect not is_working(tab)
  wait(2s)
  expect not is_working(tab) and title(tab) == "The weather over Nowhere"
}
