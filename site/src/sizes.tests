// Page tests for the size of a high or low, and for what's said of its neighbors.
import test_tabs { BrowserTab, css }
import ./driving { circle, draw, numbers, open_with }
import ./rules/centers { Center }
import ./rules/samples { low }

with test_tabs

// These are at 972 and 1004 hPa.
fn storm() -> Center { Center { ..low(790, 542, strength: 41), radius: 230 } }
fn small_low() -> Center { Center { ..low(917, 533, strength: 9), radius: 50 } }

fn size(tab: BrowserTab) -> Text { tab.texts(css(".caption .number"))[1] }
fn half_axes(tab: BrowserTab) -> List<F64> { numbers(tab, ".selected-loop", "transform")[3..] }

test "a storm that a small low has shrunk gives the size that it's left with" {
  tab = open_with([storm(), small_low()])
  tab.press("n")
  expect size(tab) == "611 km" and half_axes(tab) == [76.4, 76.4]
}
