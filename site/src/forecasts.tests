// Page tests for what the towns say.
import test_tabs { BrowserTab, css }
import ./driving { open_with }
import ./rules/centers { Center }
import ./rules/samples { high, low }

with test_tabs

fn forecasts(tab: BrowserTab) -> List<Text> { tab.texts(css(".forecasts p")) }

test "a clear sky isn't called settled in a storm" {
  weather = [high(500, 390, strength: 30), low(800, 390, strength: 40)]
  tab = open_with(weather.map(it => Center { ..it, radius: 120 }), towns: [(570, 390), (510, 390)])
  expect forecasts(tab) == [
    "Clear and windy. Storm from the north, 55 knots.",
    "Clear and settled. Moderate breeze from the north, 11 knots.",
  ]
}
