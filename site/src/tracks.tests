// Page tests for the tracks of highs and lows.
import test_tabs { BrowserTab, css }
import ./driving { draw, notices, numbers, open_with, readings, show_hour }
import ./rules/samples { high, low, sent }

with test_tabs

fn tip(tab: BrowserTab, kind: Str = "low") -> List<F64> {
  numbers(tab, ".tracks .{kind} .head", "transform")[..2]
}

fn refusal(hour: Int) -> Text {
  "That would bring two highs or lows under 360 km apart at +{hour} h."
}

test "an arrow shows what's left of a track" {
  tab = open_with([sent(low(300, 400), 780, 400), high(900, 700)])
  expect tab.count(css(".map .track")) == 1 and tab.is_visible("track to +24 h")
  expect numbers(tab, ".map .shaft", "d") == [332.0, 400.0, 768.0, 400.0]
  expect numbers(tab, ".map .head", "transform") == [780.0, 400.0, 0.0]
  show_hour(tab, 6)
  expect numbers(tab, ".map .shaft", "d") == [452.0, 400.0, 768.0, 400.0]
  show_hour(tab, 24)
  expect tab.count(css(".map .track")) == 0
}

test "a dragged center leaves its track's end alone, and stops short of a clash at a later hour" {
  tab = open_with([sent(low(300, 100), 900, 400), high(600, 400)])
  draw(tab, [(300, 100), (300, 200), (300, 400)])
  expect numbers(tab, ".center.low", "transform") == [300.0, 200.0] and tip(tab) == [900.0, 400.0]
  expect notices(tab).is_empty()

  // The arrows stop too, and say why.
  tab.press("shift+down")
  expect numbers(tab, ".center.low", "transform") == [300.0, 200.0]
    and notices(tab) == [refusal(11)]
}

test "a center can't be drawn in another's way, and the notice gives the first hour" {
  tab = open_with([sent(low(300, 400), 900, 400)])
  draw(tab, [(600, 400)])
  expect notices(tab) == [refusal(9)] and readings(tab) == ["L 989"] and tab.is_disabled("Undo")
}

test "a file whose tracks come too close is refused" {
  tab = open_with([sent(low(300, 400), 510, 400), high(600, 400)])
  text = tab.stored(:local, "chart") else ""
  tab.add_file("close.json", "application/json", text.replace(`"x":510`, `"x":511`).bytes)
  tab.type("Open file", "close.json")
  expect notices(tab) == ["close.json isn't a chart that this page saved."]
  expect tip(tab) == [510.0, 400.0]
}
