// Page tests for the tracks of highs and lows.
import test_tabs { BrowserTab, css, open_tab }
import ./driving {
  draw, hold, notices, numbers, open_file, open_with, readings, show_hour, surface,
}
import ./rules/samples { high, low, sent }

with test_tabs

fn tip(tab: BrowserTab, kind: Str = "low") -> List<F64> {
  numbers(tab, ".tracks .{kind} .head", "transform")[..2]
}

fn refusal(hour: Int) -> Text {
  "That would bring two highs or lows under 360 km apart at +{hour} h."
}

test "an arrow shows what's left of a track" {
  tab = open_with([sent(low(300, 400), 780, 400), high(900, 700)])
  expect tab.count(css(".map .track")) == 1 and tab.is_visible("track to +24 h")
  expect numbers(tab, ".map .shaft", "d") == [332.0, 400.0, 768.0, 400.0]
  expect numbers(tab, ".map .head", "transform") == [780.0, 400.0, 0.0]
  show_hour(tab, 6)
  expect numbers(tab, ".map .shaft", "d") == [452.0, 400.0, 768.0, 400.0]
  show_hour(tab, 24)
  expect tab.count(css(".map .track")) == 0
}

test "a dragged center leaves its track's end alone, and stops short of a clash at a later hour" {
  tab = open_with([sent(low(300, 100), 900, 400), high(600, 400)])
  draw(tab, [(300, 100), (300, 200), (300, 400)])
  expect numbers(tab, ".center.low", "transform") == [300.0, 200.0] and tip(tab) == [900.0, 400.0]
  expect notices(tab).is_empty()

  // The arrows stop too, and say why.
  tab.press("shift+down")
  expect numbers(tab, ".center.low", "transform") == [300.0, 200.0]
    and notices(tab) == [refusal(11)]
}

test "a center can't be drawn in another's way, and the notice gives the first hour" {
  tab = open_with([sent(low(300, 400), 900, 400)])
  draw(tab, [(600, 400)])
  expect notices(tab) == [refusal(9)] and readings(tab) == ["L 989"] and tab.is_disabled("Undo")
}

test "a file whose tracks come too close is refused" {
  tab = open_with([sent(low(300, 400), 510, 400), high(600, 400)])
  text = tab.stored(:local, "chart") else ""
  open_file(tab, "close.json", text.replace(`"x":510`, `"x":511`).bytes)
  expect notices(tab) == ["close.json isn't a chart that this page saved."]
  expect tip(tab) == [510.0, 400.0]
}

const pick = "Pick its place at +24 h"
const take_place = "Take away its place at +24 h"

fn send(tab: BrowserTab, from: (Int, Int), to: (Int, Int)) {
  draw(tab, [from])
  tab.click(pick)
  draw(tab, [to])
}

test "a low is given a place and a strength, by the pointer or by the keys, and they're taken away" {
  set_time_limit(2m)
  tab = open_with([low(300, 400)])
  if each(false, true) {
    send(tab, (300, 400), (540, 280))
  } else {
    keys = ["n", "p"] + List.filled(5, "shift+right") + ["left", "shift+up", "shift+up", "up", "up"]
    for key in keys + ["enter"] { tab.press(key) }
  }

  tab.type("Strength at +24 h", "36")
  expect tip(tab) == [540.0, 280.0] and tab.is_visible("977 hPa")
  show_hour(tab, 6)
  expect numbers(tab, ".center", "transform") == [360.0, 370.0] and readings(tab) == ["L 986"]
  tab.click(take_place)
  expect numbers(tab, ".center", "transform") == [300.0, 400.0] and readings(tab) == ["L 986"]
  tab.click("Take away its strength at +24 h")
  expect readings(tab) == ["L 989"] and tab.is_visible("the same")

  for _ in 0..4 { tab.click("Undo") }
  expect tab.is_disabled("Undo") and tab.count(css(".map .track")) == 0
}

test "a track is refused for the first hour that's too close, and so is taking one away" {
  set_time_limit(2m)
  tab = open_with([low(300, 400), high(600, 400)])
  for x in [510, 511, 900] { send(tab, (300, 400), (x, 400)) }
  expect tip(tab) == [510.0, 400.0] and notices(tab) == [refusal(9), refusal(24)]

  send(tab, (600, 400), (600, 700))
  send(tab, (300, 400), (600, 400))
  draw(tab, [(600, 400)])
  tab.click(take_place)
  expect tip(tab) == [600.0, 400.0] and tip(tab, kind: "high") == [600.0, 700.0]
  expect notices(tab).first() == refusal(17)
}

test "the Move tool drags an arrow by its tip, at Now" {
  set_time_limit(2m)
  tab = open_with([sent(low(300, 400), 400, 200), high(600, 400)])
  tab.click("Move")
  draw(tab, [(395, 205), (397, 206)])
  expect tab.is_visible("Make it a high") and tab.is_disabled("Undo")
  draw(tab, [(400, 200), (450, 300), (900, 400)])
  expect notices(tab) == [refusal(9)] and tab.is_disabled("Undo")
  show_hour(tab, 3)
  draw(tab, [(400, 200), (450, 300), (500, 100)])
  expect tab.value("Hour") == "0" and tab.is_disabled("Undo")

  hold(tab, [(400, 200), (500, 100)])
  expect numbers(tab, ".aim .head", "transform")[..2] == [500.0, 100.0]
  tab.pointer_up()
  expect tip(tab) == [500.0, 100.0] and tab.count(css(".aim")) == 0
}

test "picking a place begins at Now, follows the pointer, and can be given up" {
  set_time_limit(2m)
  tab = open_with([low(300, 400), high(900, 400)])
  tab.press("n")
  show_hour(tab, 6)
  tab.click(pick)
  tab.point_at(surface, 500.0, 100.0)
  expect tab.value("Hour") == "0" and numbers(tab, ".aim .head", "transform")[..2] == [500.0, 100.0]
  tab.press(each("escape", "n", "h", "delete"))
  expect tab.count(css(".map .track, .prompt")) == 0
}

test "after a reload at +17 h, one press of Undo takes away just the new track" {
  set_time_limit(2m)
  tab = open_tab("/")
  tab.click("5 hPa")
  before = tab.stored(:unsent, "chart")
  send(tab, (90, 560), (200, 700))
  expect tab.stored(:unsent, "chart") != before
  show_hour(tab, 17)
  tab.reload()
  expect tab.value("Hour") == "0"
  tab.click("Undo")
  expect tab.stored(:unsent, "chart") == before
}
