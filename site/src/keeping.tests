// Page tests that what someone has made isn't lost.
import json
import test_tabs { BrowserTab, css, open_blank_tab }
import ./driving { draw, open_file, open_with, readings }
import ./rules/samples { low }
import ./rules/scenes

with test_tabs

const newer_readings: List<Text> = ["H 1034", "L 995", "L 1005"]

fn newer_chart() -> Text { json.encode(scenes.stage(:summer, scenes.first_chart())) }

// Another tab saves a chart, and this one misses the news, as it can while it's asleep.
fn save_unheard(tab: BrowserTab) { tab.store(:unsent, "chart", newer_chart(), is_heard: false) }

test "a tab that missed another's save doesn't save over it" {
  tab = open_with([low(300, 400)])
  save_unheard(tab)
  tab.click("Southern")
  tab.reload()
  expect readings(tab) == newer_readings
}

type Change = draw | drag | nudge | remove | rename | clear | open_file | undo | redo

fn make(change: Change, tab: BrowserTab) {
  match change {
    :draw => draw(tab, [(900, 400)])
    :drag => draw(tab, [(300, 400), (500, 400)])
    :nudge => for key in ["n", "right"] { tab.press(key) }
    :remove => for key in ["n", "delete"] { tab.press(key) }
    :rename => tab.type("Country's name", "X")
    :clear => tab.click("Clear the weather")
    :open_file => {
      chart = scenes.stage(:cyclone, scenes.first_chart())
      open_file(tab, "cyclone.json", json.encode(chart).bytes)
    }
    :undo => tab.click("Undo")
    :redo => tab.click("Redo")
  }
}

test "whatever a tab that's behind tries, it shows the newer chart, and says why" {
  set_time_limit(2m)
  change = Change.all[each(0..9)]
  tab = open_with([low(300, 400)])
  for button in ["5 hPa", "8 hPa", "Undo"] { tab.click(button) }
  save_unheard(tab)
  make(change, tab)
  expect readings(tab) == newer_readings and tab.is_disabled("Undo") and tab.is_disabled("Redo")
  expect tab.count(css(".highlight")) == 0 and not tab.has_text(css("body"), "Opened")
  expect tab.is_visible("Another tab has changed the chart. Here it is, without your last change.")
  expect tab.stored(:unsent, "chart") == newer_chart()

  // It has caught up, so its next change is kept.
  tab.click("Southern")
  tab.reload()
  expect readings(tab) == newer_readings and tab.has_text(css(".legend"), "Southern")
}

test "changes that couldn't be saved go with the next save, unless that would erase another tab's" {
  has_other_saved = each(false, true)
  tab = open_with([low(300, 400)])
  tab.set_storage_full(true)
  for key in ["n", "delete"] { tab.press(key) }
  tab.set_storage_full(false)
  if has_other_saved { tab.store(:unsent, "chart", newer_chart()) }

  tab.click("Southern")
  tab.reload()
  expect readings(tab) == if has_other_saved { newer_readings[..] } else { [] }
}

test "if storage is emptied under an open chart, the chart stays, and its next change saves it" {
  tab = open_with([low(300, 400)])
  tab.store(:unsent, "chart", none, is_heard: each(true, false))
  expect readings(tab) == ["L 989"]
  tab.click("Southern")
  tab.reload()
  expect readings(tab) == ["L 989"] and tab.has_text(css(".legend"), "Southern")
}

test "a chart that an earlier version of the page kept opens, and can be changed and changed back" {
  tab = open_blank_tab()
  tab.store(:local, "chart", newer_chart())
  tab.visit("/")
  expect readings(tab) == newer_readings and tab.count(css(".balloon")) == 0

  for button in ["Clear the weather", "Undo"] { tab.click(button) }
  tab.reload()
  expect readings(tab) == newer_readings
  tab.click("Clear the weather")
  tab.reload()
  expect readings(tab).is_empty() and tab.stored(:local, "chart") == newer_chart()
}

const unreadable_notice = "The chart that this browser kept couldn't be read, so this is another."

test "someone whose saved chart can't be read is told so" {
  tab = open_blank_tab()
  tab.store(:local, "chart", "\{nonsense")
  tab.visit("/")
  expect tab.is_visible(unreadable_notice)
}

test "the notice shows just when the latest saved chart can't be read, and until one is saved" {
  set_time_limit(2m)
  (good, bad) = (newer_chart(), newer_chart().replace(`"interval":4`, `"interval":3`))
  texts: List<Text?> = [none, good, bad]
  (legacy, current) = (texts[each(0..3)], texts[each(0..3)])
  tab = open_blank_tab()
  tab.store(:local, "chart", legacy)
  tab.visit("/")
  tab.store(:unsent, "chart", current)
  tab.reload()
  expect tab.is_visible(unreadable_notice) == ((current else legacy else good) == bad)

  // The text that couldn't be read is never erased.
  tab.click("Southern")
  tab.reload()
  expect not tab.is_visible(unreadable_notice) and tab.has_text(css(".legend"), "Southern")
  expect tab.stored(:local, "chart") == legacy
  expect current != bad or tab.stored(:unsent, "chart.unread") == bad
}

test "trouble with storage isn't blamed on another tab, and doesn't stop the drawing" {
  set_time_limit(2m)
  trouble = each("full", "damaged", "damaged unheard")
  tab = open_with([low(300, 400)])
  if each(false, true) { tab.click("2 hPa") }
  if trouble == "full" {
    tab.set_storage_full(true)
  } else {
    tab.store(:unsent, "chart", "\{nonsense", is_heard: trouble == "damaged")
  }

  tab.type("Country's name", "Å\"🌧")
  for button in ["Southern", "10 hPa", "Undo"] { tab.click(button) }
  tab.set_storage_full(false)
  tab.click("5 hPa")
  expect not tab.has_text(css("body"), "Another tab")
  tab.reload()
  expect readings(tab) == ["L 989"] and tab.value("Country's name") == "Å\"🌧"
  expect tab.is_visible("Lines every 5 hPa · Southern hemisphere")
}
