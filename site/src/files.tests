// Page tests for starting afresh, and for files and storage.
import json
import test_tabs { css, open_blank_tab, open_tab }
import ./driving { chart_with, notices, numbers, open_file, open_with, readings }
import ./rules/samples { front, high, low }

with test_tabs

test "an example replaces the weather, is mirrored in the south, and can be cleared" {
  tab = open_with([low(300, 300)])
  tab.click("Southern")
  tab.click("Examples")
  tab.click("Tropical cyclone")
  expect readings(tab) == ["L 963", "H 1026", "H 1021"]
  expect numbers(tab, ".center.low", "transform") == [760.0, 220.0]

  tab.click("Clear the weather")
  expect readings(tab).is_empty() and tab.count(css(".isobars path")) == 0
  expect tab.is_disabled("Clear the weather")
}

test "a saved file opens as the same chart in another browser" {
  tab = open_with([low(300, 300)], fronts: [front(:warm, [(300, 300), (600, 400)])])
  tab.type("Country's name", "Oz")
  tab.click("5 hPa")
  tab.click("Save file")
  file = tab.downloads()[0]
  expect file.name == "The weather over Oz.json"

  other = open_tab("/", browser: "school")
  open_file(other, file.name, file.body)
  expect other.is_visible("The weather over Oz") and readings(other) == ["L 989"]
  expect other.stored(:unsent, "chart") == file.text()
  expect tab.stored(:unsent, "chart") == file.text()
  other.click("Undo")
  expect readings(other).size == 4
}

test "opening the chart that's already open doesn't promise anything of Undo" {
  tab = open_with([low(300, 300)])
  tab.click("Southern")
  tab.click("Save file")
  open_file(tab, "same.json", tab.downloads()[0].body)
  expect not tab.has_text(css("body"), "Undo brings back")
  expect tab.is_visible("same.json is the chart that's already open.")
}

test "Undo is offered just when a file changes the chart, and it then brings back what was there" {
  tab = open_with([low(300, 300)])
  for button in ["Save file", "Southern", "Save file"] { tab.click(button) }
  before = tab.stored(:unsent, "chart")
  files = tab.downloads().map(file => file.text()) + ["\{}"]
  open_file(tab, "any.json", files[each(0..3)].bytes)

  is_offered = tab.has_text(css("body"), "Undo brings back")
  expect is_offered == (tab.stored(:unsent, "chart") != before)
  if is_offered { tab.click("Undo") }
  expect tab.stored(:unsent, "chart") == before
}

test "a file that breaks a rule is refused, and the chart is left alone" {
  tab = open_with([low(300, 300)])
  good = tab.stored(:local, "chart") else ""
  expect good.contains(`"interval":4`)
  open_file(tab, "odd.json", good.replace(`"interval":4`, `"interval":0`).bytes)
  expect tab.is_visible("odd.json isn't a chart that this page saved.")
  expect readings(tab) == ["L 989"] and tab.is_disabled("Undo")
}

test "a file of a million bytes opens, and one that's a byte longer doesn't" {
  tab = open_with([low(300, 300)])
  text = json.encode(chart_with([high(900, 500)]))
  open_file(tab, "big.json", text.pad_end(1_000_001).bytes)
  expect notices(tab) == ["big.json isn't a chart that this page saved."]
  expect readings(tab) == ["L 989"] and tab.is_disabled("Undo")

  open_file(tab, "full.json", text.pad_end(1_000_000).bytes)
  expect readings(tab) == ["H 1037"]
}

test "damaged storage gives the first chart, and full storage doesn't stop the drawing" {
  tab = open_blank_tab()
  tab.store(:local, "chart", "\{nonsense")
  tab.visit("/")
  expect readings(tab).size == 4
  tab.set_storage_full(true)
  tab.click("Clear the weather")
  expect readings(tab).is_empty()
}
