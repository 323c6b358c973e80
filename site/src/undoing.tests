// Page tests that Undo outlasts a reload.
import json
import random
import test_tabs { BrowserTab, css, open_tab }
import ./driving { circle, draw, open_with, readings, surface }
import ./rules/samples { low }
import ./rules/scenes

with test_tabs

// The whole chart that's open, as a file holds it.
fn chart(tab: BrowserTab) -> Text {
  tab.click("Save file")
  files = tab.downloads()
  files[files.size - 1].text()
}

test "an island and its town come back after Invent another and a reload" {
  set_time_limit(2m)
  tab = open_with([])
  sea = chart(tab)
  tab.click("Land")
  circle(tab, 600, 400, 120.0)
  island = chart(tab)
  tab.click("Town")
  draw(tab, [(600, 400)])
  settled = chart(tab)
  expect sea != island and island != settled

  for _ in 0..3 { tab.click("Invent another") }
  tab.reload()
  expect tab.is_enabled("Undo") and tab.is_disabled("Redo")
  for _ in 0..3 { tab.click("Undo") }
  expect chart(tab) == settled
  tab.click("Undo")
  expect chart(tab) == island

  tab.reload()
  tab.click("Undo")
  expect chart(tab) == sea and tab.is_disabled("Undo")
}

type Change =
  | draw
  | nudge
  | slide
  | rename
  | switch
  | invent
  | open_file
  | example
  | clear_weather
  | clear_land

fn make(change: Change, tab: BrowserTab) {
  match change {
    :draw => for key in ["t", "shift+left", "enter"] { tab.press_in(surface, key) }
    :nudge => for key in ["n", "right", "down"] { tab.press_in(surface, key) }
    :slide => {
      tab.press_in(surface, "n")
      if tab.count(css("[type=range]")) > 0 {
        for strength in ["7", "44", "31"] { tab.type("Strength", strength) }
      }
    }
    :rename => tab.type("Country's name", "Å\"🌧")
    :switch => tab.click("Southern")
    :invent => tab.click("Invent another")
    :open_file => {
      tab.add_file("first.json", "application/json", json.encode(scenes.first_chart()).bytes)
      tab.type("Open file", "first.json")
    }
    :example => for button in ["Examples", "Tropical cyclone"] { tab.click(button) }
    :clear_weather => if tab.is_enabled("Clear the weather") { tab.click("Clear the weather") }
    :clear_land => if tab.is_enabled("Clear the land") { tab.click("Clear the land") }
  }

  tab.press_in(surface, "escape")
}

// The model is a list of every chart so far, which a reload does nothing to.
test "whatever is changed, undone, redone or reloaded, Undo gives the chart that came before" {
  set_time_limit(3m)
  var rng = random.new(each(1, 2, 3)), changes = Change.all[..].sorted_by(it => it.name)
  rng.shuffle(edit changes)
  tab = open_with([low(300, 400)])
  var charts: List<Text> = [chart(tab)]
  for change in changes {
    make(change, tab)
    if chart(tab) != charts[charts.size - 1] { charts.push(chart(tab)) }
    if rng.chance(0.5) { tab.reload() }
    if charts.size > 1 and rng.chance(0.4) {
      tab.click("Undo")
      if rng.chance(0.5) { tab.click("Redo") } else { _ = charts.pop() }
    }

    expect chart(tab) == charts[charts.size - 1]
  }

  tab.reload()
  for earlier in charts[..charts.size - 1].reversed() {
    expect tab.is_enabled("Undo")
    tab.click("Undo")
    if rng.chance(0.3) { tab.reload() }
    expect chart(tab) == earlier
  }

  expect tab.is_disabled("Undo")
}
