// Page tests for Undo: with every kind of change, across reloads and tabs, and when storage is full
// or damaged.
import json
import random
import test_tabs { BrowserTab, css, open_tab, wait }
import ./driving { chart_with, circle, draw, open_chart, open_file, open_with, readings, surface }
import ./rules/samples { low }
import ./rules/scenes

with test_tabs

// The whole chart, as it's kept.
fn chart(tab: BrowserTab) -> Text {
  tab.stored(:unsent, "chart") else tab.stored(:local, "chart") else panic("no chart is kept")
}

test "an island and its town come back after Invent another and a reload" {
  set_time_limit(2m)
  tab = open_with([])
  sea = chart(tab)
  tab.click("Land")
  circle(tab, 600, 400, 120.0)
  island = chart(tab)
  tab.click("Town")
  draw(tab, [(600, 400)])
  settled = chart(tab)
  expect sea != island and island != settled

  for _ in 0..3 { tab.click("Invent another") }
  tab.reload()
  expect tab.is_enabled("Undo") and tab.is_disabled("Redo")
  for _ in 0..3 { tab.click("Undo") }
  expect chart(tab) == settled
  tab.click("Undo")
  expect chart(tab) == island

  tab.reload()
  tab.click("Undo")
  expect chart(tab) == sea and tab.is_disabled("Undo")
}

type Change =
  | draw
  | nudge
  | slide
  | send
  | rename
  | switch
  | inches
  | invent
  | open_file
  | example
  | clear_weather
  | clear_land

fn make(change: Change, tab: BrowserTab) {
  match change {
    :draw => for key in ["t", "shift+left", "enter"] { tab.press_in(surface, key) }
    :nudge => for key in ["n", "right", "down"] { tab.press_in(surface, key) }
    :slide => {
      tab.press_in(surface, "n")
      if tab.count(css(".current [type=range]")) > 0 {
        for strength in ["7", "44", "31"] { tab.type("Strength", strength) }
      }
    }
    :send => if tab.count(css(".center")) > 0 {
      for key in ["n", "p", "shift+up", "enter"] { tab.press_in(surface, key) }
    }
    :rename => tab.type("Country's name", "Å\"🌧")
    :switch => tab.click("Southern")
    :inches => tab.click("Inches")
    :invent => tab.click("Invent another")
    :open_file => {
      open_file(tab, "first.json", json.encode(scenes.first_chart()).bytes)
    }
    :example => for button in ["Examples", "Tropical cyclone"] { tab.click(button) }
    :clear_weather => if tab.is_enabled("Clear the weather") { tab.click("Clear the weather") }
    :clear_land => if tab.is_enabled("Clear the land") { tab.click("Clear the land") }
  }

  tab.press_in(surface, "escape")
}

// Makes every kind of change, mixed with Undo, Redo and reloads, each in any of the tabs, and then
// undoes them all. The model is one list of the charts so far, which knows nothing of tabs or
// reloads.
fn expect_undo_retraces(tabs: [BrowserTab], seed: Int, reload_chance: F64) {
  var rng = random.new(seed), changes = Change.all[..].sorted_by(it => it.name)
  rng.shuffle(edit changes)
  var charts: List<Text> = [chart(tabs[0])]
  for change in changes {
    tab = any_of(tabs, edit rng)
    make(change, tab)
    if chart(tab) != charts[charts.size - 1] { charts.push(chart(tab)) }
    if rng.chance(reload_chance) { any_of(tabs, edit rng).reload() }
    if charts.size > 1 and rng.chance(0.4) {
      undoing = any_of(tabs, edit rng)
      undoing.click("Undo")
      if rng.chance(0.5) { undoing.click("Redo") } else { _ = charts.pop() }
    }

    expect chart(tab) == charts[charts.size - 1]
  }

  tabs[0].reload()
  for earlier in charts[..charts.size - 1].reversed() {
    tab = any_of(tabs, edit rng)
    expect tab.is_enabled("Undo")
    tab.click("Undo")
    if rng.chance(0.3) { tab.reload() }
    expect chart(tab) == earlier
  }

  expect tabs.all(tab => tab.is_disabled("Undo"))
}

fn any_of(tabs: [BrowserTab], edit rng: random.Rng) -> BrowserTab {
  if tabs.size == 1 { tabs[0] } else { tabs[rng.below(tabs.size)] }
}

test "whatever is changed, undone, redone or reloaded, Undo gives the chart that came before" {
  set_time_limit(3m)
  expect_undo_retraces([open_with([low(300, 400)])], each(1, 2, 3), reload_chance: 0.5)
}

test "whichever of three tabs changes, undoes or reloads, Undo gives the chart that came before" {
  set_time_limit(3m)
  tabs = [open_with([low(300, 400)]), open_tab("/"), open_tab("/")]
  expect_undo_retraces(tabs, each(1, 2, 3), reload_chance: 0.2)
}

// Each of these changes leaves a chart unlike any before it.
fn rename(tab: BrowserTab, number: Int) {
  tab.type("Country's name", "{number}")
  tab.press_in(surface, "escape")
}

test "the latest twenty steps are kept, even when Undo has gone back past some" {
  set_time_limit(3m)
  undone = each(0, 3)
  first = open_with([])
  for number in 1..=25 { rename(first, number) }
  for _ in 0..undone { first.click("Undo") }
  first.close()

  tab = open_tab("/")
  for number in reverse 5 - undone..25 - undone {
    tab.click("Undo")
    expect tab.value("Country's name") == "{number}"
  }
}

test "a slider's drag is one step after a reload, and a drag after that is another" {
  tab = open_with([low(300, 400)])
  for strengths in [["30", "40"], ["10", "20"]] {
    tab.press("n")
    for strength in strengths { tab.type("Strength", strength) }
    tab.reload()
  }

  tab.click("Undo")
  expect readings(tab) == ["L 973"]
  tab.click("Undo")
  expect readings(tab) == ["L 989"] and tab.is_disabled("Undo")
}

// A tab hears of the chart and of its steps one at a time, or not at all if it's asleep. The other
// tab's changes may also leave the chart as this one has it, or as it first had it.
test "however a tab learns of another's changes, none of their steps is lost" {
  set_time_limit(3m)
  (tab, other) = (open_with([]), open_chart(chart_with([]), browser: "other"))
  for it in [tab, other] { rename(it, 1) }
  last = each("3", "1", "Nowhere")
  for name in ["2", last] {
    other.type("Country's name", name)
    other.press_in(surface, "escape")
  }

  is_heard = each(true, false)
  for key in each(["chart", "steps"], ["steps", "chart"]) {
    tab.store(:unsent, key, other.stored(:unsent, key), is_heard: is_heard)
  }

  // A tab that's behind drops a change, and then shows the newer chart.
  if each(false, true) {
    tab.click("Southern")
    if chart(tab).contains("south") { tab.click("Undo") }
    expect chart(tab) == chart(other)
  }

  for name in ["2", "1", "Nowhere"] {
    tab.click("Undo")
    expect tab.value("Country's name") == name
  }

  expect tab.is_disabled("Undo")
}

test "typing in one tab isn't part of the same step as typing before another tab's change" {
  (first, second) = (open_with([]), open_tab("/"))
  first.type("Country's name", "A")
  second.type("Country's name", "B")
  first.type("Country's name", "C")
  for name in ["B", "A", "Nowhere"] {
    second.click("Undo")
    expect first.value("Country's name") == name
  }
}

test "what one tab clears comes back, after another tab's change" {
  set_time_limit(3m)
  tabs = [open_chart(scenes.first_chart()), open_tab("/")]
  original = chart(tabs[0])
  tabs[0].click("Clear the weather")
  cleared = chart(tabs[0])
  tabs[1].click("Arrows")

  (one, other) = each((0, 0), (1, 1), (0, 1), (1, 0))
  if each(false, true) { tabs[one].reload() }
  tabs[one].click("Undo")
  expect chart(tabs[one]) == cleared and tabs.all(tab => readings(tab).is_empty())
  tabs[other].click("Undo")
  expect chart(tabs[other]) == original and tabs.all(tab => readings(tab).size == 4)
}

test "after two tabs take turns at 24 changes, twenty presses of Undo in either give the fourth" {
  set_time_limit(3m)
  tabs = [open_with([]), open_tab("/")]
  for number in 1..=24 { rename(tabs[number % 2], number) }
  tab = tabs[each(0, 1)]
  for _ in 0..20 { tab.click("Undo") }
  expect tabs.all(it => it.value("Country's name") == "4")
}

test "a tab that's behind leaves the other's steps alone" {
  tab = open_with([])
  for number in 1..=2 { rename(tab, number) }
  (newer, its_steps) = (chart(tab), tab.stored(:unsent, "steps"))
  tab.click("Southern")
  tab.store(:unsent, "chart", newer, is_heard: false)
  tab.store(:unsent, "steps", its_steps, is_heard: false)
  tab.click("5 hPa")
  tab.reload()
  tab.click("Undo")
  expect tab.value("Country's name") == "1"
}

test "a tab that's behind undoes the other's latest step, and Redo gives the other's chart" {
  (tab, other) = (open_with([]), open_chart(chart_with([]), browser: "other"))
  for number in 1..=2 { rename(other, number) }
  rename(tab, 1)
  for key in ["chart", "steps"] {
    tab.store(:unsent, key, other.stored(:unsent, key), is_heard: false)
  }

  tab.click("Undo")
  expect tab.value("Country's name") == "1" and tab.count(css(".toast")) == 0
  tab.click("Redo")
  expect chart(tab) == chart(other)
}

test "steps that are damaged, or aren't this chart's, leave the chart open with Undo off" {
  set_time_limit(2m)
  tab = open_with([low(300, 400)])
  rename(tab, 1)
  stale = tab.stored(:unsent, "steps")
  rename(tab, 2)
  good = tab.stored(:unsent, "steps") else panic("no steps are kept")
  spoiled: List<Text?> = [none, "", "\{nonsense", good.replace(`"x":300`, `"x":301`), stale]
  tab.store(:unsent, "steps", spoiled[each(0..5)])
  tab.reload()
  expect tab.value("Country's name") == "2" and readings(tab) == ["L 989"]
  expect tab.is_disabled("Undo") and tab.count(css(".toast, [role=alert]")) == 0

  rename(tab, 3)
  tab.reload()
  tab.click("Undo")
  expect tab.value("Country's name") == "2" and tab.is_disabled("Undo")
}

test "changes that couldn't be saved are each a step, once a later one is saved" {
  tab = open_with([])
  rename(tab, 1)
  tab.set_storage_full(true)
  for number in 2..=3 { rename(tab, number) }
  tab.set_storage_full(false)
  rename(tab, 4)
  tab.reload()
  for name in ["3", "2", "1", "Nowhere"] {
    tab.click("Undo")
    expect tab.value("Country's name") == name
  }
}

test "a tab that couldn't save, and then missed another's save, harms neither chart nor steps" {
  tab = open_with([])
  for number in 1..=2 { rename(tab, number) }
  (newer, its_steps) = (chart(tab), tab.stored(:unsent, "steps"))
  rename(tab, 3)
  tab.set_storage_full(true)
  rename(tab, 4)
  tab.set_storage_full(false)
  tab.store(:unsent, "chart", newer, is_heard: false)
  tab.store(:unsent, "steps", its_steps, is_heard: false)
  tab.click("Southern")
  expect chart(tab) == newer and tab.stored(:unsent, "steps") == its_steps
}
