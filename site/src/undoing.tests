// Page tests that Undo outlasts a reload.
import test_tabs { BrowserTab, open_tab }
import ./driving { circle, draw, open_with, readings }

with test_tabs

// The whole chart that's open, as a file holds it.
fn chart(tab: BrowserTab) -> Text {
  tab.click("Save file")
  files = tab.downloads()
  files[files.size - 1].text()
}

test "an island and its town come back after Invent another and a reload" {
  set_time_limit(2m)
  tab = open_with([])
  sea = chart(tab)
  tab.click("Land")
  circle(tab, 600, 400, 120.0)
  island = chart(tab)
  tab.click("Town")
  draw(tab, [(600, 400)])
  settled = chart(tab)
  expect sea != island and island != settled

  for _ in 0..3 { tab.click("Invent another") }
  tab.reload()
  expect tab.is_enabled("Undo") and tab.is_disabled("Redo")
  for _ in 0..3 { tab.click("Undo") }
  expect chart(tab) == settled
  tab.click("Undo")
  expect chart(tab) == island

  tab.reload()
  tab.click("Undo")
  expect chart(tab) == sea and tab.is_disabled("Undo")
}
