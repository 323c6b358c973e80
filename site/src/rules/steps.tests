import ./scenes { Scene }

const noon = Moment.from_seconds(43_200)

// Four charts in a row, and the history of the last.
fn charts() -> List<Chart> {
  Scene.all.map(scene => scenes.stage(scene, scenes.first_chart()))
}

fn history_of(all: [Chart]) -> History {
  var history = no_history()
  for chart in all[..all.size - 1] { history.record(of(chart)) }
  history
}

// What each press of Undo would give.
fn undone(take history: History, chart: Chart) -> List<Chart> {
  var step = of(chart), found = List<Chart>()
  while history.undo(edit step) { found.push(step.chart) }
  found
}

test "any charts come back exactly, newest first, up to the count" (
  earlier: [Chart; 3],
  chart: Chart,
  count: u8,
) {
  text = pack(history_of(earlier + [chart]), chart, count % 5, noon)
  history = unpack(text, chart) else panic("it can't be read")
  expect undone(history, chart) == earlier.reversed()[..min(Int(count % 5), 3)]
}

test "a name with a line break in it doesn't split its step" {
  var all = charts()
  all[1].country.name = "a\nb\r\n"
  history = unpack(pack(history_of(all), all[3], 20, noon), all[3]) else panic("it can't be read")
  expect undone(history, all[3]) == all[..3].reversed()
}

test "steps aren't read for another chart, or with any line missing" {
  all = charts()
  text = pack(history_of(all), all[3], 20, noon)
  expect all.map(chart => unpack(text, chart) is not none) == [false, false, false, true]
  for line in text.lines() { expect unpack(text.replace("{line}\n", ""), all[3]) is none }
}

test "steps aren't read if they're cut short, or a byte is changed" {
  all = charts()
  text = pack(history_of(all), all[3], 20, noon)
  for at in 0..text.size by 37 {
    expect unpack(text.first_bytes(at), all[3]) is none
    var bytes = text.into_bytes()
    bytes[at] ^= 1
    expect unpack(bytes.utf8_lossy(), all[3]) is none
  }
}
