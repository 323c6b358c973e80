// The steps that Undo can take back, and the text that they're kept as.
import json
import xxh
import extra/undo
import ./chart { Chart }

// A chart with its JSON, which is made once, since the latest steps are saved at every change.
pub type Step { pub readonly chart: Chart, text: Text }
pub type History = undo.History<Frozen<Step>>

pub fn of(chart: Chart) -> Frozen<Step> { Frozen.of(Step { chart, text: json.encode(chart) }) }

pub fn no_history() -> History { undo.History<Frozen<Step>>.new(max_steps: 200) }

// The latest steps that led to a chart, one to a line and newest first, under a checksum.
pub fn pack(take history: History, chart: Chart, count: Size) -> Text {
  current = of(chart)
  var step = copy current, lines = ""
  for _ in 0..count {
    if not history.undo(edit step) { break }
    lines.add("{step.text}\n")
  }

  "{checksum(current.text, lines)}\n{lines}"
}

// Gives none if the text is damaged, or if its steps led to some other chart.
pub fn unpack(text: Str, chart: Chart) -> History? {
  (sum, some(lines)) = text.cut('\n') else return none
  if sum != checksum(json.encode(chart), lines) { return none }

  var history = no_history()
  for line in lines.lines().reversed() {
    history.record(Frozen.of(Step { chart: try json.try_decode<Chart>(line), text: line }))
  }

  history
}

// Steps that were changed, or that had one missing, could still be read as charts.
fn checksum(chart: Str, lines: Str) -> Text {
  "{xxh.xxh32(lines.bytes, seed: xxh.xxh32(chart.bytes))}"
}
