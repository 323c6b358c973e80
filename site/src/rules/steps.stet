// The steps that Undo can take back, and the text that they're kept as.
import json
import xxh
import extra/undo
import ./chart { Chart }

// A chart with its JSON, which is made once, since the latest steps are saved at every change.
pub type Step { pub readonly chart: Chart, text: Text }
pub type History = undo.History<Frozen<Step>>

pub fn of(chart: Chart) -> Frozen<Step> { Frozen.of(Step { chart, text: json.encode(chart) }) }

pub fn no_history() -> History { undo.History<Frozen<Step>>.new(max_steps: 200) }

// Its lines are a checksum, the time, and the latest steps that led to the chart, newest first. The
// time tells one save from another.
pub fn pack(history: History, chart: Chart, count: Size, now: Moment) -> Text {
  current = of(chart)
  var rest = copy history, step = copy current, body = "{now.ms()}\n"
  for _ in 0..count {
    if not rest.undo(edit step) { break }
    body.add("{step.text}\n")
  }

  "{checksum(current.text, body)}\n{body}"
}

// Gives none if the text is damaged, or has some other chart's steps.
pub fn unpack(text: Str, chart: Chart) -> History? {
  (sum, some(body)) = text.cut('\n') else return none
  (_, some(lines)) = body.cut('\n') else return none
  if sum != checksum(json.encode(chart), body) { return none }

  var history = no_history()
  for line in lines.lines().reversed() {
    history.record(Frozen.of(Step { chart: try json.try_decode<Chart>(line), text: line }))
  }

  history
}

// Steps that were changed, or that had one missing, could still be read as charts.
fn checksum(chart: Str, body: Str) -> Text {
  "{xxh.xxh32(body.bytes, seed: xxh.xxh32(chart.bytes))}"
}
