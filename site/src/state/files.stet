// Keeping a chart in a file, to share it or to have more than one.
import browser
import json
import widgets/toasts
import ../rules/chart { Chart }
import ./document

// The fullest chart takes under a tenth of this.
const max_bytes = 1_000_000

pub fn save() {
  name = "{document.settled.country.chart_title()}.json"
  Files.download(File([json.encode(document.settled)], name))
}

pub action open(file: File) {
  restart if running

  text = if Files.size(file) <= max_bytes { await Files.read_text(file) } else { none }
  if json.try_decode<Chart>(text else "") is some(opened) {
    if not document.replace(opened) { return }
    toasts.show("Opened {Files.name(file)}. Undo brings back the chart that you had.")
  } else {
    toasts.show("{Files.name(file)} isn't a chart that this page saved.", kind: :error)
  }
}
