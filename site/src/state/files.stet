// Keeping a chart in a file, to share it or to have more than one.
import browser
import json
import widgets/toasts
import ../rules/chart { Chart }
import ./document

// The fullest chart takes under a tenth of this.
const max_bytes = 1_000_000

pub fn save() {
  name = "{document.settled.country.chart_title()}.json"
  Files.download(File([json.encode(document.settled)], name))
}

pub action open(file: File) {
  restart if running

  text = if Files.size(file) <= max_bytes { await Files.read_text(file) } else { none }
  name = Files.name(file)
  opened = json.try_decode<Chart>(text else "")
    else return toasts.show("{name} isn't a chart that this page saved.", kind: :error)

  if opened == document.settled {
    toasts.show("{name} is the chart that's already open.")
  } else if document.replace(opened) {
    toasts.show("Opened {name}. Undo brings back the chart that you had.")
  }
}
