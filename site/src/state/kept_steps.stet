// Keeps the latest steps for Undo in the browser. They have a key of their own, so that nothing
// that goes wrong with them can harm the chart.
import ../rules/chart { Chart }
import ../rules/steps { History }

const storage_key = "steps"
const max_steps = 20

pub fn load(chart: Chart?) -> History {
  kept = chart else return steps.no_history()
  steps.unpack(Storage.get(:unsent, storage_key) else "", kept) else steps.no_history()
}

pub fn save(history: History, chart: Chart) {
  _ = Storage.set(:unsent, storage_key, steps.pack(history, chart, max_steps))
}
