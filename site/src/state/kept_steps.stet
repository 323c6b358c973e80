// Keeps the latest steps for Undo in the browser. They have a key of their own, so that nothing
// that goes wrong with them can harm the chart.
import ../rules/chart { Chart }
import ../rules/steps { History }

const storage_key = "steps"
const max_steps = 20

// The steps that led to the kept chart, if there are any.
pub fn load(kept: Chart?, saved_before: Moment? = none) -> History {
  chart = kept else return steps.no_history()
  text = Storage.get(:unsent, storage_key) else return steps.no_history()
  steps.unpack(text, chart, packed_before: saved_before) else steps.no_history()
}

// Keeps fewer if there's no room for them all.
pub fn save(history: History, chart: Chart) {
  var count: Size = max_steps
  while count > 0 {
    if Storage.set(:unsent, storage_key, steps.pack(history, chart, count, Clock.now())) { return }
    count /= 2
  }

  _ = Storage.set(:unsent, storage_key, none)
}

// Gives the steps' room to a chart that didn't fit. If it still isn't saved, they go back.
pub fn make_room(save_chart: fn() -> Bool) {
  text = Storage.get(:unsent, storage_key) else return
  _ = Storage.set(:unsent, storage_key, none)
  if not save_chart() { _ = Storage.set(:unsent, storage_key, text) }
}
