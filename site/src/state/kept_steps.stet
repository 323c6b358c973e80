// Keeps the latest steps for Undo in the browser. They have a key of their own, so that nothing
// that goes wrong with them can harm the chart.
import ../rules/chart { Chart }
import ../rules/steps { History }

pub const storage_key = "steps"
const max_steps = 20

// The text that this tab last saved or loaded.
var known: Text? = none

// The steps that led to a chart, if any are kept that this tab doesn't know of.
pub fn load_new(chart: Chart) -> History? {
  text = try Storage.get(:unsent, storage_key)
  if text == @known { return none }
  history = try steps.unpack(text, chart)
  @known = text
  history
}

// Keeps fewer if there's no room for them all.
pub fn save(history: History, chart: Chart) {
  var count: Size = max_steps
  while count > 0 {
    @known = steps.pack(history, chart, count, Clock.now())
    if Storage.set(:unsent, storage_key, @known) { return }
    count /= 2
  }

  _ = Storage.set(:unsent, storage_key, none)
}

// Gives the steps' room to a chart that didn't fit. If it still isn't saved, they go back.
pub fn make_room(save_chart: fn() -> Bool) {
  text = Storage.get(:unsent, storage_key) else return
  _ = Storage.set(:unsent, storage_key, none)
  if not save_chart() { _ = Storage.set(:unsent, storage_key, text) }
}
