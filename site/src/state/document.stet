// Editing the chart that's open: what's selected, each change, Undo and Redo. kept_chart.stet does
// the saving.
import ../rules/chart { Chart }
import ../rules/marks { Mark }
import ../rules/steps
import ./kept_chart
import ./pen

// While a mark is being dragged, the page shows `draft`, and `settled` is as it was before.
pub live settled = kept_chart.chart
var draft: Chart? = none
pub live chart = @draft else @settled
pub live unit = @chart.unit()

pub live can_undo = kept_chart.history.can_undo()
pub live can_redo = kept_chart.history.can_redo()

pub var selected: Mark? = none

// The control that made the latest change, if it's one whose changes come in bursts.
var last_control: Text? = none

// Makes a change as one step for Undo. Changes in a row from the same `control`, such as a slider
// or a text field, count as one step together. Returns false if another tab's chart took its place.
pub fn commit(take changed: Chart, control: Str? = none) -> ignorable Bool {
  pen.cancel()
  if changed == @settled { return true }

  kept_chart.change(history => {
    if control is none or control != @last_control { history.record(steps.of(@settled)) }
    @last_control = control
    changed
  })
}

// The same, for a change after which the selection would be some other mark, or none at all.
pub fn replace(take changed: Chart) -> ignorable Bool {
  let_go()
  commit(changed)
}

// The next change will be a step of its own, whichever control makes it.
pub fn end_step() { @last_control = none }

pub fn preview(take changed: Chart?) { @draft = changed }

pub fn select(mark: Mark?) {
  @selected = mark
  end_step()
}

pub fn remove_selected() {
  mark = @selected else return
  var changed = @settled
  marks.remove(edit changed, mark)
  replace(changed)
}

// Undo takes back the latest step, even if that's another tab's.
pub fn undo_step() {
  let_go()
  kept_chart.change(history => {
    var step = steps.of(@settled)
    if history.undo(edit step) { step.chart } else { none }
  }, suits_any_chart: true)
}

pub fn redo_step() {
  let_go()
  kept_chart.change(history => {
    var step = steps.of(@settled)
    if history.redo(edit step) { step.chart } else { none }
  })
}

// Drops the gesture and the selection. A mark is a position in a list, so nothing may hold one
// while the whole chart is replaced.
pub fn let_go() {
  pen.cancel()
  select(none)
}
