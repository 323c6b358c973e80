// The chart that's open, its history, and what's selected on it.
import storage
import extra/undo
import ../rules/chart { Chart }
import ../rules/marks { Mark }
import ../rules/scenes
import ./pen

live saved = storage.slot("chart", scenes.first_chart(), on.outside_change: take_saved())

// While a mark is being dragged, the page shows `draft`, and `settled` is as it was before.
pub var settled = @saved.value
var draft: Chart? = none
pub live chart = @draft else @settled

pub var selected: Mark? = none
pub var history = undo.History<Chart>.new(max_steps: 200)

// The control that made the latest change, if it's one whose changes come in bursts.
var last_control: Text? = none

pub fn is_first_visit() -> Bool { @saved.found is none }

// Makes a change as one step for Undo. Changes in a row from the same `control`, such as a slider
// or a text field, count as one step together.
pub fn commit(take changed: Chart, control: Str? = none) {
  pen.cancel()
  if changed == @settled { return }
  if control is none or control != @last_control { @history.record(@settled) }
  @last_control = control
  @settled = changed
  @saved.set(@settled)
}

// The same, for a change after which the selection would be some other mark, or none at all.
pub fn replace(take changed: Chart) {
  let_go()
  commit(changed)
}

pub fn preview(take changed: Chart?) { @draft = changed }

pub fn select(mark: Mark?) {
  @selected = mark
  @last_control = none
}

pub fn remove_selected() {
  mark = @selected else return
  var changed = @settled
  marks.remove(edit changed, mark)
  replace(changed)
}

pub fn undo_step() {
  let_go()
  if @history.undo(edit @settled) { @saved.set(@settled) }
}

pub fn redo_step() {
  let_go()
  if @history.redo(edit @settled) { @saved.set(@settled) }
}

// Another tab has saved. The history goes too, or Undo would erase that tab's work.
fn take_saved() {
  let_go()
  @history.clear()
  @settled = @saved.value
}

// Drops the gesture and the selection. A mark is a position in a list, so nothing may hold one
// while the whole chart is replaced.
pub fn let_go() {
  pen.cancel()
  select(none)
}
