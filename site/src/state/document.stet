// The chart that's open, its history, and what's selected on it.
import storage
import widgets/toasts
import ../rules/chart { Chart }
import ../rules/marks { Mark }
import ../rules/scenes
import ../rules/steps
import ./kept_steps
import ./pen

// `:unsent` outlasts a crash. Until something is saved there, the page shows the chart that its
// earlier versions kept in `:local`, or else the first chart.
live legacy = storage.slot("chart", scenes.first_chart())
var stand_in = @legacy.value
live saved = storage.slot("chart", @stand_in, area: :unsent, on.outside_change: take_saved())

// While a mark is being dragged, the page shows `draft`, and `settled` is as it was before.
pub var settled = @saved.value
var draft: Chart? = none
pub live chart = @draft else @settled
pub live unit = @chart.unit()

pub var selected: Mark? = none

// All tabs share the steps. They're saved just after their chart, and so are heard of after it.
pub var history = steps.no_history()
live saved_steps = storage.watch(kept_steps.storage_key, on.outside_change: take_steps())
task load_steps { take_steps() }

// The control that made the latest change, if it's one whose changes come in bursts.
var last_control: Text? = none

pub fn is_first_visit() -> Bool { @saved.found is none and @legacy.found is none }

task report_unreadable {
  if @saved.is_unreadable or (@saved.found is none and @legacy.is_unreadable) {
    toasts.show(
      "The chart that this browser kept couldn't be read, so this is another.",
      kind: :error,
      duration: 0s,
    )
  }
}

// Makes a change as one step for Undo. Changes in a row from the same `control`, such as a slider
// or a text field, count as one step together. Returns false if another tab's chart took its place.
pub fn commit(take changed: Chart, control: Str? = none) -> ignorable Bool {
  pen.cancel()
  if changed == @settled { return true }
  if catch_up() {
    report_behind()
    return false
  }

  if control is none or control != @last_control { @history.record(steps.of(@settled)) }
  @last_control = control
  settle(changed)
}

// The same, for a change after which the selection would be some other mark, or none at all.
pub fn replace(take changed: Chart) -> ignorable Bool {
  let_go()
  commit(changed)
}

pub fn preview(take changed: Chart?) { @draft = changed }

pub fn select(mark: Mark?) {
  @selected = mark
  @last_control = none
}

pub fn remove_selected() {
  mark = @selected else return
  var changed = @settled
  marks.remove(edit changed, mark)
  replace(changed)
}

pub fn undo_step() {
  let_go()

  // The latest step may be in a save that this tab has missed.
  was_behind = catch_up()
  var earlier = steps.of(@settled)
  if @history.undo(edit earlier) { settle(earlier.chart) } else if was_behind { report_behind() }
}

pub fn redo_step() {
  let_go()
  if catch_up() { return report_behind() }
  var later = steps.of(@settled)
  if @history.redo(edit later) { settle(later.chart) }
}

// Every change is saved here. Another tab may have saved just now, so a change only replaces
// the chart that it was made from, or the stand-in for empty storage.
fn settle(take changed: Chart) -> ignorable Bool {
  replaceable = [@settled, @stand_in]
  is_kept = @saved.change(it => {
    if not replaceable.has(it) { return false }
    it = copy changed
    true
  })

  if is_kept {
    @settled = changed
    if @saved.has_failed { kept_steps.make_room(() => save_again()) }
    if not @saved.has_failed { kept_steps.save(@history, @settled) }
  } else {
    take_saved()
    report_behind()
  }

  is_kept
}

fn report_behind() {
  toasts.show("Another tab has changed the chart. Here it is, without your last change.")
}

// Takes in whatever this tab has missed, and says whether that changed the chart.
fn catch_up() -> Bool {
  shown = copy @settled
  @saved.read_again()
  take_steps()
  @settled != shown
}

// Unlike `set`, this can't save over a chart that another tab has saved meanwhile.
fn save_again() -> Bool {
  @saved.change(_ => {})
  not @saved.has_failed
}

// Another tab has saved, or what a crash took has come back. This tab's steps led to some other
// chart, so they go. If storage has only been emptied, the open chart is the one copy that's left,
// so it stays.
fn take_saved() {
  newer = @saved.found else return
  if newer != @settled {
    let_go()
    @settled = newer
    @history = steps.no_history()
  }

  take_steps()
}

// The same chart can have new steps, as when another tab has changed it and changed it back.
fn take_steps() {
  @history = kept_steps.load_new(@settled) else return
  @last_control = none
}

// Drops the gesture and the selection. A mark is a position in a list, so nothing may hold one
// while the whole chart is replaced.
pub fn let_go() {
  pen.cancel()
  select(none)
}
