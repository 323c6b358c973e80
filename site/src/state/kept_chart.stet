// The chart and its steps for Undo, which the browser keeps and all its tabs share.
import storage
import widgets/toasts
import ../rules/chart { Chart }
import ../rules/scenes
import ../rules/steps { History }
import ./document
import ./kept_steps

// `:unsent` outlasts a crash. Until something is saved there, the page shows the chart that its
// earlier versions kept in `:local`, or else the first chart.
live legacy = storage.slot("chart", scenes.first_chart())
var stand_in = @legacy.value
live saved = storage.slot("chart", @stand_in, area: :unsent, on.outside_change: take_chart())

// The steps are saved just after their chart, and so are heard of after it.
live saved_steps = storage.watch(kept_steps.storage_key, on.outside_change: take_steps())
task load_steps { take_steps() }

// This tab's own copies. They're ahead of storage if a save has failed, and behind it if this tab
// has missed another's save.
pub var chart = @saved.value
pub var history = steps.no_history()

pub fn is_first_visit() -> Bool { @saved.found is none and @legacy.found is none }

task report_unreadable {
  if @saved.is_unreadable or (@saved.found is none and @legacy.is_unreadable) {
    toasts.show(
      "The chart that this browser kept couldn't be read, so this is another.",
      kind: :error,
      duration: 0s,
    )
  }
}

// Takes a step, which moves the history and gives the next chart if there is one, and saves both.
// Says whether that was done.
//
// Every change comes through here, and nothing else deals with being behind another tab. A tab
// that's behind takes the newer chart, and drops its step unless that `suits_any_chart`.
pub fn change(step: fn(edit History) -> Chart?, suits_any_chart: Bool = false) -> ignorable Bool {
  var is_behind = catch_up()
  if (suits_any_chart or not is_behind) and step(edit @history) is some(next) {
    if save(next) { return true }

    // Another tab has saved since the catching up.
    take_chart()
    is_behind = true
  }

  if is_behind {
    toasts.show("Another tab has changed the chart. Here it is, without your last change.")
  }

  false
}

// Takes in whatever this tab has missed, and says whether that changed the chart.
fn catch_up() -> Bool {
  before = copy @chart
  @saved.read_again()
  take_steps()
  @chart != before
}

// A chart only replaces the one that it was made from, or the stand-in for empty storage. Returns
// false if storage has some other chart. If it's merely full, the chart changes in this tab alone.
fn save(take next: Chart) -> Bool {
  replaceable = [@chart, @stand_in]
  is_replaced = @saved.change(it => {
    if not replaceable.has(it) { return false }
    it = copy next
    true
  })

  if not is_replaced { return false }
  @chart = next
  if @saved.has_failed { kept_steps.make_room(() => save_again()) }
  if not @saved.has_failed { kept_steps.save(@history, @chart) }
  true
}

// Unlike `set`, this can't save over a chart that another tab has saved meanwhile.
fn save_again() -> Bool {
  @saved.change(_ => {})
  not @saved.has_failed
}

// Another tab has saved, or what a crash took has come back. This tab's steps led to some other
// chart, so they go. If storage has only been emptied, the open chart is the one copy that's left,
// so it stays.
fn take_chart() {
  newer = @saved.found else return
  if newer != @chart {
    document.let_go()
    @chart = newer
    @history = steps.no_history()
  }

  take_steps()
}

// The same chart can have new steps, as when another tab has changed it and changed it back.
fn take_steps() {
  @history = kept_steps.load_new(@chart) else return
  document.end_step()
}
