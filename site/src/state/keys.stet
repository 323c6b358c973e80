// What the keyboard does.
import widgets/shortcuts { Command }
import widgets/toasts
import ../rules/marks
import ../rules/plane { Vector }
import ./document
import ./pen { Tool }
import ./timeline

pub type Order = choose(Tool) | next_mark | aim | remove | back_out | undo | redo | help

pub const commands: List<Command<Order>> = Tool.all.map(tool => {
  Command { id: Order.choose(tool), label: tool.title, keys: tool.shortcut }
})
  + [
    Command { id: Order.next_mark, label: "Select the next thing", keys: "n" },
    Command { id: Order.aim, label: "Pick the selected center's place at +24 h", keys: "p" },
    Command { id: Order.remove, label: "Remove what's selected", keys: "delete" },
    Command { id: Order.back_out, label: "Cancel, or select nothing", keys: "escape" },
    Command { id: Order.undo, label: "Undo", keys: "mod+z" },
    Command { id: Order.redo, label: "Redo", keys: "mod+shift+z" },
    Command { id: Order.help, label: "Show these keys", keys: "?" },
  ]

// These work too, but aren't listed.
const synonyms: List<Command<Order>> = [
  Command { id: Order.remove, label: "Remove", keys: "backspace" },
  Command { id: Order.redo, label: "Redo", keys: "mod+y" },
]

var listener = shortcuts.Listener()
pub var shows_help = false

pub fn show_help(is_shown: Bool) { @shows_help = is_shown }

// A key anywhere on the page.
pub fn press(event: KeyEvent) {
  match @listener.press(event, commands + synonyms) else return {
    :choose(tool) => pen.choose(tool)
    :next_mark => select_next()
    :aim => pen.begin_aiming()
    :remove => document.remove_selected()
    :back_out => document.let_go()
    :undo => document.undo_step()
    :redo => document.redo_step()
    :help => @shows_help = true
  }
}

fn select_next() {
  all = marks.all(document.settled)
  if all.is_empty() { return }
  pen.cancel()
  current = all.find_where(mark => mark == document.selected) else -1
  document.select(all[(current + 1) % all.size])
  Window.focus("surface")
}

// A key while the map has the focus. Elsewhere, the arrows and Enter belong to the controls.
pub fn press_on_map(event: KeyEvent) {
  if event.ctrl or event.meta or event.alt { return }
  step = if event.shift { 50.0 } else { 10.0 }
  match event.key {
    "ArrowLeft" => nudge(Vector { x: -step }, event.repeat)
    "ArrowRight" => nudge(Vector { x: step }, event.repeat)
    "ArrowUp" => nudge(Vector { y: -step }, event.repeat)
    "ArrowDown" => nudge(Vector { y: step }, event.repeat)
    "Enter" => if not event.repeat { pen.stamp() }
    " " => if not event.repeat { pen.lower_or_lift() }
    else => return
  }

  event.prevent_default()
}

// The arrows move what's selected, or else the cursor, where Enter and Space draw.
fn nudge(by: Vector, is_repeat: Bool) {
  if not pen.is_held_by_keys and document.selected is some(mark) {
    if not timeline.stay_at_now() { return }
    var moved = document.settled
    match marks.shift(edit moved, mark, by) {
      none => document.commit(moved, control: "arrows")

      // What's in the way at Now is plain to see.
      some(clash) => if clash.hour > 0 and not is_repeat { toasts.show(clash.advice()) }
    }
  } else {
    pen.move_cursor(by)
  }
}
