// The chosen tool, and what the pointer or the keys are doing with it.
import ../rules/fronts
import ../rules/gestures { Gesture, Hand, Purpose }
import ../rules/marks { Mark }
import ../rules/plane { Point, Vector }
import ../rules/sketch
import ./document
import ./edits
import ./shown
import ./strokes
import ./timeline

pub table Tool | label: Str | shortcut: Str | title: Str         | hint: Str {
  move         | "Move"     | "v"           | "Move things"      | "Drag anything on the map to move it, or click it to change it."
  low          | "Low"      | "l"           | "Circle a low"     | "Draw a loop on the map. A bigger one makes a deeper storm. Drag an L to move it."
  high         | "High"     | "h"           | "Circle a high"    | "Draw a loop on the map to bring fair weather. Drag an H to move it."
  front        | "Front"    | "f"           | "Draw a front"     | "Try a line right through a low. On Auto, the wind makes it cold or warm."
  balloon      | "Balloon"  | "b"           | "Let a balloon go" | "Click the map. Each one rides the wind for four days."
  land         | "Land"     | "c"           | "Draw a coast"     | "Outline some land, and its bays and hills are filled in. A click makes an island."
  town         | "Town"     | "t"           | "Found a town"     | "Click to place a town, and then name it. Drag one to move it."
}

const stamped_front_length = 308.0

pub var tool = Tool.low
pub var front_kind = fronts.Kind.natural

var gesture: Gesture? = none
pub live is_down = @gesture is not none
pub live is_held_by_keys = @gesture is some(it) and it.hand == :keys
pub live is_picking_place = @gesture is some(it) and it.is_shared()

// Where the pointer is over the map, or where the arrow keys have put it.
pub var cursor: Vector? = none
pub var is_cursor_keyed = false

// What the map shows of a stroke or an aim. A drag shows as the document's draft.
pub data Aim { index: Int, from: Vector, to: Vector }

pub live ink: List<Vector> = if @gesture is some(it) and it.purpose == :draw { it.path } else { [] }

pub live aim: Aim? = if @gesture is some(it) and it.purpose is :aim(index, from) {
  Aim { index, from, to: it.end() }
} else {
  none
}

pub fn choose(chosen: Tool) {
  document.let_go()
  @tool = chosen
}

pub fn choose_front(kind: fronts.Kind) { @front_kind = kind }

fn mark_at(point: Vector) -> Mark? { marks.find(document.chart, shown.weather, point) }

// The mark that a press here would pick up. A front has to be able to start on a low's letter.
pub fn grabbed_at(point: Vector) -> Mark? {
  mark = try mark_at(point)
  match (@tool, mark) {
    (:move, _) | (:low | :high, :center(_)) | (:town, :town(_)) => mark
    else => none
  }
}

// The center whose arrow a press here would pick up by its tip, which is under any letter.
pub fn track_end_at(point: Vector) -> Int? {
  if @tool != :move or mark_at(point) is some(:center(_)) { return none }
  marks.find_track_end(document.chart, point)
}

fn is_weather_tool() -> Bool { @tool is :low | :high | :front }

// Balloons can be let go at any hour. Other tools only go back to Now from a later one.
fn may_draw() -> Bool { @tool == :balloon or timeline.stay_at_now() }

pub fn press(point: Vector, hand: Hand, slip: F64 = 0.0) {
  if @gesture is some(it) and not it.yields_to(hand) { return }
  purpose = if @gesture is some(it) and it.is_shared() { it.purpose } else { start_afresh(point) }
  @gesture = purpose.map(it => Gesture(it, hand, point, slip: slip))
}

// Drops any gesture, selects what a press here picks up, and says what that press is for.
fn start_afresh(point: Vector) -> Purpose? {
  cancel()
  if track_end_at(point) is some(index) {
    document.select(Mark.center(index))
    return Purpose.aim(index, point)
  }

  // No stroke begins at a later hour, so a press on a mark there selects it, as a tap would.
  is_selecting = timeline.picked_hour > 0 and is_weather_tool()
  grabbed = if is_selecting { mark_at(point) } else { grabbed_at(point) }
  if grabbed is not none or @tool == :move {
    document.select(grabbed)
    return grabbed.map(mark => Purpose.drag(mark))
  }

  if not may_draw() { return none }
  document.select(none)
  Purpose.draw
}

fn follow(point: Vector, hand: Hand) {
  if edit @gesture is some(it) and it.follows(hand) { it.go_to(point) } else { return }

  // A mark or an arrow's tip stays put for a click, and can only be moved at Now.
  moved = @gesture else return
  if moved.purpose == :draw or moved.is_click or not timeline.stay_at_now() { return }
  if moved.purpose is :drag(mark) { preview_drag(mark, point - moved.start()) }
}

// If another center is in the way, this one waits at the last place that had room.
fn preview_drag(mark: Mark, by: Vector) {
  var draft = document.settled
  if marks.shift(edit draft, mark, by) is none { document.preview(draft) }
}

pub fn release(hand: Hand) {
  if @gesture?.hand != hand { return }
  ended = @gesture.take() else return
  match ended.purpose {
    :draw => finish(ended.stroke())
    :drag(_) => document.commit(document.chart)
    :aim(index, from) => if ended.end() != from {
      edits.change_center(index, it => it.end = Point.near(ended.end()))
    }
  }
}

fn finish(stroke: [Vector]) {
  if is_weather_tool() and sketch.is_tap(stroke) and mark_at(stroke[0]) is some(mark) {
    return document.select(mark)
  }

  if may_draw() { strokes.draw(stroke, @tool, @front_kind) }
}

pub fn interrupt(hand: Hand) {
  if @gesture?.hand == hand { cancel() }
}

pub fn cancel() {
  @gesture = none
  document.preview(none)
}

fn put_cursor(point: Vector?, is_keyed: Bool) {
  @cursor = point
  @is_cursor_keyed = is_keyed
}

// While the keys hold the pen, they keep the cursor, unless their gesture is shared.
pub fn move_pointer(point: Vector, hand: Hand) {
  if not @is_held_by_keys or @is_picking_place { put_cursor(point, is_keyed: false) }
  follow(point, hand)
}

pub fn leave_map() {
  if not @is_held_by_keys { put_cursor(none, is_keyed: false) }
}

pub fn move_cursor(by: Vector) -> ignorable Vector {
  middle = Vector { x: F64(plane.width), y: F64(plane.height) } / 2.0
  to = ((@cursor else middle) + by).kept_on_sheet()
  put_cursor(to, is_keyed: true)
  follow(to, :keys)
  to
}

// Begins picking the selected center's place at +24 h, from where its track ends now.
pub fn begin_aiming() {
  some(:center(index)) = document.selected else return
  timeline.pick(0)
  center = document.settled.centers.all[index]
  from = (center.end else center.at).vector()
  @gesture = Gesture(:aim(index, from), :keys, from)
  put_cursor(from, is_keyed: true)
  Window.focus("surface")
}

// Puts the pen down at the cursor, for the arrows to draw with, or else lifts it.
pub fn lower_or_lift() {
  if @is_held_by_keys { release(:keys) } else { press(move_cursor(Vector {}), :keys) }
}

// Uses the tool without a pointer: a tap at the cursor, or a straight front that starts there. If
// the keys have begun a stroke, it finishes that instead.
pub fn stamp() {
  if @is_held_by_keys { return release(:keys) }
  at = move_cursor(Vector {})
  if @tool == :move { return document.select(mark_at(at)) }
  reach = if at.x < F64(plane.width) - stamped_front_length {
    stamped_front_length
  } else {
    -stamped_front_length
  }

  finish(if @tool == :front { [at, at + Vector { x: reach }] } else { [at] })
}
