// The chosen tool, and what the pointer is doing with it.
import widgets/toasts
import ../rules/centers { Center }
import ../rules/fronts
import ../rules/marks { Clash, Mark, Refusal }
import ../rules/plane { Point, Vector }
import ../rules/sizes
import ../rules/sketch
import ./document
import ./edits
import ./flights
import ./shown
import ./timeline

pub table Tool | label: Str | shortcut: Str | title: Str         | hint: Str {
  move         | "Move"     | "v"           | "Move things"      | "Drag anything on the map to move it, or click it to change it."
  low          | "Low"      | "l"           | "Circle a low"     | "Draw a loop on the map. A bigger one makes a deeper storm. Drag an L to move it."
  high         | "High"     | "h"           | "Circle a high"    | "Draw a loop on the map to bring fair weather. Drag an H to move it."
  front        | "Front"    | "f"           | "Draw a front"     | "Try a line right through a low. On Auto, the wind makes it cold or warm."
  balloon      | "Balloon"  | "b"           | "Let a balloon go" | "Click the map. Each one rides the wind for four days."
  land         | "Land"     | "c"           | "Draw a coast"     | "Outline some land, and its bays and hills are filled in. A click makes an island."
  town         | "Town"     | "t"           | "Found a town"     | "Click to place a town, and then name it. Drag one to move it."
}

const stamped_front_length = 308.0

// A press is a click for as long as the pointer stays within `slip` of it.
data Click { at: Vector, slip: F64 }
const least_slip = 5.0

// A place is being picked for the end of a center's track. `from` is where the picking began.
pub data Aim { index: Int, from: Vector, to: Vector }

type Gesture = drawing(stroke: List<Vector>) | dragging(mark: Mark, from: Vector) | aiming(Aim)

pub var tool = Tool.low
pub var front_kind = fronts.Kind.natural

// Only the pointer that began a gesture can go on with it, so a resting palm does no harm.
var gesture: Gesture? = none
var pointer_id = 0
var click: Click? = none
pub live is_down = @gesture is not none

// The keyboard can hold the pen too, as a pointer whose id no browser gives.
const keyboard_id = -2
pub live is_held_by_keys = @gesture is not none and @pointer_id == keyboard_id

// Where the pointer is over the map, or where the arrow keys have put it.
pub var cursor: Vector? = none
pub var is_cursor_keyed = false

pub live ink: List<Vector> = if @gesture is some(:drawing(stroke)) { stroke } else { [] }
pub live aim: Aim? = if @gesture is some(:aiming(it)) { it } else { none }

pub fn choose(chosen: Tool) {
  document.let_go()
  @tool = chosen
}

pub fn choose_front(kind: fronts.Kind) { @front_kind = kind }

fn mark_at(point: Vector) -> Mark? { marks.find(document.chart, shown.weather, point) }

// The mark that a press here would pick up. A front has to be able to start on a low's letter.
pub fn grabbed_at(point: Vector) -> Mark? {
  mark = try mark_at(point)
  match (@tool, mark) {
    (:move, _) | (:low | :high, :center(_)) | (:town, :town(_)) => mark
    else => none
  }
}

// The center whose arrow a press here would pick up by its tip, which is under any letter.
pub fn track_end_at(point: Vector) -> Int? {
  if @tool != :move or mark_at(point) is some(:center(_)) { return none }
  marks.find_track_end(document.chart, point)
}

// Begins picking the selected center's place at +24 h. The keys hold the pen until there's a press.
pub fn begin_aiming() {
  some(:center(index)) = document.selected else return
  timeline.pick(0)
  center = document.settled.centers.all[index]
  from = (center.end else center.at).vector()
  @pointer_id = keyboard_id
  @gesture = :aiming(Aim { index, from, to: from })
  @click = Click { at: from, slip: least_slip }
  @cursor = from
  @is_cursor_keyed = true
  Window.focus("surface")
}

pub fn press(point: Vector, id: Int, slip: F64 = 0.0) {
  if @gesture is not none and id != @pointer_id and not @is_held_by_keys { return }
  @click = Click { at: point, slip: max(slip, least_slip) }
  if @is_held_by_keys and @aim is some(begun) {
    @gesture = :aiming(Aim { ..begun, to: point })
    @pointer_id = id
    return
  }

  cancel()
  @pointer_id = id
  if track_end_at(point) is some(index) {
    document.select(Mark.center(index))
    @gesture = :aiming(Aim { index, from: point, to: point })
    return
  }

  // No stroke begins at a later hour, so a press on a mark there selects it, as a tap would.
  mark = if timeline.picked_hour > 0 and is_weather_tool() {
    mark_at(point)
  } else {
    grabbed_at(point)
  }

  if mark is some(held) {
    @gesture = :dragging(held, point)
  } else if @tool != :move {
    if not may_draw() { return }
    @gesture = :drawing([point])
  }

  document.select(mark)
}

fn is_weather_tool() -> Bool { @tool is :low | :high | :front }

// Balloons can be let go at any hour. Other tools only go back to Now from a later one.
fn may_draw() -> Bool { @tool == :balloon or timeline.stay_at_now() }

pub fn hover(point: Vector?) {
  if @is_held_by_keys {
    if @aim is none { return }
    drag(point else return, keyboard_id)
  }

  @cursor = point
  @is_cursor_keyed = false
}

pub fn move_cursor(by: Vector) -> ignorable Vector {
  middle = Vector { x: F64(plane.width), y: F64(plane.height) } / 2.0
  to = ((@cursor else middle) + by).kept_on_sheet()
  @cursor = to
  @is_cursor_keyed = true
  drag(to, keyboard_id)
  to
}

// Puts the pen down at the cursor, for the arrows to draw with, or else lifts it.
pub fn lower_or_lift() {
  if @is_held_by_keys { release(keyboard_id) } else { press(move_cursor(Vector {}), keyboard_id) }
}

// Uses the tool without a pointer: a tap at the cursor, or a straight front that starts there. If
// the keys have begun a stroke, it finishes that instead.
pub fn stamp() {
  if @is_held_by_keys { return release(keyboard_id) }
  at = move_cursor(Vector {})
  if @tool == :move { return document.select(mark_at(at)) }
  reach = if at.x < F64(plane.width) - stamped_front_length {
    stamped_front_length
  } else {
    -stamped_front_length
  }

  finish(if @tool == :front { [at, at + Vector { x: reach }] } else { [at] })
}

pub fn drag(point: Vector, id: Int) {
  if id != @pointer_id { return }
  if @click is some(it) and point.distance_to(it.at) >= it.slip { @click = none }
  match @gesture {
    some(:drawing(stroke)) => @gesture = :drawing(stroke + [point])
    some(:dragging(mark, from)) => {
      if @click is not none or not timeline.stay_at_now() { return }

      // If another center is in the way, this one waits at the last place that had room.
      var moved = document.settled
      if marks.shift(edit moved, mark, point - from) is none { document.preview(moved) }
    }
    some(:aiming(aim)) => {
      if @click is not none { return }
      moved = Aim { ..aim, to: point }
      if timeline.stay_at_now() { @gesture = :aiming(moved) }
    }
    none => {}
  }
}

pub fn release(id: Int) {
  if id != @pointer_id { return }
  match @gesture.take() {
    some(:drawing(stroke)) => finish(if @click is none { stroke } else { stroke[..1] })
    some(:dragging(_, _)) => document.commit(document.chart)
    some(:aiming(aim)) => if aim.to != aim.from {
      edits.change_center(aim.index, it => it.end = Point.near(aim.to))
    }
    none => {}
  }
}

pub fn interrupt(id: Int) {
  if id == @pointer_id { cancel() }
}

pub fn cancel() {
  @gesture = none
  document.preview(none)
}

fn finish(stroke: [Vector]) {
  if is_weather_tool() and sketch.is_tap(stroke) and mark_at(stroke[0]) is some(mark) {
    return document.select(mark)
  }

  if not may_draw() { return }
  draw(stroke) catch refused {
    toasts.show(match refused {
      Refusal(refusal) => refusal.advice
      Clash(clash) => clash.advice()
    })
  }
}

fn draw(stroke: [Vector]) {
  var chart = document.settled
  mark: Mark? = match @tool {
    :move => return
    :balloon => return flights.release(stroke[stroke.size - 1])
    :low => marks.add_center(edit chart, stroke, :low)
    :high => marks.add_center(edit chart, stroke, :high)
    :front => marks.add_front(edit chart, stroke, @front_kind)
    :town => marks.add_town(edit chart, stroke[stroke.size - 1], Random.below(1_000_000))
    :land => {
      marks.add_land(edit chart, stroke)
      none
    }
  }

  shrunk = sizes.shrunk(document.settled.centers.all, chart.centers.all)
  if not document.commit(chart) { return }
  document.select(mark)
  report_shrunk(shrunk)
}

fn report_shrunk(shrunk: [Center]) {
  first = shrunk.first() else return
  subject = if shrunk.size == 1 {
    "The {first.title(document.unit)} has"
  } else {
    "{shrunk.size} {first.kind.name}s have"
  }

  toasts.show("{subject} shrunk to make room for the new one. Moving them apart will undo that.")
}
