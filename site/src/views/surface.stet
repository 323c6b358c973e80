// The clear layer over the map, which takes the pointer and shows the ink and the balloons.
// It's an SVG of its own, so that the map beneath isn't painted again for each move. The towns
// are here too, so that no balloon can cover a name.
import browser
import ../rules/lines
import ../rules/plane { Vector, height, width }
import ../state/analysis
import ../state/document
import ../state/keys
import ../state/pen
import ./ground
import ./sky
import ./weather

pub view Surface() {
  live can_grab = pen.cursor is some(point)
    and (pen.grabbed_at(point) is not none or pen.track_end_at(point) is not none)

  <svg
    id="surface"
    class="surface tool-{pen.tool.name}"
    class.can-grab={@can_grab}
    class.aiming={pen.aim is not none}
    viewBox="0 0 {width} {height}"
    role="application"
    aria-label="Drawing surface"
    tabindex="0"
    on.pointerdown={
      if event.button == 0 {
        pen.press(on_map(event), :pointer(event.id), slip: slip(event))
      }
    }
    on.pointermove={pen.move_pointer(on_map(event), :pointer(event.id))}
    on.pointerup={pen.release(:pointer(event.id))}
    on.pointercancel={pen.interrupt(:pointer(event.id))}
    on.pointerleave={pen.leave_map()}
    on.touchend.prevent={take_focus(event.handle)}
    on.keydown={keys.press_on_map(event)}
  >
    <sky.Balloons/>
    <ground.Towns/>
    if pen.is_cursor_keyed and pen.cursor is some(point) {
      <path
        class="cursor"
        d="M-16 0h11M5 0h11M0-16v11M0 5v11"
        transform="translate({point.coordinates()})"
      />
    }
    if not pen.ink.is_empty() { <path class="ink" d={lines.path(pen.ink)}/> }
    if pen.aim is some(aim)
        and aim.to != aim.from
        and analysis.centers.get(aim.index) is some(center) {
      <g class="aim"><weather.Track from={center.at.vector()} to={aim.to}/></g>
    }
  </svg>
  if pen.is_picking_place {
    <p class="readout prompt" role="status">
      "Click its place at +24 h, or use the arrows and Enter."
    </p>
  }
  if pen.cursor is some(point) { <Readout point={point}/> }
}

// The event gives pixels on the screen, and the map may be drawn at any size.
fn units_per_pixel(event: PointerEvent) -> F64 { F64(width) / max(event.width, 1.0) }

fn on_map(event: PointerEvent) -> Vector {
  (Vector { x: event.x, y: event.y } * units_per_pixel(event)).kept_on_sheet()
}

// A hand that means to stay still slips by a few pixels, however small the map is.
fn slip(event: PointerEvent) -> F64 {
  (if event.touch or event.pen { 12.0 } else { 3.0 }) * units_per_pixel(event)
}

// A browser follows a tap with a click on whatever is under the finger by then, which may be a
// control that the tap has brought up. That click is prevented, so the map takes the focus itself.
fn take_focus(touch: EventHandle) {
  surface = browser.event_of(touch)?.current_target?.as<Element>() else return
  surface.focus(focus_visible: false, prevent_scroll: true)
}

view Readout(point: Vector) {
  live here = analysis.forecast_at(point)

  <p class="readout">"{document.unit.read(@here.hectopascals).words()} · {@here.wind}"</p>
}
