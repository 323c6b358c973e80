// The balloons that are out. They're a toy, so they aren't saved, and Undo leaves them alone.
import ../rules/balloons { Balloon, Color }
import ../rules/plane { Vector }
import ./analysis
import ./document
import ./kept_chart

const hours_per_second = 4.0
const max_flights = 30
const max_stories = 3

// A balloon that has come down fades away, so that old trails don't clutter a new chart.
const fading_seconds = 4.0

pub data Flight { key id: Int, balloon: Balloon, opacity: F64 = 1.0 }

pub var all: List<Flight> = []
pub var is_paused = false
var released = 0

// How the latest flights ended, newest first.
pub var stories: List<Text> = []

pub fn release(at: Vector) {
  if @all.size == max_flights { _ = @all.remove(0) }
  @all.push(Flight { id: @released, balloon: Balloon(Color.all[@released % Color.all.size], at) })
  @released += 1
  @is_paused = false
}

pub fn release_from_towns() {
  for town in document.chart.country.towns { release(town.at.vector()) }
}

pub fn toggle_pause() { @is_paused = not @is_paused }
pub fn gather() { @all = [] }

task welcome {
  if kept_chart.is_first_visit() and not Window.matches_media("(prefers-reduced-motion: reduce)") {
    release_from_towns()
  }
}

task fly {
  run while not @all.is_empty() and not @is_paused

  var last_frame = await Window.next_frame()
  loop {
    now = await Window.next_frame()

    // A hidden tab gets no frames, so a long gap counts as a short one.
    advance(min(now - last_frame, 250.0) / 1000.0)
    last_frame = now
  }
}

fn advance(seconds: F64) {
  for edit flight in @all {
    if flight.balloon.is_aloft() {
      flight.balloon.drift(analysis.air, seconds * hours_per_second)
      if not flight.balloon.is_aloft() {
        @stories.insert(0, flight.balloon.story(document.chart.country))
      }
    } else {
      flight.opacity -= seconds / fading_seconds
    }
  }

  @all.retain(flight => flight.opacity > 0.0)
  @stories.truncate(max_stories)
}
