// Picnic balloons, which go wherever the wind does.
import ./country { Country }
import ./land { Terrain }
import ./plane { Vector, kilometers_per_unit }
import ./wind { Air, units_per_knot_hour }

pub const flight_hours = 96.0

// Short steps keep a balloon on its curve round a tight low, however slow the screen is.
const longest_step_hours = 0.1
const trail_gap = 6.0

pub type Color = red | yellow | green | orange | pink | blue

pub data Balloon {
  color: Color,
  at: Vector,
  trail: List<Vector>,
  hours: F64 = 0.0,
  kilometers: F64 = 0.0,
}

pub fn Balloon.new(color: Color, at: Vector) -> Balloon { Balloon { color, at, trail: [at] } }

pub fn Balloon.is_aloft(self) -> Bool { @hours < flight_hours and @at.is_on_sheet() }

pub fn Balloon.drift(edit self, air: Air, hours: F64) {
  steps = (hours / longest_step_hours).ceil().to_int_clamped(1, 10_000)
  for _ in 0..steps {
    if @is_aloft() { @step(air, hours / F64(steps)) }
  }
}

// It goes by the wind halfway along the step. By the wind at the start, it would creep outward.
fn Balloon.step(edit self, air: Air, hours: F64) {
  units_per_knot = hours * units_per_knot_hour
  halfway = @at + air.wind(@at) * (units_per_knot / 2.0)
  shift = air.wind(halfway) * units_per_knot

  @at += shift
  @hours += hours
  @kilometers += shift.length() * kilometers_per_unit
  if @at.distance_to(@trail[@trail.size - 1]) >= trail_gap { @trail.push(@at) }
}

// How a flight ended, in a sentence.
pub fn Balloon.story(self, country: Country) -> Text {
  from = if country.town_near(@trail[0]) is some(name) { " from {name}" } else { "" }
  distance = ((@kilometers / 10.0).round().to_int_clamped(0, 1_000_000) * 10).with_commas()
  "The {@color.name} balloon{from} flew {distance} km and {ending(@at, country)}."
}

fn ending(at: Vector, country: Country) -> Text {
  if not at.is_on_sheet() {
    return "left the map to the {(at - at.kept_on_sheet()).compass_point()}"
  }

  if country.town_near(at) is some(name) { return "came down near {name}" }
  if Terrain(country.land).height(at) > 0.0 {
    "came down in open country"
  } else {
    "came down at sea"
  }
}
