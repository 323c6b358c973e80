// Reads the chart as a forecaster would, for one place. These are rules of thumb.
import ./barbs
import ./plane { Vector }
import ./symbols { Look, Symbol }
import ./wind { Air }

pub table Sky    | words: Str {
  stormy         | "Stormy"
  squalls        | "Squalls and heavy showers"
  rain           | "Steady rain"
  drizzle        | "Drizzle"
  showers        | "Showers"
  showers_coming | "Mild, with showers coming"
  clearing       | "Colder, and clearing"
  misty          | "Mild and misty"
  cloudy         | "Cloudy"
  bright         | "Sunny spells"
  clear          | "Clear and settled"
  windy          | "Clear and windy"
}

// The pressure is exact, so that it's rounded only once in whichever unit it's written.
pub data Forecast { sky: Sky, hectopascals: F64, wind: Text }

pub fn at(point: Vector, air: Air, symbols: [Symbol]) -> Forecast {
  hectopascals = air.field.at(point)
  wind = air.wind(point)
  sky = frontal_sky(point, symbols)
    else open_sky(hectopascals.round().to_int_clamped(), barbs.whole_knots(wind))
  Forecast { sky, hectopascals, wind: wind_in_words(wind) }
}

// A front brings its own weather to the places near it.
fn frontal_sky(point: Vector, symbols: [Symbol]) -> Sky? {
  nearest = try symbols.min_by(symbol => symbol.at.distance_to(point).to_int_clamped())
  distance = nearest.at.distance_to(point)
  if distance > 110.0 { return none }
  is_ahead = nearest.facing.vector().dot(point - nearest.at) > 0.0
  sky_by_front(nearest.look, is_close: distance < 45.0, is_ahead: is_ahead)
}

table sky_by_front(look: Look, is_close: Bool, is_ahead: Bool) -> Sky {
  :cold       | true  | _     => :squalls
  :cold       | false | true  => :showers_coming
  :cold       | false | false => :clearing
  :warm       | _     | true  => :rain
  :warm       | _     | false => :misty
  :occluded   | false | false => :showers
  :occluded   | _     | _     => :rain
  :stationary | true  | _     => :drizzle
  :stationary | false | _     => :cloudy
}

// This is the dial of an old barometer, except that a near gale is never called settled.
fn open_sky(hectopascals: Int, knots: Int) -> Sky {
  claim (result == :clear) == (hectopascals >= 1022 and knots < 28)
  claim (result == :windy) == (hectopascals >= 1022 and knots >= 28)

  if hectopascals < 990 { return :stormy }
  if hectopascals < 1004 { return :showers }
  if hectopascals < 1014 { return :cloudy }
  if hectopascals < 1022 { return :bright }
  if knots < 28 { :clear } else { :windy }
}

// A wind is named for where it comes from.
fn wind_in_words(wind: Vector) -> Text {
  knots = barbs.whole_knots(wind)
  if knots == 0 { return "Calm" }
  "{beaufort(knots)} from the {(-wind).compass_point()}, {knots.with_noun("knot", "knots")}"
}

table beaufort(knots: Int) -> Str {
  1..=3   => "Light air"
  4..=6   => "Light breeze"
  7..=10  => "Gentle breeze"
  11..=16 => "Moderate breeze"
  17..=21 => "Fresh breeze"
  22..=27 => "Strong breeze"
  28..=33 => "Near gale"
  34..=40 => "Gale"
  41..=47 => "Severe gale"
  48..=55 => "Storm"
  56..=63 => "Violent storm"
  else    => "Hurricane"
}
