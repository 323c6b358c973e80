// The times that a chart can be shown at, counted from Now.

pub const last_hour = 24
pub type Hour = Int where 0 <= it <= last_hour

// Nothing is shown between the hours, but the fronts feel the wind there.
pub const last_minute = 60 * last_hour
pub type Minute = Int where 0 <= it <= last_minute

pub fn label(hour: Hour) -> Text {
  if hour == 0 { "Now" } else { "+{hour} h" }
}
