// The times that a chart can be shown at, counted from Now.

pub const last_hour = 24
pub type Hour = Int where 0 <= it <= last_hour

// Nothing is shown between the hours, but the fronts feel the wind there.
pub type HalfHours = Int where 0 <= it <= 2 * last_hour

pub fn label(hour: Hour) -> Text {
  if hour == 0 { "Now" } else { "+{hour} h" }
}
