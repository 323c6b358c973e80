// A whole chart: all that's saved, and all that Undo restores. The rest is worked out from this.
import json { Json }
import ./centers { Centers }
import ./fronts { Front }
import ./isobars { Interval }
import ./wind { Hemisphere }

pub table WindStyle | label: Str {
  barbs             | "Barbs"
  arrows            | "Arrows"
  hidden            | "None"
}

pub WindStyle is Json

pub type Fronts = List<Front> where it.size <= fronts.max_fronts

pub data Chart is Json {
  centers: Centers,
  fronts: Fronts,
  hemisphere: Hemisphere = :north,
  interval: Interval = 4,
  wind_style: WindStyle = :barbs,
}
