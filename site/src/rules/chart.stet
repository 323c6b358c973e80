// A whole chart: all that's saved, and all that Undo restores. The rest is worked out from this.
import json { Json }
import ./centers { Centers }
import ./country { Country }
import ./fronts { Front }
import ./isobars { Interval }
import ./wind { Hemisphere }

pub table WindStyle | label: Str {
  barbs             | "Barbs"
  arrows            | "Arrows"
  hidden            | "None"
}

pub WindStyle is Json

pub type Fronts = List<Front> where it.size <= fronts.max_fronts

pub data Chart is Json {
  country: Country,
  centers: Centers,
  fronts: Fronts,
  hemisphere: Hemisphere = :north,
  interval: Interval = 4,
  wind_style: WindStyle = :barbs,
}

// The same weather over a newly invented country, whose towns aren't under a letter or a front.
pub fn Chart.with_new_country(self, seed: u32) -> Chart {
  taken = @centers.all.map(center => center.at.vector()) + @fronts.flat_map(front => front.line())
  Chart { ..self, country: country.invent(seed, taken) }
}
