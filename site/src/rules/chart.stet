// A whole chart: all that's saved, and all that Undo restores. The rest is worked out from this.
import json { Json }
import ./centers { Centers }
import ./country { Country }
import ./fronts { Front }
import ./isobars { Interval }
import ./units { Unit }
import ./wind { Hemisphere }

pub table WindStyle | label: Str {
  barbs             | "Barbs"
  arrows            | "Arrows"
  hidden            | "None"
}

pub WindStyle is Json

pub type Fronts = List<Front> where it.size <= fronts.max_fronts

// A chart in hPa has no `chosen_unit`, so that its JSON is what it was before there was a choice.
// The steps that are kept for Undo have a checksum of that JSON, and would be lost otherwise.
pub data Chart {
  country: Country,
  centers: Centers,
  fronts: Fronts,
  hemisphere: Hemisphere = :north,
  interval: Interval = 4,
  wind_style: WindStyle = :barbs,
  chosen_unit: Unit? = none,
}

pub Chart is Json { chosen_unit as "unit" }

pub fn Chart.unit(self) -> Unit { @chosen_unit else :hectopascals }

pub fn Chart.with_unit(self, unit: Unit) -> Chart {
  claim result.unit() == unit
    and identical(result, Chart { ..self, chosen_unit: result.chosen_unit })
  claim if unit == :hectopascals { result.chosen_unit is none }

  Chart { ..self, chosen_unit: if unit == :hectopascals { none } else { unit } }
}

// The same weather over a newly invented country, whose towns aren't under a letter or a front.
pub fn Chart.with_new_country(self, seed: u32) -> Chart {
  taken = @centers.all.map(center => center.at.vector()) + @fronts.flat_map(front => front.line())
  Chart { ..self, country: country.invent(seed, taken) }
}
