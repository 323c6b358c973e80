// What follows from the chart. Each value is worked out again only when what it reads changes.
import ../rules/barbs
import ../rules/coming { Passing }
import ../rules/forecast { Forecast }
import ../rules/isobars
import ../rules/land { Terrain }
import ../rules/lines
import ../rules/plane { Vector }
import ../rules/pressure { Field }
import ../rules/symbols
import ../rules/wind { Air }
import ./document
import ./shown
import ./today

live land = document.chart.country.land
pub live tier_paths = Terrain(@land).tier_paths()

// The weather is that of the hour that's shown.
pub live centers = shown.weather.centers
live fronts = shown.weather.fronts
live field = Field(@centers, @fronts)
pub live air = Air { field: @field, hemisphere: document.chart.hemisphere }

live grid = isobars.pressure_grid(@field, document.unit)
pub live pressure_lines = isobars.isobars(@grid, document.chart.interval, document.unit)

pub live front_lines = @fronts.map(front => front.line)
pub live front_symbols = @fronts.map(front => symbols.symbols(front, @air))

pub live labels = isobars.labels(@pressure_lines, point => is_clear(point))

pub live wind_marks = barbs.wind_marks(@air, point => {
  is_clear(point) and @labels.all(label => label.at().distance_to(point) > 32.0)
})

live all_symbols = @front_symbols.flat_map(found => found)

pub fn forecast_at(point: Vector) -> Forecast { forecast.at(point, @air, @all_symbols) }

// The front that's next coming to each town. It's known once the whole day is, and so a drag leaves
// it as it was until the drag ends.
live town_places = document.settled.country.towns.map(town => town.at.vector())

pub live coming_fronts: List<Passing?> = @town_places.map(place => {
  if today.is_whole { coming.next_front(today.day, place, shown.hour) } else { none }
})

// Whether there's room to write at a point, without covering anything.
fn is_clear(point: Vector) -> Bool {
  is_by_scale_bar = point.x < 230.0 and point.y > F64(plane.height) - 40.0
  not is_by_scale_bar
    and @centers.all(center => center.at.vector().distance_to(point) > 52.0)
    and document.chart.country.towns.all(town => town.distance_to(point) > 26.0)
    and @front_lines.all(line => lines.distance(line, point) > 32.0)
}
