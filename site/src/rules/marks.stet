// Adding, finding, moving and removing the things on a chart.
import random
import ./centers { Center }
import ./chart { Chart }
import ./country { Town }
import ./day { Snapshot }
import ./fronts { Front }
import ./hours { Hour }
import ./land { Outline }
import ./lines
import ./plane { Point, Vector }
import ./sketch

// Each holds a position in one of the chart's lists.
pub type Mark = center(Int) | front(Int) | town(Int)

// Why a stroke made nothing.
pub table Refusal  | advice: Str {
  too_many_centers | "A chart has room for 12 highs and lows. Remove one first."
  too_short        | "Drag a longer line to make a front."
  too_many_fronts  | "A chart has room for 12 fronts. Remove one first."
  too_many_towns   | "A chart has room for 12 towns. Remove one first."
  too_much_land    | "A chart has room for 24 pieces of land. Clear the land to start again."
}

// A change was refused, since two centers would be too close at this hour, and at none before it.
pub data Clash { hour: Hour }

pub fn Clash.advice(self) -> Text {
  if @hour == 0 {
    return "That's too close to another high or low. Give each a little room."
  }

  "That would bring two highs or lows under 360 km apart at {hours.label(@hour)}."
}

pub fn add_center(edit chart: Chart, stroke: [Vector], kind: centers.Kind) -> Mark {
  match chart.centers.add(sketch.center(stroke, kind)) {
    some(:full) => fail Refusal.too_many_centers
    some(:clash(hour)) => fail Clash { hour }
    none => :center(chart.centers.all.size - 1)
  }
}

// Changes nothing if there's a clash.
pub fn replace_center(edit chart: Chart, index: Int, center: Center) -> Clash? {
  chart.centers.replace(index, center).map(hour => Clash { hour })
}

pub fn add_front(edit chart: Chart, stroke: [Vector], kind: fronts.Kind) -> Mark {
  if chart.fronts.size == fronts.max_fronts { fail Refusal.too_many_fronts }
  chart.fronts =
    chart.fronts + [sketch.front(stroke, kind, chart.fronts) else fail Refusal.too_short]
  :front(chart.fronts.size - 1)
}

// The seed chooses the town's name.
pub fn add_town(edit chart: Chart, at: Vector, seed: Int) -> Mark {
  towns = copy chart.country.towns
  if towns.size == country.max_towns { fail Refusal.too_many_towns }
  var rng = random.new(seed)
  town = Town { name: country.town_name(edit rng, towns), at: Point.near(at.kept_on_sheet()) }
  chart.country.towns = towns + [town]
  :town(towns.size)
}

pub fn add_land(edit chart: Chart, stroke: [Vector]) {
  if chart.country.land.outlines.size == land.max_outlines { fail Refusal.too_much_land }
  outline = dry_outline(stroke, chart.country.land.seed)
  chart.country.land.outlines = chart.country.land.outlines + [outline]
}

// A rough coast can drown a small or thin outline. That gives way to the smallest islet that shows.
fn dry_outline(stroke: [Vector], seed: u32) -> Outline {
  drawn = sketch.outline(stroke)
  if land.shows(drawn, seed) { return drawn }
  for radius in 12..=90 by 6 {
    islet = sketch.islet(lines.mean(stroke).kept_on_sheet(), F64(radius))
    if land.shows(islet, seed) { return islet }
  }

  panic("an islet that's twice as wide as the coast's roughness always shows")
}

pub fn all(chart: Chart) -> List<Mark> {
  List.filled_by(chart.centers.all.size, i => Mark.center(i))
    + List.filled_by(chart.country.towns.size, i => Mark.town(i))
    + List.filled_by(chart.fronts.size, i => Mark.front(i))
}

// The mark under the pointer, with the chart's weather as it's shown. A letter is on top of a front
// that runs through it.
pub fn find(chart: Chart, shown: Snapshot, point: Vector) -> Mark? {
  all(chart).first_where(mark => match mark {
    :center(i) => shown.centers[i].at.vector().distance_to(point) < 34.0
    :front(i) => lines.distance(shown.fronts[i].line, point) < 16.0
    :town(i) => chart.country.towns[i].distance_to(point) < 14.0
  })
}

// The center whose track ends under the pointer.
pub fn find_track_end(chart: Chart, point: Vector) -> Int? {
  chart.centers.all.find_where(center => {
    center.end is some(end) and end.vector().distance_to(point) < 20.0
  })
}

fn anchor(chart: Chart, mark: Mark) -> Vector {
  match mark {
    :center(i) => chart.centers.all[i].at.vector()
    :front(i) => chart.fronts[i].middle()
    :town(i) => chart.country.towns[i].at.vector()
  }
}

// Moves a mark, but never off the sheet. A center stays where it is if there's a clash.
pub fn shift(edit chart: Chart, mark: Mark, by: Vector) -> ignorable Clash? {
  from = anchor(chart, mark)
  to = (from + by).kept_on_sheet()
  match mark {
    :center(i) =>
      return replace_center(edit chart, i, Center { ..chart.centers.all[i], at: Point.near(to) })
    :front(i) => chart.fronts[i] = chart.fronts[i].moved_by(to - from)
    :town(i) => chart.country.towns[i].at = Point.near(to)
  }

  none
}

pub fn remove(edit chart: Chart, mark: Mark) {
  match mark {
    :center(i) => chart.centers.remove(i)
    :front(i) => _ = chart.fronts.remove(i)
    :town(i) => _ = chart.country.towns.remove(i)
  }
}
