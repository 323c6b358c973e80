// Lines of equal pressure, and the places for their labels.
import ./contours { Contour }
import ./grid { Dot, Grid, square_units }
import ./lines
import ./plane { Vector }
import ./pressure { Field }
import ./units { Reading, Unit }

// The hectopascals from one line to the next. In inches it's the nearest hundredth to that, and the
// lines are at the multiples of that hundredth, so that no label has to be rounded.
pub type Interval = Int where it is 2 | 4 | 5 | 8 | 10
pub const intervals: List<Interval> = [2, 4, 5, 8, 10]

// A contour's level is its reading's count less this, which every interval divides.
table datum(unit: Unit) -> Int {
  :hectopascals => 1000
  :inches       => 3000
}

pub data Isobar { reading: Reading, contour: Contour }

// A label is centered on one of its line's own dots, so that a proof can tell which line it's on.
pub data Label { reading: Reading, dot: Dot, degrees: F64 }

pub fn Label.at(self) -> Vector { @dot.vector() }

pub fn pressure_grid(field: Field, unit: Unit) -> Grid {
  Grid.of(plane.width / square_units, plane.height / square_units, (column, row) => {
    corner = Vector { x: F64(column), y: F64(row) } * F64(square_units)
    unit.measure(field.at(corner)) - F64(datum(unit))
  })
}

// The grid has to have been made for the same unit.
pub fn isobars(grid: Grid, interval: Interval, unit: Unit) -> List<Isobar> {
  claim every isobar in result {
    isobar.reading.unit == unit and isobar.reading.count % unit.read_whole(interval).count == 0
  }

  claim every isobar in result {
    isobar.reading.count == (if unit == :inches { 3000 } else { 1000 }) + isobar.contour.level
      and contours.follows(isobar.contour, grid)
  }

  claim every isobar in result { contours.is_simple(isobar.contour.dots) }
  claim every k, one in result {
    every l, other in result { k == l or contours.keep_apart(one.contour, other.contour) }
  }

  step = unit.read_whole(interval).count
  drawn = contours.trace(grid, step).filter(contour => not is_speck(contour))
  drawn.map(contour => {
    Isobar { reading: Reading { unit, count: datum(unit) + contour.level }, contour }
  })
}

// A line that runs along the floor of a trough leaves tiny rings there, which look like knots.
fn is_speck(contour: Contour) -> Bool { contour.is_closed() and contour.dots.size < 24 }

pub fn Isobar.line(self) -> List<Vector> { @contour.dots.map(dot => dot.vector()) }

pub spec fn is_on_its_line(label: Label, all: [Isobar]) -> Bool {
  any isobar in all {
    label.reading == isobar.reading and isobar.contour.dots.has(label.dot)
  }
}

const label_spacing = 46.0
const repeat_spacing = 430.0

// Labels each line where there's room, and again further along if it's a long one. `is_clear` says
// whether a place is free of everything else on the map.
pub fn labels(all: [Isobar], is_clear: fn(Vector) -> Bool) -> List<Label> {
  claim every label in result { is_on_its_line(label, all) }

  var placed = List<Label>()
  for isobar in all {
    first = placed.size
    for spot in label_spots(isobar.line()) {
      dot = isobar.contour.dots[spot.index]
      at = dot.vector()
      if placed[first..].any(label => label.at().distance_to(at) < repeat_spacing) { continue }
      if placed.any(label => label.at().distance_to(at) < label_spacing) { continue }
      if not at.is_on_sheet(margin: 28.0) or not is_clear(at) { continue }
      placed.push(Label { reading: isobar.reading, dot, degrees: upright(spot.heading) })
    }
  }

  placed
}

// One of a line's points, and the way that the line runs on either side of it.
data Spot { index: Int, heading: Vector }

// The places where a line is straight enough to write on, with the most nearly level first.
fn label_spots(line: [Vector]) -> List<Spot> {
  stations = lines.stations(line, (lines.length(line) / 16.0).to_int_clamped(0, 10_000))
  var spots = List<Spot>()
  for i in 1..stations.size - 1 {
    (before, here, after) = (stations[i - 1], stations[i], stations[i + 1])
    if before.heading.dot(after.heading) > 0.7 {
      (start, end) = (here.segment - 1, here.segment)
      index = if here.at.distance_to(line[start]) < here.at.distance_to(line[end]) {
        start
      } else {
        end
      }

      spots.push(Spot { index, heading: (after.at - before.at).with_length(1.0) })
    }
  }

  spots.sorted_by(spot => (spot.heading.y.abs() * 1000.0).to_int_clamped())
}

fn upright(heading: Vector) -> F64 {
  (if heading.x < 0.0 { -heading } else { heading }).degrees()
}

// The outline of the gap that a label needs in the lines. Inches need room for a decimal point.
pub fn Label.gap(self) -> List<Vector> {
  reach = if @reading.unit == :inches { 21.5 } else { 19.0 }
  (along, across) = (Vector.toward(@degrees) * reach, Vector.toward(@degrees + 90.0) * 7.0)
  at = @at()
  [at - along - across, at + along - across, at + along + across, at - along + across]
}
