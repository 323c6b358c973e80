import ./centers { Center }
import ./samples { field_of, low, random_weather }

fn lines_of(field: Field, interval: Interval, unit: Unit = :hectopascals) -> List<Isobar> {
  isobars(pressure_grid(field, unit), interval, unit)
}

fn figures_round_low(interval: Interval, unit: Unit) -> Text {
  all = lines_of(Field([low(600, 390)], []), interval, unit)
  Set.of(all.map(it => it.reading.figure())).keys().join(" ")
}

test "a low of 989 has a line at each multiple of the interval from there up to 1013" {
  for (interval, expected) in [
    (4, "992 996 1000 1004 1008 1012"),
    (5, "990 995 1000 1005 1010"),
    (8, "992 1000 1008"),
  ] {
    expect figures_round_low(interval, :hectopascals) == expected
  }
}

test "in inches, it has one at each multiple of the interval from 29.21 up to 29.91" {
  for (interval, expected) in [
    (2, "29.22 29.28 29.34 29.40 29.46 29.52 29.58 29.64 29.70 29.76 29.82 29.88"),
    (4, "29.28 29.40 29.52 29.64 29.76 29.88"),
    (5, "29.25 29.40 29.55 29.70 29.85"),
    (8, "29.28 29.52 29.76"),
    (10, "29.40 29.70"),
  ] {
    expect figures_round_low(interval, :inches) == expected
  }
}

test "labels keep off the places that aren't clear" {
  found = labels(lines_of(Field([low(600, 390)], []), 4), at => at.y > 390.0)
  expect found.size >= 4
    and found.all(label => label.at().y > 390.0 and label.degrees.abs() <= 90.0)
}

test "a label is on a line of its own pressure, and clear of the others" {
  unit = each(Unit.hectopascals, Unit.inches)
  for seed in 0..6 {
    weather = random_weather(seed)
    all = lines_of(field_of(weather.centers, weather.fronts), intervals[seed % 5], unit)
    found = labels(all, _ => true)
    expect not found.is_empty()
    for label in found {
      nearest = all.min_by(it => (lines.distance(it.line(), label.at()) * 1000.0).to_int_clamped())
      expect nearest?.reading == label.reading
      expect found.count(other => other.at().distance_to(label.at()) < 40.0) == 1
    }
  }
}

test "a label is written along its line, in a gap that's long enough for its figures" {
  (unit, half_width) = each((Unit.hectopascals, 16.0), (Unit.inches, 19.5))
  found = labels(lines_of(Field([low(600, 390)], []), 4, unit), at => at.x > 660.0)
  expect found.any(label => 20.0 < label.degrees.abs() < 70.0)
  for label in found {
    outward = (label.at() - Vector { x: 600.0, y: 390.0 }).with_length(1.0)
    way = Vector.toward(label.degrees)
    expect way.dot(outward).abs() < 0.1

    gap = label.gap() + [label.gap()[0]]
    for side in [-1.0, 1.0] {
      expect lines.encloses(gap, label.at() + way * (half_width * side))
      expect not lines.encloses(gap, label.at() + outward * (9.0 * side))
    }
  }
}

test "the pressure along a line is what the line says" {
  (unit, hectopascals_each) = each((Unit.hectopascals, 1.0), (Unit.inches, 33.8639))
  field = field_of(
    [low(400, 390), samples.high(850, 300)],
    [samples.front(:cold, [(400, 390), (200, 700)])],
  )
  for isobar in lines_of(field, 4, unit) {
    said = isobar.reading.figure().to_float() else panic("it isn't a number")
    expect isobar.line().all(point => field.at(point).is_near(said * hectopascals_each, 0.4))
  }
}

// A label that had been converted and rounded would be out by up to 0.005 of an inch. The grid's
// straight sides can cut 0.0011 off the top of these domes.
test "a line in inches is at its label's very pressure, round the deepest low and the highest high" {
  field = Field([each(low(600, 390, strength: 50), samples.high(600, 390, strength: 50))], [])
  all = lines_of(field, 2, :inches)
  expect Set.of(all.map(it => it.reading.count)).size >= 23
  for isobar in all {
    said = F64(isobar.reading.count) / 100.0
    expect isobar.line().all(point => (field.at(point) / 33.8639).is_near(said, 0.0011))
  }
}

test "a front in slack air leaves no tiny rings along its trough" {
  field = field_of([low(500, 350)], [samples.front(:cold, [(500, 350), (20, 600)])])
  grid = pressure_grid(field, :hectopascals)
  expect contours.trace(grid, 4).count(it => it.level == 8) > 1
  expect isobars(grid, 4, :hectopascals).count(it => it.reading.count == 1008) == 1
}

test "the only lines that are left out are rings a few squares across" {
  set_time_limit(2m)
  weather = random_weather(each(0..6))
  grid = pressure_grid(field_of(weather.centers, weather.fronts), :hectopascals)
  drawn = isobars(grid, 2, :hectopascals).map(it => it.contour)
  for contour in contours.trace(grid, 2).filter(it => not drawn.has(it)) {
    expect contour.is_closed()
    expect contour.dots.all(dot => dot.vector().distance_to(contour.dots[0].vector()) < 50.0)
  }
}

test "a short line across a corner of the map is drawn, and so is a small ring round a low" {
  in_corner = lines_of(Field([low(0, 0, strength: 14)], []), 10)
  expect in_corner.map(it => it.reading.count) == [1000, 1010]

  // 1013 - 14 / (1 + 0.6 × (r / 50)²)^1.5 is 1000 where r is 14.5, which is five squares across.
  tight = Center { ..low(600, 390, strength: 14), radius: 50 }
  in_middle = lines_of(Field([tight], []), 10)
  expect in_middle.count(it => it.reading.count == 1000) == 1
}

// The grid holds 250 hPa either side of 1000, or 2.50 inches either side of 30, which is from 931
// to 1100 hPa. It would quietly flatten anything beyond that.
test "no chart's pressure is far outside that of its centers" (seed: u32, x: u8, y: u8) {
  weather = random_weather(seed)
  point = Vector { x: F64(x) * 4.7, y: F64(y) * 3.0 }
  expect 958.0 < field_of(weather.centers, weather.fronts).at(point) < 1063.001
}

// The claims would all hold of a chart with no lines, so this counts what ought to be there.
test "at the map's full size, a line crosses every side whose ends are on either side of its level" {
  set_time_limit(2m)
  weather = random_weather(each(0, 1106, 2930))
  grid = pressure_grid(field_of(weather.centers, weather.fronts), :hectopascals)
  var crossings = 0
  for (east, south) in [(1, 0), (0, 1), (1, 1)] {
    for row in 0..=grid.rows - south {
      for column in 0..=grid.columns - east {
        (from, to) = (grid.corner(column, row), grid.corner(column + east, row + south))
        crossings += (from.height.floor_div(4000) - to.height.floor_div(4000)).abs()
      }
    }
  }

  expect crossings > 0 and contours.trace(grid, 4).sum(it => Set.of(it.dots).size) == crossings
}
