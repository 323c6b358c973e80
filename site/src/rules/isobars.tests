import ./centers { Center }
import ./samples { field_of, low, random_weather }

test "a low of 989 has a line at each multiple of the interval from there up to 1013" {
  grid = pressure_grid(Field([low(600, 390)], []))
  for (interval, expected) in [
    (4, "992 996 1000 1004 1008 1012"),
    (5, "990 995 1000 1005 1010"),
    (8, "992 1000 1008"),
  ] {
    expect Set.of(isobars(grid, interval).map(it => "{it.hectopascals}")).keys().join(" ")
      == expected
  }
}

test "labels keep off the places that aren't clear" {
  found = labels(isobars(pressure_grid(Field([low(600, 390)], [])), 4), at => at.y > 390.0)
  expect found.size >= 4
    and found.all(label => label.at().y > 390.0 and label.degrees.abs() <= 90.0)
}

test "a label is on a line of its own pressure, and clear of the others" {
  for seed in 0..6 {
    weather = random_weather(seed)
    all = isobars(pressure_grid(field_of(weather.centers, weather.fronts)), intervals[seed % 5])
    found = labels(all, _ => true)
    expect not found.is_empty()
    for label in found {
      nearest = all.min_by(it => (lines.distance(it.line(), label.at()) * 1000.0).to_int_clamped())
      expect nearest?.hectopascals == label.hectopascals
      expect found.count(other => other.at().distance_to(label.at()) < 40.0) == 1
    }
  }
}

test "a label is written along its line, in a gap that's long enough for four figures" {
  found = labels(isobars(pressure_grid(Field([low(600, 390)], [])), 4), at => at.x > 660.0)
  expect found.any(label => 20.0 < label.degrees.abs() < 70.0)
  for label in found {
    outward = (label.at() - Vector { x: 600.0, y: 390.0 }).with_length(1.0)
    way = Vector.toward(label.degrees)
    expect way.dot(outward).abs() < 0.1

    gap = label.gap() + [label.gap()[0]]
    for side in [-1.0, 1.0] {
      expect lines.encloses(gap, label.at() + way * (16.0 * side))
      expect not lines.encloses(gap, label.at() + outward * (9.0 * side))
    }
  }
}

test "the pressure along a line is what the line says" {
  field = field_of(
    [low(400, 390), samples.high(850, 300)],
    [samples.front(:cold, [(400, 390), (200, 700)])],
  )
  for isobar in isobars(pressure_grid(field), 4) {
    expect isobar.line().all(point => field.at(point).is_near(F64(isobar.hectopascals), 0.4))
  }
}

test "a front in slack air leaves no tiny rings along its trough" {
  field = field_of([low(500, 350)], [samples.front(:cold, [(500, 350), (20, 600)])])
  grid = pressure_grid(field)
  expect contours.trace(grid, 4).count(it => it.level == 8) > 1
  expect isobars(grid, 4).count(it => it.hectopascals == 1008) == 1
}

test "the only lines that are left out are rings a few squares across" {
  set_time_limit(2m)
  weather = random_weather(each(0..6))
  grid = pressure_grid(field_of(weather.centers, weather.fronts))
  drawn = isobars(grid, 2).map(it => it.contour)
  for contour in contours.trace(grid, 2).filter(it => not drawn.has(it)) {
    expect contour.is_closed()
    expect contour.dots.all(dot => dot.vector().distance_to(contour.dots[0].vector()) < 50.0)
  }
}

test "a short line across a corner of the map is drawn, and so is a small ring round a low" {
  in_corner = isobars(pressure_grid(Field([low(0, 0, strength: 14)], [])), 10)
  expect in_corner.map(it => it.hectopascals) == [1000, 1010]

  // 1013 - 14 / (1 + 0.6 × (r / 50)²)^1.5 is 1000 where r is 14.5, which is five squares across.
  tight = Center { ..low(600, 390, strength: 14), radius: 50 }
  in_middle = isobars(pressure_grid(Field([tight], [])), 10)
  expect in_middle.count(it => it.hectopascals == 1000) == 1
}

// The grid holds 250 hPa either side of 1000, and would quietly flatten anything beyond that.
test "no chart's pressure is far outside that of its centers" (seed: u32, x: u8, y: u8) {
  weather = random_weather(seed)
  point = Vector { x: F64(x) * 4.7, y: F64(y) * 3.0 }
  expect 958.0 < field_of(weather.centers, weather.fronts).at(point) < 1063.001
}

// The claims would all hold of a chart with no lines, so this counts what ought to be there.
test "at the map's full size, a line crosses every side whose ends are on either side of its level" {
  set_time_limit(2m)
  weather = random_weather(each(0, 1106, 2930))
  grid = pressure_grid(field_of(weather.centers, weather.fronts))
  var crossings = 0
  for (east, south) in [(1, 0), (0, 1), (1, 1)] {
    for row in 0..=grid.rows - south {
      for column in 0..=grid.columns - east {
        (from, to) = (grid.corner(column, row), grid.corner(column + east, row + south))
        crossings += (from.height.floor_div(4000) - to.height.floor_div(4000)).abs()
      }
    }
  }

  expect crossings > 0 and contours.trace(grid, 4).sum(it => Set.of(it.dots).size) == crossings
}
