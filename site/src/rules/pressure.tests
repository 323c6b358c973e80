import ./samples { field_of, front, high, low, random_weather }

test "an empty map has normal pressure and no slope" {
  expect Field([], []).at(Vector { x: 500.0 }) == 1013.0
  expect Field([], []).slope(Vector { x: 500.0 }) == Vector {}
}

test "about half of a low's depth is inside the loop that was drawn" {
  expect Field([low(600, 400)], []).at(Vector { x: 750.0, y: 400.0 }).is_near(1001.1, 0.1)
}

test "an oval reaches further along its length" {
  field = Field([Center { ..high(600, 400), stretch: 200, degrees: 90 }], [])
  expect field.at(Vector { x: 600.0, y: 600.0 })
    .is_near(field.at(Vector { x: 700.0, y: 400.0 }), 1e-6)
}

fn expect_true_centers(seed: Int) {
  weather = random_weather(seed)
  field = field_of(weather.centers, weather.fronts)
  for center in weather.centers {
    at = center.at.vector()
    expect field.at(at).is_near(F64(center.pressure()), 1e-6)
    for degrees in 0..360 by 30 {
      outward = Vector.toward(F64(degrees))
      expect field.slope(at + outward * 8.0).dot(outward) * F64(center.kind.sign) < 0.0
    }
  }
}

test "every center has its own pressure, and is a true peak or pit" (seed: u32) {
  expect_true_centers(seed)
}

test "the weakest low is still a pit with a front right beside it" {
  expect_true_centers(each(2950, 7770, 10789, 17967, 26729, 28424))
}

test "the slope turns sharply at a front, toward higher pressure on both sides" {
  field = field_of([low(300, 400)], [front(:cold, [(300, 400), (1000, 400)])])
  slope_at = [-12.0, -4.0, 4.0, 12.0].map(y => field.slope(Vector { x: 600.0, y: 400.0 + y }).y)
  expect slope_at[1] < -0.06 and slope_at[2] > 0.06
  expect slope_at[0].is_near(slope_at[1], 0.015) and slope_at[2].is_near(slope_at[3], 0.015)
}

test "a front has no effect beyond its trough" {
  point = Vector { x: 600.0, y: 531.0 }
  with_front = field_of([low(300, 400)], [front(:cold, [(300, 400), (1000, 400)])])
  expect with_front.at(point) == Field([low(300, 400)], []).at(point)
}

test "skipping the far parts of a front doesn't change its distance" (seed: u32, x: u8, y: u8) {
  point = Vector { x: 200.0 + F64(x) * 3.0, y: F64(y) * 3.0 }
  for drawn in random_weather(seed).fronts {
    plain = min(lines.distance(drawn.line(), point), trough_reach)
    expect distance_within_reach(stretches(drawn.line()), point).is_near(plain, 1e-9)
  }
}

test "the slope is exactly the change in pressure across a unit" (seed: u32, x: u8, y: u8) {
  weather = random_weather(seed)
  field = field_of(weather.centers, weather.fronts)
  (east, south) = (Vector { x: 0.5 }, Vector { y: 0.5 })

  // Besides anywhere, this tries the floor of each trough, its wall and its rim.
  beside = weather.fronts.flat_map(drawn => {
    line = drawn.line()
    [0.0, 1.5, 130.0].map(off => line[Int(x) % line.size] + Vector.toward(F64(y) * 1.5) * off)
  })

  for point in beside + [Vector { x: 200.0 + F64(x) * 3.0, y: F64(y) * 3.0 }] {
    expect field.slope(point) == Vector {
      x: field.at(point + east) - field.at(point - east),
      y: field.at(point + south) - field.at(point - south),
    }
  }
}
