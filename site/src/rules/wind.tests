import ./samples { high, low, random_weather }

test "east of a low, the wind blows north in the north and south in the south, and inward in both" {
  field = Field([low(600, 400)], [])
  point = Vector { x: 750.0, y: 400.0 }

  // The slope here is 24 × 1.8 / 150 / 1.6^2.5 = 0.0889, which gives 26.1 knots.
  expect Air { field, hemisphere: :north }.wind(point).coordinates() == "-6.3 -25.3"
  expect Air { field, hemisphere: :south }.wind(point).coordinates() == "-6.3 25.3"
}

test "east of a northern high, the wind blows south and outward" {
  air = Air { field: Field([high(600, 400)], []), hemisphere: :north }
  expect air.wind(Vector { x: 750.0, y: 400.0 }).coordinates() == "6.3 25.3"
}

// How fast the wind goes clockwise round a ring, on average.
fn clockwise_knots(air: Air, middle: Vector, radius: F64) -> F64 {
  var total = 0.0
  for degrees in 0..360 by 10 {
    outward = Vector.toward(F64(degrees))
    total += outward.cross(air.wind(middle + outward * radius))
  }

  total / 36.0
}

test "switching hemispheres reverses the circulation round every high and low" (seed: u32) {
  weather = random_weather(seed)
  field = Field(weather.centers, weather.fronts)
  for center in weather.centers {
    for radius in [5.0, 15.0] {
      north = clockwise_knots(Air { field, hemisphere: :north }, center.at.vector(), radius)
      south = clockwise_knots(Air { field, hemisphere: :south }, center.at.vector(), radius)
      expect (north > 0.0) == center.is_clockwise(:north)
        and (south > 0.0) == center.is_clockwise(:south)
      expect if center.kind == :high {
        north > 0.0 and south < 0.0
      } else {
        north < 0.0 and south > 0.0
      }
    }
  }
}
