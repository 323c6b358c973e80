import ./centers { Center }
import ./isobars
import ./samples { field_of, high, low, random_weather }

test "east of a low, the wind blows north in the north and south in the south, and inward in both" {
  field = Field([low(600, 400)], [])
  point = Vector { x: 750.0, y: 400.0 }

  // The slope here is 24 × 1.8 / 150 / 1.6^2.5 = 0.0889, which gives 26.1 knots.
  expect Air { field, hemisphere: :north }.wind(point).coordinates() == "-6.3 -25.3"
  expect Air { field, hemisphere: :south }.wind(point).coordinates() == "-6.3 25.3"
}

test "east of a northern high, the wind blows south and outward" {
  air = Air { field: Field([high(600, 400)], []), hemisphere: :north }
  expect air.wind(Vector { x: 750.0, y: 400.0 }).coordinates() == "6.3 25.3"
}

// How fast the wind goes clockwise round a ring, on average.
fn clockwise_knots(air: Air, middle: Vector, radius: F64) -> F64 {
  var total = 0.0
  for degrees in 0..360 by 10 {
    outward = Vector.toward(F64(degrees))
    total += outward.cross(air.wind(middle + outward * radius))
  }

  total / 36.0
}

// How far out the wind is a center's own: as far as its loop, or halfway to a neighbor. A stronger
// one of its own kind draws it into its own circulation, and leaves it a quarter of the way.
fn own_reach(center: Center, all: [Center]) -> F64 {
  var reach = F64(center.radius)
  for other in all {
    if other.at == center.at { continue }
    share = if other.kind == center.kind and other.strength > center.strength { 0.25 } else { 0.5 }
    reach = min(reach, share * center.at.vector().distance_to(other.at.vector()))
  }

  reach
}

test "switching hemispheres reverses the circulation round every high and low" (seed: u32) {
  weather = random_weather(seed)
  field = field_of(weather.centers, weather.fronts)
  for center in weather.centers {
    reach = own_reach(center, weather.centers)
    for radius in [5.0, 15.0, reach * 0.75, reach] {
      north = clockwise_knots(Air { field, hemisphere: :north }, center.at.vector(), radius)
      south = clockwise_knots(Air { field, hemisphere: :south }, center.at.vector(), radius)
      expect (north > 0.0) == center.is_clockwise(:north)
        and (south > 0.0) == center.is_clockwise(:south)
      expect if center.kind == :high {
        north > 0.0 and south < 0.0
      } else {
        north < 0.0 and south > 0.0
      }
    }
  }
}

// The wind along a closed line, added up all the way round. It's positive if it goes clockwise.
fn circulation(air: Air, ring: [Vector]) -> F64 {
  var total = 0.0, area = 0.0
  for i in 1..ring.size {
    total += air.wind((ring[i - 1] + ring[i]) / 2.0).dot(ring[i] - ring[i - 1])
    area += ring[i - 1].cross(ring[i])
  }

  if area > 0.0 { total } else { -total }
}

// The last three seeds each have a weak low among strong ones, whose own wind doesn't reach far.
test "the wind goes round every closed pressure line, and the other way in the south" {
  set_time_limit(2m)
  weather = random_weather(each(0, 1, 2, 1106, 2930, 3657))
  field = field_of(weather.centers, weather.fronts)
  grid = isobars.pressure_grid(field, :hectopascals)
  rings = isobars.isobars(grid, 4, :hectopascals).filter(it => it.contour.is_closed())
  expect not rings.is_empty()
  for ring in rings {
    line = ring.line()
    north = circulation(Air { field, hemisphere: :north }, line)
    south = circulation(Air { field, hemisphere: :south }, line)
    expect north * south < 0.0 and (north + south).abs() < 0.1 * north.abs()

    // Just south of the ring's northernmost point is inside it.
    top = line.min_by(point => (point.y * 100.0).to_int_clamped()) else panic("an empty ring")
    is_high = field.at(top + Vector { y: 3.0 }) > field.at(top - Vector { y: 3.0 })
    expect (north > 0.0) == is_high
  }
}
