import ./centers
import ./fronts
import ./samples { field_of, front, high, low }

fn sky_at(x: F64, y: F64, centers: [centers.Center], fronts: [fronts.Front]) -> Sky {
  air = Air { field: field_of(centers, fronts), hemisphere: :north }
  at(
    Vector { x, y },
    air,
    fronts.flat_map(drawn => symbols.symbols(drawn.boundary(air.hemisphere), air)),
  ).sky
}

test "the weather changes as each front of a low goes by" {
  // The west half is a cold front that's going south, and the east half a warm one going north.
  (lows, line) = ([low(600, 400)], [front(:natural, [(200, 400), (1000, 400)])])
  expect [480.0, 410.0, 320.0].map(y => sky_at(350.0, y, lows, line).name)
    == ["showers_coming", "squalls", "clearing"]
  expect [320.0, 480.0].map(y => sky_at(850.0, y, lows, line).name) == ["rain", "misty"]
}

test "away from fronts, the sky goes by the pressure" {
  expect sky_at(600.0, 400.0, [low(600, 400)], []) == :stormy
  expect sky_at(600.0, 400.0, [high(600, 400)], []) == :clear
  expect sky_at(600.0, 400.0, [], []) == :cloudy
}

expect wind_in_words(Vector { x: 0.4 }) == "Calm"
expect wind_in_words(Vector { y: 1.0 }) == "Light air from the north, 1 knot"
expect wind_in_words(Vector { x: 24.0, y: -24.0 }) == "Gale from the southwest, 34 knots"
