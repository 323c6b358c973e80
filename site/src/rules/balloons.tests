import ./centers
import ./country { Town }
import ./land { Land }
import ./plane { Point }
import ./pressure { Field }
import ./samples { high, low }

const middle = Vector { x: 600.0, y: 390.0 }
const start = Vector { x: 750.0, y: 390.0 }

fn flown(
  center: centers.Center,
  hemisphere: wind.Hemisphere,
  hours: F64,
  frames: Int = 1,
) -> Balloon {
  var balloon = Balloon(:red, start)
  air = Air { field: Field([center], []), hemisphere }
  for _ in 0..frames { balloon.drift(air, hours / F64(frames)) }
  balloon
}

test "in an hour of a 26 knot wind, a balloon goes 48 km" {
  expect flown(low(600, 390), :north, 1.0).kilometers.is_near(48.5, 0.3)
}

test "a balloon spirals into a low and out of a high, and the other way round in the south" {
  for hemisphere in wind.Hemisphere.all {
    (into, out_of) =
      (flown(low(600, 390), hemisphere, 10.0).at, flown(high(600, 390), hemisphere, 10.0).at)
    expect into.distance_to(middle) < 130.0 and out_of.distance_to(middle) > 170.0
    expect (into.y < 390.0) == (hemisphere == :north)
      and (out_of.y > 390.0) == (hemisphere == :north)
  }
}

test "the frame rate doesn't change where a balloon goes" {
  (slow, fast) =
    (flown(low(600, 390), :north, 48.0), flown(low(600, 390), :north, 48.0, frames: 2000))
  expect slow.at.distance_to(fast.at) < 0.1
}

test "a flight ends after four days, and its story says where" {
  towns = [
    Town { name: "Ayr", at: Point { x: 760, y: 390 } },
    Town { name: "Bude", at: Point { x: 600, y: 400 } },
  ]
  place = Country { name: "", land: Land { seed: 1 }, towns }
  balloon = flown(low(600, 390), :north, 500.0)
  expect not balloon.is_aloft() and balloon.hours.is_near(96.0, 0.11)

  // It comes in by one part in 4.12 of the way that it flies, and it starts 600 km out.
  expect balloon.kilometers.is_near((150.0 - balloon.at.distance_to(middle)) * 4.0 * 4.123, 5.0)
  expect Balloon { ..balloon, kilometers: 2346.0 }.story(place)
    == "The red balloon from Ayr flew 2,350 km and came down near Bude."
  expect ending(Vector { x: 100.0, y: 100.0 }, place) == "came down at sea"
  expect ending(Vector { x: 1100.0, y: -1.0 }, place) == "left the map to the north"
}
