// 30 to the east, and then 10 to the south.
const elbow: List<Vector> = [Vector {}, Vector { x: 30.0 }, Vector { x: 30.0, y: 10.0 }]

test "stations are evenly spaced along a line, round its corners" {
  found = stations(elbow, 4)
  expect found.map(station => station.at.coordinates())
    == ["5.0 0.0", "15.0 0.0", "25.0 0.0", "30.0 5.0"]
  expect found.map(station => station.heading.degrees()) == [0.0, 0.0, 0.0, 90.0]
  expect found.map(station => station.segment) == [1, 1, 1, 2]
}

test "a repeated point has no station, and nor does a line of no length" {
  expect stations([Vector {}, Vector {}, Vector { y: 8.0 }], 1)[0].heading == Vector { y: 1.0 }
  expect stations([Vector {}, Vector {}], 3).is_empty()
}

test "distance is to the nearest part of a line, which may be its end" {
  expect distance(elbow, Vector { x: 12.0, y: -7.0 }) == 7.0
  expect distance(elbow, Vector { x: 33.0, y: 14.0 }) == 5.0
}

expect path(rounded(elbow)) == "M0.0 0.0L22.5 0.0L30.0 2.5L30.0 10.0"
expect path(evened(elbow, 20.0)) == "M0.0 0.0L10.0 0.0L30.0 0.0L30.0 10.0"

expect split(elbow, 2).map(part => path(part))
  == ["M0.0 0.0L20.0 0.0", "M20.0 0.0L30.0 0.0L30.0 10.0"]

test "the nearest place on a line is along a segment or at an end, and a repeated point is skipped" {
  line = [Vector {}, Vector {}, Vector { x: 10.0 }, Vector { x: 10.0, y: 10.0 }]
  expect nearest(line, Vector { x: 13.0, y: 4.0 })
    == Station { at: Vector { x: 10.0, y: 4.0 }, heading: Vector { y: 1.0 }, segment: 3 }
  expect nearest(line, Vector { x: -3.0, y: 1.0 })
    == Station { at: Vector {}, heading: Vector { x: 1.0 }, segment: 2 }
}
