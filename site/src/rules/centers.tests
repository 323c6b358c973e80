fn low_at(x: Int) -> Center {
  Center { kind: :low, at: Point { x, y: 300 }, strength: 20, radius: 150 }
}

test "a center can't be added or moved to within 90 of another" {
  var centers = Centers()
  expect centers.add(low_at(100)) and not centers.add(low_at(189)) and centers.add(low_at(190))
  expect not centers.replace(1, low_at(150)) and centers.replace(1, low_at(200))
  expect centers.all == [low_at(100), low_at(200)]
}

test "a file with crowded centers can't be read" {
  expect json.try_decode<Centers>(`{"all":` + json.encode([low_at(100), low_at(190)]) + "}")
    is not none
  expect json.try_decode<Centers>(`{"all":` + json.encode([low_at(100), low_at(110)]) + "}") is none
}

expect low_at(0).pressure() == 993
expect Center { ..low_at(0), kind: :high }.pressure() == 1033
