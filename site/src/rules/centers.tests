import ./samples { deepening_low, high, low, sent }

fn low_at(x: Int) -> Center {
  Center { kind: :low, at: Point { x, y: 300 }, strength: 20, radius: 150 }
}

test "a center can't be added or moved to within 90 of another" {
  var centers = Centers()
  expect centers.add(low_at(100)) is none
  expect centers.add(low_at(189)) == Obstacle.clash(0) and centers.add(low_at(190)) is none
  expect centers.replace(1, low_at(150)) == 0 and centers.replace(1, low_at(200)) is none
  expect centers.all == [low_at(100), low_at(200)]
}

test "a file with crowded centers can't be read" {
  expect json.try_decode<Centers>(`{"all":` + json.encode([low_at(100), low_at(190)]) + "}")
    is not none
  expect json.try_decode<Centers>(`{"all":` + json.encode([low_at(100), low_at(110)]) + "}") is none
}

expect low_at(0).pressure() == 993
expect Center { ..low_at(0), kind: :high }.pressure() == 1033

fn summary(center: Center) -> Text { "{center.at.x} {center.at.y} {center.pressure()}" }

test "a center goes straight and steadily, and so does its pressure" {
  expect [0, 1, 6, 24].map(hour => summary(deepening_low().at_hour(hour)))
    == ["300 400 989", "310 395 989", "360 370 986", "540 280 977"]
}

test "halves go up, whichever way a place or a pressure is changing" {
  expect summary(Center { ..sent(low(300, 400), 288, 412), end_strength: 12 }.at_hour(1))
    == "300 401 990"
  expect summary(Center { ..high(300, 400), end_strength: 12 }.at_hour(1)) == "300 400 1037"
  expect summary(Center { ..high(300, 400), end_strength: 36 }.at_hour(1)) == "300 400 1038"
}

test "a track is refused for the first hour at which it crowds another center" {
  var centers = Centers()
  (west, east) = (low(300, 400), high(600, 400))
  expect centers.add(west) is none and centers.add(east) is none
  expect [510, 511, 900].map(x => centers.first_clash(sent(west, x, 400), replacing: 0))
    == [none, 24, 9]
  expect centers.replace(0, sent(west, 900, 400)) == 9 and centers.all == [west, east]

  expect centers.replace(1, sent(east, 600, 700)) is none
  expect centers.replace(0, sent(west, 600, 400)) is none
  expect centers.replace(1, east) == 17 and centers.add(low(450, 400)) == Obstacle.clash(5)
}

fn can_read(all: [Center], from: Str = "", to: Str = "") -> Bool {
  text = `{"all":` + json.encode(all) + "}"
  json.try_decode<Centers>(if from == "" { text } else { text.replace(from, to) }) is not none
}

test "a file can't have tracks that come too close, leave the map or end beyond the limits" {
  expect [510, 511, 900].map(x => can_read([sent(low(300, 400), x, 400), high(600, 400)]))
    == [true, false, false]

  storm = [Center { ..sent(low(300, 400), 1200, 400), end_strength: 50 }]
  expect can_read(storm)
  expect not can_read(storm, from: "1200", to: "1201")
  expect not can_read(storm, from: `"end_strength":50`, to: `"end_strength":51`)
}
