import ./land { Land, Terrain }
import ./scenes

test "a letter is found before the front that starts under it" {
  chart = scenes.first_chart()
  now = Snapshot(chart.centers.all, chart.fronts, :north)
  expect find(chart, now, Vector { x: 486.0, y: 205.0 }) == Mark.center(0)
  expect find(chart, now, Vector { x: 270.0, y: 705.0 }) == Mark.front(2)
  expect find(chart, now, Vector { x: 300.0, y: 400.0 }) is none
}

test "however a mark is pushed about, it stays on the sheet" (pushes: [(u8, i16, i16)]) {
  var chart = scenes.first_chart()
  for (which, x, y) in pushes {
    mark = all(chart)[Int(which) % all(chart).size]
    shift(edit chart, mark, Vector { x: F64(x), y: F64(y) })
    expect anchor(chart, mark).is_on_sheet()
  }

  expect lines.length(chart.fronts[2].line())
    .is_near(lines.length(scenes.first_chart().fronts[2].line()), 0.01)
}

test "a full chart refuses more, and says why" {
  var chart = scenes.first_chart()
  for _ in 3..12 {
    _ = add_front(edit chart, [Vector {}, Vector { x: 200.0 }], :cold)
  }

  expect add_front(
    edit chart,
    [Vector {}, Vector { x: 200.0 }],
    :cold,
  ) fails Refusal.too_many_fronts

  for i in 4..12 {
    _ = add_center(edit chart, [Vector { x: F64(i) * 100.0, y: 770.0 }], :low)
  }

  expect add_center(edit chart, [Vector {}], :low) fails Refusal.too_many_centers

  for seed in 6..12 { _ = add_town(edit chart, Vector {}, seed) }
  expect add_town(edit chart, Vector {}, 0) fails Refusal.too_many_towns

  for _ in 10..24 { add_land(edit chart, [Vector {}]) }
  expect add_land(edit chart, [Vector {}]) fails Refusal.too_much_land
}

// Strokes this small are mostly specks and slivers, and some of them lie along the sheet's edge.
type Wobble = Int where -30 <= it <= 30

test "any stroke with the Land tool makes land, close to where it was drawn" (
  seed: u32,
  x: u8,
  y: u8,
  wobbles: [(Wobble, Wobble); 4],
) {
  start = Vector { x: F64(x) * 4.7, y: F64(y) * 3.0 }
  stroke = wobbles.map(((east, south)) => {
    (start + Vector { x: F64(east), y: F64(south) }).kept_on_sheet()
  })

  var chart = scenes.first_chart()
  chart.country.land = Land { seed }
  add_land(edit chart, stroke)

  terrain = Terrain(chart.country.land)
  nearby = List.filled_by(61 * 61, i => {
    start + Vector { x: F64(i % 61 - 30), y: F64(i / 61 - 30) } * 3.0
  })

  expect chart.country.land.outlines.size == 1
  expect nearby.count(point => point.is_on_sheet() and terrain.height(point) > 0.0) >= 4
}
