import ./coming
import ./day { Day }
import ./lines
import ./plane { Vector }
import ./samples { field_of, whole_day }
import ./wind { Hemisphere }
import ./symbols
import ./wind { Air }

fn looks(chart: Chart) -> List<symbols.Look> {
  air = Air { field: field_of(chart.centers.all, chart.fronts), hemisphere: chart.hemisphere }
  chart.fronts.flat_map(
    drawn => symbols.symbols(drawn.boundary(air.hemisphere), air).map(it => it.look)
  )
}

test "a scene has all of its centers, and the same fronts in either hemisphere" {
  scene = Scene.all[each(0..4)]
  north = stage(scene, first_chart())
  south = stage(scene, Chart { ..first_chart(), hemisphere: :south })
  expect north.centers.all == centers_of(scene) and south.centers.all.size == north.centers.all.size
  expect looks(north) == looks(south)
}

fn day_of(scene: Scene, hemisphere: Hemisphere = :north) -> Day {
  chart = stage(scene, Chart { ..first_chart(), hemisphere })
  whole_day(chart.centers.all, chart.fronts, hemisphere)
}

test "every center of a scene has a track, and the south's day ends as the north's, mirrored" {
  scene = Scene.all[each(0..4)]
  (north, south) = (day_of(scene).hours[24], day_of(scene, :south).hours[24])
  for i, center in centers_of(scene) {
    expect north.centers[i].at != center.at and south.centers[i].at == mirrored(north.centers[i].at)
    expect south.centers[i].pressure() == north.centers[i].pressure()
  }

  for i, moved in north.fronts {
    expect moved.line.all(point => {
      lines.distance(south.fronts[i].line, Vector { x: point.x, y: 780.0 - point.y }) < 2.0
    })
  }
}

// These fronts fold and slide round corners, so this follows the very part that a symbol stands on.
// Near a low its path bends within the hour, so a symbol whose wind runs along the line is left
// out.
test "all day, the parts of the scenes' fronts go toward their symbols" {
  whole = day_of(each(Scene.storm, Scene.wave, Scene.summer))
  var checked = 0
  for hour, weather in whole.hours[..24] {
    air = weather.air()
    for i, moving in weather.fronts {
      for it in symbols.symbols(moving, air) {
        (way, knots) = (it.facing.vector().with_length(1.0), air.wind(it.at))
        if knots.dot(way) < max(0.5, knots.length() / 2.0) { continue }
        part = whole.hours[hour + 1].fronts[i].moves.min_by(move => {
          (move.from.distance_to(it.at) * 1000.0).to_int_clamped()
        }) else panic("it has no parts")

        expect (part.to - part.from).dot(way) > 0.0
        checked += 1
      }
    }
  }

  expect checked > 200
}

test "on the first chart a front reaches a town, and the three fronts meet at every hour" {
  whole = day_of(:storm)
  expect first_chart().country.towns.filter_map(town => {
    coming.next_front(whole, town.at.vector(), 0).map(it => "{town.name}: {it.words()}")
  }) == ["Rookstow: Cold front by +22 h"]

  for weather in whole.hours {
    [occluded, warm, cold] = weather.fronts else panic("a front has gone")
    expect occluded.line.last() == warm.line[0] and cold.line.last() == warm.line[0]
  }
}
