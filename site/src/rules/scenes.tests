import ./samples { field_of }
import ./symbols
import ./wind { Air }

fn looks(chart: Chart) -> List<symbols.Look> {
  air = Air { field: field_of(chart.centers.all, chart.fronts), hemisphere: chart.hemisphere }
  chart.fronts.flat_map(
    drawn => symbols.symbols(drawn.boundary(air.hemisphere), air).map(it => it.look)
  )
}

test "a scene has all of its centers, and the same fronts in either hemisphere" {
  scene = Scene.all[each(0..4)]
  north = stage(scene, first_chart())
  south = stage(scene, Chart { ..first_chart(), hemisphere: :south })
  expect north.centers.all == centers_of(scene) and south.centers.all.size == north.centers.all.size
  expect looks(north) == looks(south)
}
