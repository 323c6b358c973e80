import ./coming
import ./day { Day, Snapshot }
import ./lines
import ./marks
import ./plane { Vector }
import ./samples { field_of }
import ./symbols
import ./wind { Air }

// A file as the page saves it, with every part of the format.
const sample = concat([
  `{"country":{"name":"Oz","land":{"seed":7,"outlines":[[{"x":-70,"y":9},{"x":400,"y":80},`,
  `{"x":90,"y":500}]]},"towns":[{"name":"Löwen","at":{"x":120,"y":200}}]},"centers":{"all":[`,
  `{"kind":"low","at":{"x":470,"y":230},"strength":36,"radius":150,"stretch":135,"degrees":-25},`,
  `{"kind":"high","at":{"x":960,"y":590},"strength":18,"radius":210,"stretch":100,"degrees":0}]},`,
  `"fronts":[{"kind":"natural","points":[{"x":470,"y":230},{"x":270,"y":715}],"is_swapped":true}],`,
  `"hemisphere":"south","interval":5,"wind_style":"arrows"}`,
]).utf8_lossy()

// A file can hold what no stroke makes, such as a front that has no length or is off the sheet.
fn expect_usable(take chart: Chart) {
  air = Air { field: field_of(chart.centers.all, chart.fronts), hemisphere: chart.hemisphere }
  for front in chart.fronts {
    found = symbols.symbols(front.boundary(air.hemisphere), air)
    expect lines.split(front.line(), found.size).size == max(found.size, 1)
    expect not symbols.describe(found).is_empty()
  }

  var day =
    Day(Snapshot(chart.centers.all, chart.fronts[..min(chart.fronts.size, 2)], chart.hemisphere))
  day.work_out(1)
  for front in day.hours[1].fronts {
    found = symbols.symbols(front, day.hours[1].air())
    expect lines.split(front.line, found.size).size == max(found.size, 1)
    expect front.line.all(point => point.length() < 4000.0)
    _ = coming.next_front(day, front.line[0], 0)
  }

  for mark in marks.all(chart) { marks.shift(edit chart, mark, Vector { x: 30.0 }) }
  for mark in marks.all(chart).reversed() { marks.remove(edit chart, mark) }
  expect marks.all(chart).is_empty()
}

test "a saved file is read, and written back the same" {
  chart = json.decode<Chart>(sample)
  expect json.encode(chart) == sample
  expect_usable(chart)
}

test "a file from before there were tracks has none" {
  expect json.decode<Chart>(sample).centers.all.all(it => it.at_hour(24) == it and it.end is none)
}

test "a file keeps its tracks" {
  tracked =
    sample.replace(`"degrees":-25`, `"degrees":-25,"end":{"x":600,"y":90},"end_strength":40`)
  chart = json.decode<Chart>(tracked)
  expect json.encode(chart) == tracked
    and chart.centers.all[0].at_hour(24).title(:hectopascals) == "973 hPa low"
}

test "a file keeps its unit, and one from before there was a choice is in hPa" {
  earlier = json.decode<Chart>(sample)
  in_inches = sample.replace(`"arrows"`, `"arrows","unit":"inches"`)
  expect earlier.unit() == :hectopascals and json.decode<Chart>(in_inches).unit() == :inches
  expect json.encode(earlier.with_unit(:inches)) == in_inches
  expect json.encode(json.decode<Chart>(in_inches).with_unit(:hectopascals)) == sample
}

test "any weather that a file can hold can be drawn, moved and removed" (chart: Chart) {
  expect_usable(chart)
}
