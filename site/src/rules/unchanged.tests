// A saved chart holds no lines, winds or symbols, so a change to the model would redraw it. These
// checksums are of the weather that people's charts already have.
import crc
import ./isobars
import ./plane { Vector }
import ./samples { field_of, random_weather }
import ./symbols
import ./wind { Air }

fn checksum(seed: Int) -> u32 {
  weather = random_weather(seed)
  air = Air { field: field_of(weather.centers, weather.fronts), hemisphere: :north }
  var drawn = ""
  for isobar in isobars.isobars(isobars.pressure_grid(air.field, :hectopascals), 4, :hectopascals) {
    drawn.add("{isobar.reading.figure()} {isobar.contour.path()}")
  }

  for y in 0..plane.height by 60 {
    for x in 0..plane.width by 60 {
      drawn.add(air.wind(Vector { x: F64(x), y: F64(y) }).coordinates())
    }
  }

  for front in weather.fronts {
    for it in symbols.symbols(front.boundary(air.hemisphere), air) {
      drawn.add("{it.look.name} {it.at.coordinates()} {it.facing.vector().coordinates()}")
    }
  }

  crc.crc32(0, drawn.bytes)
}

test "a crowded chart keeps its pressure lines, winds and fronts" {
  set_time_limit(2m)
  expect [1, 1106, 2930].map(seed => checksum(seed)) == [67995124, 1870055830, 2566834506]
}
