// The key to the map's symbols, and its scale.
import ../rules/plane { Vector, height, kilometers_per_unit }
import ../rules/symbols { Look, Shape, Symbol }
import ../rules/wind { Arrow }
import ../state/document
import ./weather

pub view Legend() {
  live apart = document.unit.read_whole(document.chart.interval)

  <ul class="legend" aria-label="Key">
    for look in Look.all {
      <li>
        <svg viewBox="0 -16 64 30" aria-hidden="true">
          <weather.FrontLine line={[Vector {}, Vector { x: 64.0 }]} symbols={sample(look)}/>
        </svg>
        "{look.name}"
      </li>
    }
    if document.chart.centers.all.any(center => center.end is not none) {
      <li>
        <svg viewBox="30 -15 44 30" aria-hidden="true">
          <weather.Track from={Vector {}} to={Vector { x: 72.0 }}/>
        </svg>
        "track to +24 h"
      </li>
    }
    if document.chart.wind_style != :hidden {
      for knots in [5, 10, 50] {
        <li>
          <svg viewBox="-28 -15 56 30" aria-hidden="true"><weather.WindMark knots={knots}/></svg>
          "{knots} knots"
        </li>
      }
    }
    <li class="note">
      "Lines every {@apart.words()} · {document.chart.hemisphere.label} hemisphere"
    </li>
  </ul>
}

fn sample(look: Look) -> List<Symbol> {
  (up, down) = (Arrow { east: 0, south: -1 }, Arrow { east: 0, south: 1 })
  first: Shape = if look == :warm { :bump } else { :triangle }
  second: Shape = if look == :cold { :triangle } else { :bump }
  [
    Symbol { at: Vector { x: 16.0 }, facing: up, shape: first, look },
    Symbol {
      at: Vector { x: 48.0 },
      facing: if look == :stationary { down } else { up },
      shape: second,
      look,
    },
  ]
}

pub view ScaleBar() {
  live length = 500.0 / kilometers_per_unit

  <g class="scale" transform="translate(16 {height - 16})">
    <rect width={@length} height="5"/>
    <rect class="filled" width={@length / 2.0} height="5"/>
    <text x={@length + 7.0} y="7">"500 km"</text>
  </g>
}
