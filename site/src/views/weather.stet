// The weather's layers of the map.
import ../rules/barbs
import ../rules/centers { Center }
import ../rules/grid { dots_per_unit }
import ../rules/lines
import ../rules/plane { Point, Vector, height, width }
import ../rules/sizes
import ../rules/symbols { Symbol }
import ../state/analysis
import ../state/document

pub view PressureLines() {
  live gaps = analysis.labels.map(label => lines.path(label.gap()) + "Z").join("")

  <clipPath id="label-gaps">
    <path clip-rule="evenodd" d="M0 0H{width}V{height}H0Z{@gaps}"/>
  </clipPath>
  <g clip-path="url(#label-gaps)">
    <g class="isobars" transform="scale({1.0 / F64(dots_per_unit)})">
      for i, isobar in analysis.pressure_lines key i {
        <path data-pressure={isobar.reading.figure()} d={isobar.contour.path()}/>
      }
    </g>
  </g>
  for i, label in analysis.labels key i {
    <text class="isobar-label" transform={placed(label.at(), label.degrees)}>
      {label.reading.figure()}
    </text>
  }
}

// The transform for something that's drawn at the origin, pointing east.
fn placed(at: Vector, degrees: F64) -> Text {
  "translate({at.coordinates()}) rotate({degrees.to_fixed(1)})"
}

pub view WindMarks() {
  if document.chart.wind_style != :hidden {
    <g class="wind-marks">
      for i, mark in analysis.wind_marks key i {
        <WindMark
          knots={barbs.whole_knots(mark.wind)}
          transform={placed(mark.at, mark.wind.degrees())}
        />
      }
    </g>
  }
}

pub view WindMark(knots: Size, ...path) {
  <path class="wind-mark" class.calm={barbs.is_calm(knots)} d={wind_path(knots)} .../>
}

fn wind_path(knots: Size) -> Text {
  if document.chart.wind_style == :arrows { return barbs.arrow_path(knots) }
  barbs.barb_path(knots, document.chart.hemisphere)
}

pub view Fronts() {
  for i, line in analysis.front_lines key i {
    <FrontLine line={line} symbols={analysis.front_symbols[i]}/>
  }
}

// Each symbol colors its own share of the line.
pub view FrontLine(line: [Vector], symbols: [Symbol]) {
  live shares = lines.split(line, symbols.size)

  <g class="front">
    for i, symbol in symbols key i {
      <g class="{symbol.look.name} {symbol.shape.name}">
        <path class="line" d={lines.path(@shares[i])}/>
        <path
          class="symbol"
          d={outline(symbol.shape)}
          transform={placed(symbol.at, symbol.facing.vector().degrees())}
        />
      </g>
    }
  </g>
}

table outline(shape: symbols.Shape) -> Str {
  :triangle => "M0-10L15 0L0 10Z"
  :bump     => "M0-9.5h1.5a9.5 9.5 0 0 1 0 19H0Z"
}

// A wash of color under each center.
pub view Glows() {
  for kind in centers.Kind.all {
    <radialGradient id="glow-{kind.name}" class="glow {kind.name}">
      <stop offset="0" stop-opacity="0.16"/>
      <stop offset="0.5" stop-opacity="0.05"/>
      <stop offset="1" stop-opacity="0"/>
    </radialGradient>
  }
  for i, center in analysis.centers key i {
    <circle r="1.5" transform={oval(center)} class="glow-{center.kind.name}"/>
  }
}

// The transform that turns a circle of radius 1 into a center's loop, at its real size.
pub fn oval(center: Center) -> Text {
  radius = sizes.radius(center, analysis.centers)
  size = Vector { x: radius * center.aspect(), y: radius / center.aspect() }
  "{placed(center.at.vector(), F64(center.degrees))} scale({size.coordinates()})"
}

// What's left of each center's track. Like a pressure line, its shaft leaves a gap for a label.
pub view Tracks() {
  <g class="tracks">
    for i, center in analysis.centers key i {
      end = center.end else continue
      <g class={center.kind.name}>
        <Track from={center.at.vector()} to={end.vector()} clip-path="url(#label-gaps)"/>
      </g>
    }
  </g>
}

pub view Track(from: Vector, to: Vector, ...path) {
  if from == to { return }

  // A long one starts clear of its letter, and the shaft stops inside the head.
  way = to - from
  start = from + way.with_length((way.length() - 30.0).clamp(0.0, 32.0))
  <g class="track">
    <path class="shaft" d={lines.path([start, to - way.with_length(min(way.length(), 12.0))])} .../>
    <path class="head" d="M0 0L-19-9L-14 0L-19 9Z" transform={placed(to, way.degrees())}/>
  </g>
}

pub view Letters() {
  for i, center in analysis.centers key i {
    <g class="center {center.kind.name}" transform="translate({center.at.x} {center.at.y})">
      <text class="letter" y="-5">{center.kind.letter}</text>
      <Figure at={center.at} figure={document.unit.read_whole(center.pressure()).figure()}/>
    </g>
  }
}

// Whether a figure fits depends on the font and the screen, so it's weather.css that places it.
view Figure(at: Point, figure: Str) {
  // A decimal point is half as wide as a digit.
  live digits = figure.bytes.sum(byte => if byte == '.' { 0.5 } else { 1.0 })

  // Changing a style reorders them. The key makes the element afresh instead, so that an hour's
  // markup is the same however it's reached, as slow/scribbles.mjs checks.
  <text
    class="reading"
    key="{at.x} {at.y} {@digits}"
    style.--width="{@digits}ch"
    style.--room-west="{at.x}px"
    style.--room-east="{width - at.x}px"
    style.--room-south="{height - at.y}px"
  >
    {figure}
  </text>
}
