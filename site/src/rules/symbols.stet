// The bumps and triangles along a front. The wind decides which side each one goes on.
import ./fronts { Boundary, Front, Side }
import ./lines { Station }
import ./plane { Vector }
import ./wind { Air, Arrow, along, to_right }

pub const symbol_spacing = 44.0

// A heading is 1000 long and a wind is in thousandths of a knot, so this is half a knot. A front
// that's crossed by less is moving at 0 knots, to the nearest knot, and is drawn as stationary.
const least_push = 500_000
pub const least_knots = F64(least_push) / (1000.0 * 1000.0)

pub table Look | title: Str {
  cold         | "cold front"
  warm         | "warm front"
  occluded     | "occluded front"
  stationary   | "stationary front"
}

pub type Shape = triangle | bump

// `facing` points from the line to the symbol's tip.
pub data Symbol { at: Vector, facing: Arrow, shape: Shape, look: Look }

fn facing(heading: Arrow, side: Side) -> Arrow {
  match side {
    :left => Arrow { east: heading.south, south: -heading.east }
    :right => Arrow { east: -heading.south, south: heading.east }
  }
}

// The side that the wind moves a front toward, or none if it doesn't move it.
fn downwind(heading: Arrow, wind: Arrow) -> Side? {
  push = heading.east * wind.south - heading.south * wind.east
  if push >= least_push { return :right }
  if push <= -least_push { return :left }
  none
}

// Each symbol goes by the wind at its own place, since a long front can move both ways at once.
pub fn symbol(
  at: Vector,
  heading: Arrow,
  wind: Arrow,
  kind: fronts.Kind,
  cold_side: Side,
  is_odd: Bool,
) -> Symbol {
  spec is_moving = to_right(heading, wind).abs() >= 500_000

  // A symbol stands square to its line, on the side that the wind blows toward.
  claim identical(result.at, at)
  claim along(result.facing, heading) == 0
  claim if is_moving { along(result.facing, wind) > 0 }
  claim (result.look == :stationary) == not is_moving

  // Nobody reads a cold front as a warm one.
  claim if result.look == :cold { result.shape == :triangle }
  claim if result.look == :warm { result.shape == :bump }
  claim if is_moving and kind == :cold { result.look == :cold }
  claim if is_moving and kind == :warm { result.look == :warm }
  claim if is_moving { (result.look == :occluded) == (kind == :occluded) }

  // On Auto, a front is cold just where the wind takes it away from its cold air.
  claim if is_moving and kind == :natural {
    (result.look == :cold) == ((to_right(heading, wind) > 0) == (cold_side == :left))
  }

  alternating: Shape = if is_odd { :bump } else { :triangle }
  side = downwind(heading, wind) else {
    // By convention, the triangles point at the warm air and the bumps at the cold.
    resting_side = if is_odd { cold_side } else { cold_side.opposite() }
    return Symbol {
      at,
      facing: facing(heading, resting_side),
      shape: alternating,
      look: :stationary,
    }
  }

  look = moving_look(kind, is_toward_cold: side == cold_side)
  shape: Shape = match look {
    :cold => :triangle
    :warm => :bump
    else => alternating
  }

  Symbol { at, facing: facing(heading, side), shape, look }
}

pub table moving_look(kind: fronts.Kind, is_toward_cold: Bool) -> Look {
  :cold     | _     => :cold
  :warm     | _     => :warm
  :occluded | _     => :occluded
  :natural  | true  => :warm
  :natural  | false => :cold
}

// Whether a symbol is on the line, and square to the line's own heading at that place.
pub spec fn stands_on(it: Symbol, line: [Vector]) -> Bool {
  any station: Station {
    heading = Arrow.near(station.heading * 1000.0)
    lines.is_on(station, line)
      and identical(it.at, station.at)
      and along(it.facing, heading) == 0
      and along(it.facing, it.facing) == along(heading, heading)
  }
}

// Whether half a knot or more of this wind blows the way that a symbol faces, or else the symbol is
// stationary, and less than that blows either way.
pub spec fn goes_with(it: Symbol, wind: Arrow) -> Bool {
  push = along(it.facing, wind)
  if it.look == :stationary { push.abs() < 500_000 } else { push >= 500_000 }
}

pub spec fn is_drawn_as(it: Symbol, kind: fronts.Kind) -> Bool {
  match it.look {
    :cold => it.shape == :triangle and kind is :cold | :natural
    :warm => it.shape == :bump and kind is :warm | :natural
    :occluded => kind == :occluded
    :stationary => true
  }
}

// A front's symbols, in order. Each is in the middle of an equal share of the line.
pub fn symbols(front: Boundary, air: Air) -> List<Symbol> {
  claim every it in result { stands_on(it, front.line) }
  claim every it in result { goes_with(it, air.exact_wind(it.at)) }
  claim every it in result { is_drawn_as(it, front.kind) }

  count = (lines.length(front.line) / symbol_spacing).round().to_int_clamped(2, 1000)

  var found = List<Symbol>()
  for i, station in lines.stations(front.line, count) {
    (heading, wind) = (Arrow.near(station.heading * 1000.0), air.exact_wind(station.at))
    found.push(symbol(station.at, heading, wind, front.kind, front.cold_side, i % 2 == 1))
  }

  found
}

// A front has the same line and the same symbols, whichever end it was drawn from.
pub proof fn either_way_round(front: Front, backward: Front, air: Air) {
  require backward.points == front.points.reversed()
  require backward.kind == front.kind and backward.is_swapped == front.is_swapped
  claim identical(backward.line(), front.line())
  claim identical(
    symbols(backward.boundary(air.hemisphere), air),
    symbols(front.boundary(air.hemisphere), air),
  )

  prove backward.course() == front.course()
}

// Says in words which way each part of a front is going. A stray stationary symbol, where the wind
// changes sides, isn't worth a mention.
pub fn describe(all: [Symbol]) -> Text {
  var parts = Map<Look, List<Vector>>()
  for it in all {
    if it.look != :stationary { parts.get_or_insert(it.look, []).push(it.facing.vector()) }
  }

  if parts.is_empty() {
    return "No wind crosses this front, so it's drawn as stationary."
  }

  moves = parts.map((look, facings) => "the {look.title} {direction(facings)}")
  "The wind pushes {moves.join(", and ")}."
}

fn direction(facings: [Vector]) -> Text {
  mean = lines.mean(facings)
  if facings.all(it => it.dot(mean) > 0.0) { mean.compass_point() } else { "more than one way" }
}
