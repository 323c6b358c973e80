// How the wind carries fronts along.
import ./fronts { Boundary, Move }
import ./hours { Hour, Minute }
import ./lines
import ./plane { Vector }
import ./symbols { Symbol, goes_with }
import ./wind { Air, Arrow, along, to_right, units_per_knot_hour }

// In thousandths of a knot. Any faster, and a front would coil round its low.
const top_speed = 20_000

// A front is carried by points that are this far apart at most, unless that would take more of them
// than the longest line has at Now.
const point_gap = 10.0
const most_points = 4 * fronts.max_points

// Rounding a bend off may change this much of the line on either side of it.
const easing_reach = 3.0

// How a part of a front goes in a wind, in billionths of a knot.
pub fn velocity(wind: Arrow) -> Arrow {
  require wind.east.abs() <= 10_000_000 and wind.south.abs() <= 10_000_000

  spec knot = 1_000_000_000
  spec is_gentle = along(wind, wind) <= 20_000 * 20_000

  // It goes the wind's way, and as fast, up to 20 knots.
  claim to_right(wind, result) == 0 and along(wind, result) >= 0
  claim if is_gentle {
    result.east == wind.east * 1_000_000 and result.south == wind.south * 1_000_000
  }

  claim along(result, result) <= 20 * knot * 20 * knot
  claim if not is_gentle { along(result, result) >= 19_980_000_000 * 19_980_000_000 }

  squared = wind.east * wind.east + wind.south * wind.south
  share = millionths_kept(squared)
  Arrow { east: wind.east * share, south: wind.south * share }
}

// The share of a wind's speed that a front has.
fn millionths_kept(squared_speed: Int) -> Int {
  require 0 <= squared_speed <= 200_000_000_000_000

  spec is_gentle = squared_speed <= top_speed * top_speed
  claim 0 < result <= 1_000_000 and (not is_gentle or result == 1_000_000)
  claim squared_speed * (result * result) <= 20_000_000_000 * 20_000_000_000
  claim is_gentle or squared_speed * (result * result) >= 19_980_000_000 * 19_980_000_000

  if squared_speed <= top_speed * top_speed { return 1_000_000 }
  speed = squared_speed.isqrt()
  share = top_speed * 1_000_000 / (speed + 1)
  prove speed * share >= 19_980_000_000
  proof square_between(squared_speed, speed, share)
  share
}

proof fn square_between(squared: Int, root: Int, by: Int) {
  require root >= 0 and by > 0 and root * root <= squared <= (root + 1) * (root + 1)
  claim (root * by) * (root * by) <= squared * (by * by)
  claim squared * (by * by) <= ((root + 1) * by) * ((root + 1) * by)
}

// In the wind that gave a symbol its side, the front moves toward that side. If the symbol is
// stationary, the front crosses at under half a knot.
pub proof fn moves_toward_its_symbols(it: Symbol, wind: Arrow) {
  require wind.east.abs() <= 10_000_000 and wind.south.abs() <= 10_000_000
  require goes_with(it, wind)

  spec crossing = along(it.facing, velocity(wind))
  claim if it.look == :stationary { crossing.abs() < 500_000_000 * 1000 } else { crossing > 0 }

  spec share = millionths_kept(along(wind, wind))
  prove velocity(wind) == Arrow { east: wind.east * share, south: wind.south * share }
}

// The fronts an hour after `hour`, in steps of so many minutes. `air_at` gives the air at some
// time, if the fronts lay as given.
pub fn an_hour_on(
  all: [Boundary],
  hour: Hour,
  minutes: Int,
  air_at: fn(Minute, [Boundary]) -> Air,
) -> List<Boundary> {
  require hour < hours.last_hour and minutes is 10 | 20 | 30 | 60
  claim result.size == all.size
  claim every i, front in result {
    front.kind == all[i].kind and front.cold_side == all[i].cold_side
  }

  start = all.map(front => Boundary { ..front, line: lines.divided(front.line, gap(front.line)) })
  duration = F64(minutes) / 60.0
  var moved = copy start
  for time in 60 * hour..60 * (hour + 1) by minutes {
    // As a balloon does, each point goes by the wind halfway along its step. That has to be felt on
    // the front's own line, which is the level floor of its trough, so the troughs go halfway too.
    halfway = carried(moved, moved, air_at(time, moved), duration / 2.0)
    moved = carried(moved, halfway, air_at(time + minutes / 2, halfway), duration)
  }

  List.filled_by(all.size, i => {
    moves =
      List.filled_by(start[i].line.size, k => Move { from: start[i].line[k], to: moved[i].line[k] })
    Boundary { ..all[i], line: lines.eased(moved[i].line, reach(moves)), moves }
  })
}

// Roughly how much work an hour is, in nanoseconds on a laptop. Each point feels the wind twice in
// a step, and the wind goes by every center and by all the other points.
pub fn effort(all: [Boundary], centers: Int, minutes: Int) -> Int {
  require minutes > 0

  points = all.sum(front => lines.divided(front.line, gap(front.line)).size)
  2 * (60 / minutes) * points * (1000 + 150 * centers + 5 * points)
}

fn gap(line: [Vector]) -> F64 { max(point_gap, lines.length(line) / F64(most_points)) }

// Moves each point of the fronts for so many hours, in the wind at the matching point of `felt`.
fn carried(all: [Boundary], felt: [Boundary], air: Air, duration: F64) -> List<Boundary> {
  scale = duration * units_per_knot_hour / 1e9
  List.filled_by(all.size, i => Boundary {
    ..all[i],
    line: List.filled_by(all[i].line.size, k => {
      all[i].line[k] + velocity(air.exact_wind(felt[i].line[k])).vector() * scale
    }),
  })
}

// A line is eased by less in a light wind, so that a front in still air stays just where it is.
fn reach(moves: [Move]) -> F64 {
  furthest = moves.map(it => it.from.distance_to(it.to)).max() else 0.0
  min(furthest / 2.0, easing_reach)
}
