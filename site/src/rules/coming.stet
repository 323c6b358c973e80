// Which front will next pass over a place.
import ./day { Day, Snapshot }
import ./fronts { Side }
import ./hours { Hour }
import ./lines
import ./plane { Vector }
import ./symbols { Look }

// 20 knots is 9.3 units an hour, and this leaves room for smoothing.
const furthest_in_an_hour = 20.0

// A front has passed by `hour`, and had this look as it did.
pub data Passing { hour: Hour, look: Look }

pub fn Passing.words(self) -> Text {
  name = @look.title
  "{name[..1].upper_ascii()}{name[1..]} by {hours.label(@hour)}"
}

// The first front to pass after an hour, or on a tie the first that was drawn.
pub fn next_front(day: Day, place: Vector, after: Hour) -> Passing? {
  claim (result is none) == every hour in after + 1..day.hours.size { is_quiet(day, place, hour) }
  claim if result is some(found) {
    after < found.hour < day.hours.size
      and every hour in after + 1..found.hour { is_quiet(day, place, hour) }
  }

  claim if result is some(found) {
    any i in 0..day.hours[found.hour].fronts.size {
      passing_look(day, place, found.hour, i) == found.look
        and every earlier in 0..i { passing_look(day, place, found.hour, earlier) is none }
    }
  }

  for hour in after + 1..day.hours.size {
    for i in 0..day.hours[hour].fronts.size {
      if passing_look(day, place, hour, i) is some(look) { return Passing { hour, look } }
    }
  }

  none
}

spec fn is_quiet(day: Day, place: Vector, hour: Int) -> Bool {
  every i in 0..day.hours[hour].fronts.size { passing_look(day, place, hour, i) is none }
}

// The look with which a front passes over a place in the hour up to this one, if it does.
fn passing_look(day: Day, place: Vector, hour: Int, index: Int) -> Look? {
  (before, after) = (day.hours[hour - 1].fronts[index], day.hours[hour].fronts[index])

  behind = lines.distance(before.line, place)
  if behind > furthest_in_an_hour { return none }

  // A front that's drawn right through a town is there already, whichever way it leaves.
  if hour == 1 and behind < 1e-6 { return none }

  // A front may be folded, and then its two halves would cancel out if it were taken whole. That's
  // only done for the slivers of ground that no part swept, which it crossed as it was smoothed.
  parts = List.filled_by(after.moves.size - 1, i => {
    (one, other) = (after.moves[i], after.moves[i + 1])
    crossing([one.from, other.from], [one.to, other.to], place)
  })

  found = parts.filter_map(it => it).min_by(it => (it.behind * 1000.0).to_int_clamped())
    else try crossing(before.line, after.line, place)

  knots = knots_in_passing(day.hours[hour - 1], day.hours[hour], index, place)
  if knots <= symbols.least_knots { return :stationary }
  symbols.moving_look(before.kind, is_toward_cold: found.toward == before.cold_side)
}

// How much wind crosses a front as it passes a place, between two hours. It's a mean of the winds
// at those hours, and the one at which the front is nearer to the place counts for more.
fn knots_in_passing(before: Snapshot, after: Snapshot, index: Int, place: Vector) -> F64 {
  weight_before = lines.distance(after.fronts[index].line, place)
  weight_after = lines.distance(before.fronts[index].line, place)

  // A front that's right on the place at both hours has stayed there.
  if weight_before + weight_after == 0.0 { return 0.0 }

  total = knots_across(before, index, place) * weight_before
    + knots_across(after, index, place) * weight_after
  total / (weight_before + weight_after)
}

// How much wind crosses a front where it's nearest to a place. The wind along it doesn't count,
// however far that slides it.
fn knots_across(weather: Snapshot, index: Int, place: Vector) -> F64 {
  station = lines.nearest(weather.fronts[index].line, place)
  station.heading.cross(weather.air().wind(station.at)).abs()
}

// A line that began `behind` a place has gone over it, toward one of its own sides.
data Crossing { behind: F64, toward: Side }

fn crossing(before: [Vector], after: [Vector], place: Vector) -> Crossing? {
  // The outline of the ground that's swept goes anticlockwise where the line has gone to its left.
  turns = lines.turns_round(before + after.reversed() + [before[0]], place)
  if turns == 0 { return none }

  Crossing { behind: lines.distance(before, place), toward: if turns < 0 { :left } else { :right } }
}
