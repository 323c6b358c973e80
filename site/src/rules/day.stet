// The weather at each hour, which follows from the weather at Now.
import ./centers { Center }
import ./drift
import ./fronts { Boundary, Front }
import ./hours { Hour, last_hour }
import ./pressure { Field }
import ./wind { Air, Hemisphere }

// The weather at one hour.
pub data Snapshot { centers: List<Center>, fronts: List<Boundary>, hemisphere: Hemisphere }

pub fn Snapshot.new(centers: [Center], fronts: [Front], hemisphere: Hemisphere) -> Snapshot {
  Snapshot { centers, fronts: fronts.map(front => front.boundary(hemisphere)), hemisphere }
}

pub fn Snapshot.air(self) -> Air {
  Air { field: Field(@centers, @fronts), hemisphere: @hemisphere }
}

// The weather at an hour, given the fronts of the hour before.
fn next(now: Snapshot, before: [Boundary], hour: Hour) -> Snapshot {
  require hour > 0

  fronts = drift.an_hour_on(before, hour - 1, step_minutes(now.centers), (time, moved) => {
    Snapshot { ..now, centers: now.centers.map(it => it.after(time)), fronts: moved }.air()
  })

  Snapshot { ..now, centers: now.centers.map(it => it.at_hour(hour)), fronts }
}

// The wind turns sharply at a center. If one ran along a front in long strides, each would leave a
// tooth in it. So the steps shorten as the tracks lengthen, to keep a stride to about 6 units.
fn step_minutes(centers: [Center]) -> Int {
  lengths = centers.map(it => it.at.vector().distance_to((it.end else it.at).vector()))
  units_per_minute = (lengths.max() else 0.0) / F64(hours.last_minute)
  [60, 30, 20].first_where(minutes => units_per_minute * F64(minutes) <= 6.0) else 10
}

// The hours that have been worked out so far, from Now.
pub type Day { pub readonly hours: List<Snapshot> }
  claim 1 <= @hours.size <= last_hour + 1
  claim every hour in 1..@hours.size {
    identical(@hours[hour], next(@hours[0], @hours[hour - 1].fronts, hour))
  }

pub fn Day.new(take now: Snapshot) -> Day { Day { hours: [now] } }

pub fn Day.work_out(edit self, until: Hour) {
  claim @hours.size == max(old @hours.size, until + 1) and identical(@hours[0], (old @hours)[0])

  for hour in @hours.size..=until { @hours.push(next(@hours[0], @hours[hour - 1].fronts, hour)) }
}

// The weather at an hour is the same however much of the day was worked out, and in whatever steps.
pub proof fn however_it_was_reached(one: Day, other: Day, hour: Hour) {
  require identical(one.hours[0], other.hours[0])
  require hour < one.hours.size and hour < other.hours.size
  claim identical(one.hours[hour], other.hours[hour])

  if hour > 0 { however_it_was_reached(one, other, hour - 1) }
}
