// The weather at each hour, which follows from the weather at Now.
import ./centers { Center }
import ./drift
import ./fronts { Boundary, Front }
import ./hours { Hour, last_hour }
import ./pressure { Field }
import ./wind { Air, Hemisphere }

// The weather at one hour.
pub data Snapshot { centers: List<Center>, fronts: List<Boundary>, hemisphere: Hemisphere }

pub fn Snapshot.new(centers: [Center], fronts: [Front], hemisphere: Hemisphere) -> Snapshot {
  Snapshot { centers, fronts: fronts.map(front => front.boundary(hemisphere)), hemisphere }
}

pub fn Snapshot.air(self) -> Air {
  Air { field: Field(@centers, @fronts), hemisphere: @hemisphere }
}

// The weather at an hour, given the fronts of the hour before.
fn next(now: Snapshot, before: [Boundary], hour: Hour) -> Snapshot {
  require hour > 0

  fronts = drift.an_hour_on(before, hour - 1, step_minutes(now.centers), (time, moved) => {
    Snapshot { ..now, centers: now.centers.map(it => it.after(time)), fronts: moved }.air()
  })

  Snapshot { ..now, centers: now.centers.map(it => it.at_hour(hour)), fronts }
}

// The wind turns sharply at a center. If one ran along a front in long strides, each would leave a
// tooth in it. So the steps shorten as the tracks lengthen, to keep a stride to about 6 units.
fn step_minutes(centers: [Center]) -> Int {
  lengths = centers.map(it => it.at.vector().distance_to((it.end else it.at).vector()))
  units_per_minute = (lengths.max() else 0.0) / F64(hours.last_minute)
  [60, 30, 20].first_where(minutes => units_per_minute * F64(minutes) <= 6.0) else 10
}

// In the units of `drift.effort`, this is short enough for someone to wait for without being told.
const quick_effort = 400_000_000

// The hours that have been worked out so far, from Now.
pub type Day { pub readonly hours: List<Snapshot> }
  claim 1 <= @hours.size <= last_hour + 1
  claim every hour in 1..@hours.size {
    identical(@hours[hour], next(@hours[0], @hours[hour - 1].fronts, hour))
  }

pub fn Day.new(take now: Snapshot) -> Day { Day { hours: [now] } }

pub fn Day.work_out(edit self, until: Hour) {
  claim @hours.size == max(old @hours.size, until + 1) and identical(@hours[0], (old @hours)[0])

  for hour in @hours.size..=until { @hours.push(next(@hours[0], @hours[hour - 1].fronts, hour)) }
}

pub fn Day.is_whole(self) -> Bool { @hours.size > last_hour }

// What it would take to reach an hour, if the fronts grew no longer.
fn Day.effort_to(self, until: Hour) -> Int {
  if until < @hours.size { return 0 }
  centers = @hours[0].centers
  (until + 1 - @hours.size)
    * drift.effort(@hours[@hours.size - 1].fronts, centers.size, step_minutes(centers))
}

pub fn Day.is_quick_to(self, until: Hour) -> Bool { @effort_to(until) <= quick_effort }

// Stops short as soon as it's clear that the hour would take a while to reach.
pub fn Day.work_out_if_quick(edit self, until: Hour) {
  claim @hours.size >= old @hours.size and identical(@hours[0], (old @hours)[0])

  var spent = 0
  for hour in @hours.size..=until {
    if spent + @effort_to(until) > quick_effort { return }
    spent += @effort_to(hour)
    @work_out(hour)
  }
}

// All that a day's next hour follows from. A worker is sent just this, since a whole day can be
// too large to send to and fro.
pub data Job { now: Snapshot, before: Snapshot, hour: Hour } where hour > 0

pub type FinishedJob { job: Job, weather: Snapshot }
  claim identical(@weather, next(@job.now, @job.before.fronts, @job.hour))

pub fn Day.next_job(self) -> Job? {
  claim (result is none) == @is_whole()

  if @is_whole() { return none }
  Job { now: @hours[0], before: @hours[@hours.size - 1], hour: @hours.size }
}

pub fn Job.run(self) -> FinishedJob {
  FinishedJob { job: self, weather: next(@now, @before.fronts, @hour) }
}

// Does nothing if the job was for other weather, or for an hour that isn't the next.
pub fn Day.add(edit self, take done: FinishedJob) {
  claim identical(@hours[0], (old @hours)[0])

  job = done.job
  if job.hour == @hours.size
      and is_identical(job.now, @hours[0])
      and is_identical(job.before, @hours[job.hour - 1]) {
    @hours.push(done.weather)
  }
}

// `==` would take -0.0 for 0.0, and the next hour might not.
fn is_identical(one: Snapshot, other: Snapshot) -> Bool {
  claim if result { identical(one, other) }

  one.centers == other.centers
    and one.hemisphere == other.hemisphere
    and one.fronts.map(bits) == other.fronts.map(bits)
}

type Bits = (u64, u64)

fn bits(front: Boundary) -> (fronts.Kind, fronts.Side, List<Bits>, List<(Bits, Bits)>) {
  (
    front.kind,
    front.cold_side,
    front.line.map(point => point.bits()),
    front.moves.map(it => (it.from.bits(), it.to.bits())),
  )
}

// The weather at an hour is the same however much of the day was worked out, and in whatever steps.
pub proof fn however_it_was_reached(one: Day, other: Day, hour: Hour) {
  require identical(one.hours[0], other.hours[0])
  require hour < one.hours.size and hour < other.hours.size
  claim identical(one.hours[hour], other.hours[hour])

  if hour > 0 { however_it_was_reached(one, other, hour - 1) }
}
