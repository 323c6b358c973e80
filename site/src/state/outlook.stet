// The weather at the hour that's shown.
import ../rules/coming { Passing }
import ../rules/day { Day, Snapshot }
import ../rules/hours { Hour }
import ./document
import ./pen
import ./timeline

// A change that leaves these alone, such as a new name, leaves the day as it is.
live centers = document.settled.centers.all
live fronts = document.settled.fronts
live hemisphere = document.settled.hemisphere
live now = Snapshot(@centers, @fronts, @hemisphere)

// A full chart's day takes seconds to work out, so it's done an hour at a time, between gestures.
// An hour that's asked for sooner is worked out at once.
var worked_out: Day? = none
live day = continued(@worked_out, @now, timeline.hour)

fn continued(earlier: Day?, now: Snapshot, until: Hour) -> Day {
  var found = if earlier is some(it) and it.hours[0] == now { copy it } else { Day(now) }
  found.work_out(until)
  found
}

task work_ahead {
  run while not pen.is_down
  restart on @now

  loop {
    await sleep(1ms)
    next = min(@day.hours.size, hours.last_hour)
    @worked_out = continued(@day, @now, next)
    if next == hours.last_hour { break }
  }
}

// Only Now can be dragged, so a draft needs no other hour.
pub live shown = if timeline.hour == 0 {
  Snapshot(document.chart.centers.all, document.chart.fronts, document.chart.hemisphere)
} else {
  copy @day.hours[timeline.hour]
}

// The front that's next coming to each town. It's known once the whole day is, and so a drag leaves
// it as it was until the drag ends.
live places = document.settled.country.towns.map(town => town.at.vector())
live is_worked_out = @day.hours.size > hours.last_hour

pub live coming_fronts: List<Passing?> = @places.map(place => {
  if @is_worked_out { coming.next_front(@day, place, timeline.hour) } else { none }
})
