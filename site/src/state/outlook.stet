// The weather at the hour that's shown, and what's coming after it.
import worker
import ../rules/coming { Passing }
import ../rules/day { Day, Snapshot }
import ../rules/hours { Hour, last_hour }
import ./document
import ./pen
import ./timeline

// A change that leaves these alone, such as a new name, leaves the day as it is.
live centers = document.settled.centers.all
live fronts = document.settled.fronts
live hemisphere = document.settled.hemisphere
live now = Snapshot(@centers, @fronts, @hemisphere)

// A crowded chart's day takes seconds, so a worker does it after each change. An hour that's wanted
// sooner is worked out at once.
var worked_out: Day? = none
live day = continued(@worked_out, @now, timeline.hour)
live is_whole = @day.hours.size > last_hour

fn continued(earlier: Day?, now: Snapshot, until: Hour) -> Day {
  var found = if earlier is some(it) and it.hours[0] == now { copy it } else { Day(now) }
  found.work_out(until)
  found
}

// Taking in a large day would make a stroke stutter, so none arrives during one.
task work_ahead {
  run while not pen.is_down and not @is_whole
  restart on @now

  // A slider's next move, or a held arrow key's, comes sooner than this.
  await sleep(100ms)
  start = copy @now
  @worked_out = await worker.run(() => continued(none, start, last_hour))
  finish()
}

// Until then, each hour goes on from the last that was shown.
task keep_hours {
  restart on timeline.hour

  if timeline.hour > 0 { @worked_out = copy @day }
}

// Paper can't wait for the worker. This is for the browser's own Print.
task finish_for_paper {
  loop {
    await Window.wait_for(["beforeprint"])
    finish()
  }
}

// Does what's left of the day here, as when the browser has no worker for it.
pub fn finish() {
  if not @is_whole { @worked_out = continued(@day, @now, last_hour) }
}

// Only Now can be dragged, so a draft needs no other hour.
pub live shown = if timeline.hour == 0 {
  Snapshot(document.chart.centers.all, document.chart.fronts, document.chart.hemisphere)
} else {
  copy @day.hours[timeline.hour]
}

// The front that's next coming to each town. It's known once the whole day is, and so a drag leaves
// it as it was until the drag ends.
live places = document.settled.country.towns.map(town => town.at.vector())

pub live coming_fronts: List<Passing?> = @places.map(place => {
  if @is_whole { coming.next_front(@day, place, timeline.hour) } else { none }
})
