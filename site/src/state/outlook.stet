// The weather at the hour that's shown, and what's coming after it.
import worker
import ../rules/coming { Passing }
import ../rules/day { Day, Snapshot }
import ../rules/hours { Hour, last_hour }
import ./document
import ./pen
import ./timeline

// A change that leaves these alone, such as a new name, leaves the day as it is.
live centers = document.settled.centers.all
live fronts = document.settled.fronts
live hemisphere = document.settled.hemisphere
live now = Snapshot(@centers, @fronts, @hemisphere)

// A crowded chart's day takes seconds, so a worker does it after each change. An hour that's wanted
// sooner is worked out at once if that's quick, and otherwise waited for.
var worked_out: Day? = none
live day = continued(@worked_out, @now, timeline.hour)
live is_whole = @day.is_whole()
pub live hours_done = @day.hours.size - 1

fn continued(earlier: Day?, now: Snapshot, until: Hour) -> Day {
  var found = if earlier is some(it) and it.hours[0] == now { copy it } else { Day(now) }
  found.work_out_if_quick(until)
  found
}

// The hour that's shown, which is always one of this chart's own. Until the one that's been picked
// is ready, it stays as it was, or is Now if the weather has changed.
var last_shown: Hour = 0
live is_ready = timeline.hour <= @hours_done

pub live hour: Hour = if @is_ready and not is_slow_to_draw(timeline.hour) {
  timeline.hour
} else if @last_shown <= @hours_done {
  @last_shown
} else {
  0
}

// This many points take about half a second. Now is never put off, since the pen draws there.
fn is_slow_to_draw(hour: Hour) -> Bool {
  hour > 0 and @day.hours[hour].fronts.sum(front => front.line.size) > 3000
}

// The page says that it's working first, and skips the hours that the slider only passes through.
task show_slow_hour {
  run while @is_ready and @hour != timeline.hour
  restart on timeline.hour

  await sleep(100ms)
  @last_shown = timeline.hour
}

// Each hour goes on from the last that was shown.
task keep_hours {
  restart on @hour, @now

  @last_shown = @hour
  if @hour > 0 { @worked_out = copy @day }
}

// The hour that the page is waiting to show, because it's been picked or is Play's next.
pub live awaited_hour: Hour? = if @hour != timeline.hour {
  timeline.hour
} else if timeline.is_playing and @hour < last_hour and not @day.is_quick_to(@hour + 1) {
  @hour + 1
} else {
  none
}

pub live is_print_waiting = print.running and not @is_whole

// Taking in an hour would make a stroke stutter, so none arrives during one unless it's waited for.
task work_ahead {
  run while not @is_whole and (not pen.is_down or @awaited_hour is not none or print.running)
  restart on @now

  // A slider's next move, or a held arrow key's, comes sooner than this.
  await sleep(100ms)
  while @day.next_job() is some(next) {
    job = copy next
    done = await worker.run(() => job.run()) else {
      // The browser has no worker for it, so the page answers between the hours.
      await sleep(10ms)
      job.run()
    }

    var longer = @day
    longer.add(done)
    @worked_out = longer
  }
}

// The page isn't drawn again during `Window.print`, so the forecasts have to be finished first. The
// wait may end in the middle of a stroke or a drag, which is then left to finish.
pub action print() {
  skip if running

  @worked_out = continued(@day, @now, last_hour)
  await until @is_whole and @hour == timeline.hour and (not pen.is_down or pen.is_held_by_keys)
  await next_draw()
  Window.print()
}

// The browser's own Print can't be made to wait, so this has to hold up the page.
task finish_for_paper {
  loop {
    await Window.wait_for(["beforeprint"])
    var whole = @day
    whole.work_out(last_hour)
    @worked_out = whole
    @last_shown = timeline.hour
  }
}

// Only Now can be dragged, so a draft needs no other hour.
pub live shown = if @hour == 0 {
  Snapshot(document.chart.centers.all, document.chart.fronts, document.chart.hemisphere)
} else {
  copy @day.hours[@hour]
}

// The front that's next coming to each town. It's known once the whole day is, and so a drag leaves
// it as it was until the drag ends.
live places = document.settled.country.towns.map(town => town.at.vector())

pub live coming_fronts: List<Passing?> = @places.map(place => {
  if @is_whole { coming.next_front(@day, place, @hour) } else { none }
})
