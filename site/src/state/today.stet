// The open chart's day, as far as it's been worked out, and the worker that goes on with it.
import worker
import ../rules/day { Day, Snapshot }
import ../rules/hours { Hour, last_hour }
import ./document
import ./pen
import ./printing
import ./shown
import ./timeline

// A change that leaves these alone, such as a new name, leaves the day as it is.
live centers = document.settled.centers.all
live fronts = document.settled.fronts
live hemisphere = document.settled.hemisphere
pub live now = Snapshot(@centers, @fronts, @hemisphere)

// This may be left over from other weather, so it's only ever read by way of `day`.
var worked_out: Day? = none

// The day always begins with this chart's Now. It reaches the hour that's picked if that's quick.
pub live day = continued(@worked_out, @now, timeline.picked_hour)
pub live is_whole = @day.is_whole()
pub live hours_done = @day.hours.size - 1

fn continued(earlier: Day?, now: Snapshot, until: Hour) -> Day {
  var found = if earlier is some(it) and it.hours[0] == now { copy it } else { Day(now) }
  found.work_out_if_quick(until)
  found
}

// Does some more of the day, and keeps it all.
fn go_on(work: fn(edit Day)) {
  var longer = @day
  work(edit longer)
  @worked_out = longer
}

// Keeps the hours that were worked out on the way to the one that's picked.
pub fn keep() {
  go_on(_ => {})
}

pub fn finish_if_quick() { go_on(it => it.work_out_if_quick(last_hour)) }

// This holds up the page for as long as it takes.
pub fn finish() { go_on(it => it.work_out(last_hour)) }

// A crowded chart's day takes seconds, so a worker does it after each change. Taking in an hour
// would make a stroke stutter, so none arrives during one unless it's waited for.
task work_ahead {
  run while not @is_whole
    and (not pen.is_down or shown.awaited_hour is not none or printing.is_waiting)
  restart on @now

  // A slider's next move, or a held arrow key's, comes sooner than this.
  await sleep(100ms)
  while @day.next_job() is some(next) {
    job = copy next
    done = await worker.run(() => job.run()) else {
      // The browser has no worker for it, so the page answers between the hours.
      await sleep(10ms)
      job.run()
    }

    go_on(it => it.add(done))
  }
}
