// The hour that the sheet shows, and its weather. It lags behind the hour that's picked while that
// one is being worked out.
import ../rules/day { Snapshot }
import ../rules/hours { Hour, last_hour }
import ./document
import ./timeline
import ./today

live is_picked_ready = timeline.picked_hour <= today.hours_done

// Where the sheet stays while the hour that's picked can't be shown at once.
var held_hour: Hour = 0

live wanted_hour = if @is_picked_ready and not is_slow_to_draw(timeline.picked_hour) {
  timeline.picked_hour
} else {
  @held_hour
}

// Only an hour is held, and never its weather, which always comes from this chart's own day. If the
// weather has changed, and the new day doesn't reach that hour, the sheet shows Now.
pub live hour: Hour = if @wanted_hour <= today.hours_done { @wanted_hour } else { 0 }

// Only Now can be dragged, so a draft needs no other hour.
pub live weather = if @hour == 0 {
  Snapshot(document.chart.centers.all, document.chart.fronts, document.chart.hemisphere)
} else {
  copy today.day.hours[@hour]
}

pub live is_lagging = @hour != timeline.picked_hour

// The hour that the page is waiting to show, because it's been picked or is Play's next.
pub live awaited_hour: Hour? = if @is_lagging {
  timeline.picked_hour
} else if timeline.is_playing and @hour < last_hour and not today.day.is_quick_to(@hour + 1) {
  @hour + 1
} else {
  none
}

// This many points take about half a second. Now is never put off, since the pen draws there.
fn is_slow_to_draw(hour: Hour) -> Bool {
  hour > 0 and today.day.hours[hour].fronts.sum(front => front.line.size) > 3000
}

// Goes to the hour that's picked, however slow it is to draw. It has to have been worked out.
pub fn catch_up() { @held_hour = timeline.picked_hour }

// The page says that it's working first, and skips the hours that the slider only passes through.
task show_slow_hour {
  run while @is_picked_ready and @is_lagging
  restart on timeline.picked_hour

  await sleep(100ms)
  catch_up()
}

// The next wait begins from the hour that's shown, and so does the work on a later hour.
task hold_hour {
  restart on @hour, today.now

  @held_hour = @hour
  if @hour > 0 { today.keep() }
}
