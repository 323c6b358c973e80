// The hour that's picked, and Play. Neither is saved, and Undo leaves them alone. The hour that's
// shown is `shown.hour`, which can lag behind.
import ../rules/hours { Hour, last_hour }
import ./pen
import ./shown

// This is the balloons' pace.
const hour_length = 250ms

pub var picked_hour: Hour = 0
pub var is_playing = false

pub fn pick(hour: Hour) {
  pen.cancel()
  @is_playing = false
  @picked_hour = hour
}

pub fn play_or_stop() {
  if @is_playing {
    @is_playing = false
  } else {
    pick(if @picked_hour == last_hour { 0 } else { @picked_hour })
    @is_playing = true
  }
}

// The hour is drawn during the wait, so a slow chart takes only as long as the longer of the two.
task play {
  run while @is_playing and shown.awaited_hour is none

  while @picked_hour < last_hour {
    await sleep(hour_length)
    @picked_hour += 1
  }

  @is_playing = false
}

// Drawing and dragging belong to Now. This goes there, and says whether the page was there already.
pub fn stay_at_now() -> Bool {
  was_there = @picked_hour == 0
  if was_there { @is_playing = false } else { pick(0) }
  was_there
}
