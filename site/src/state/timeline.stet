// The hour that's picked, and Play. Neither is saved, and Undo leaves them alone. The hour that's
// shown is `outlook.hour`, which can lag behind.
import ../rules/hours { Hour, last_hour }
import ./outlook
import ./pen

// This is the balloons' pace.
const hour_length = 250ms

pub var hour: Hour = 0
pub var is_playing = false

pub fn show(hour: Hour) {
  pen.cancel()
  @is_playing = false
  @hour = hour
}

pub fn play_or_stop() {
  if @is_playing {
    @is_playing = false
  } else {
    show(if @hour == last_hour { 0 } else { @hour })
    @is_playing = true
  }
}

// The hour is drawn during the wait, so a slow chart takes only as long as the longer of the two.
task play {
  run while @is_playing and outlook.awaited_hour is none

  while @hour < last_hour {
    await sleep(hour_length)
    @hour += 1
  }

  @is_playing = false
}

// Drawing and dragging belong to Now. This goes there, and says whether the page was there already.
pub fn stay_at_now() -> Bool {
  was_there = @hour == 0
  if was_there { @is_playing = false } else { show(0) }
  was_there
}
