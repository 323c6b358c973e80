// The controls for the hour, under the map.
import icons { Icon }
import ../rules/hours { last_hour }
import ../state/timeline

pub view HourBar() {
  <div class="hour-bar">
    <button class="small" on.click={timeline.play_or_stop()}>
      <Icon name={if timeline.is_playing { icons.square } else { icons.play }}/>
      if timeline.is_playing { "Stop" } else { "Play" }
    </button>
    <input
      type="range"
      aria-label="Hour"
      aria-valuetext={hours.label(timeline.picked_hour)}
      min="0"
      max={last_hour}
      value={timeline.picked_hour}
      on.input={timeline.pick(value)}
    />
    <b class="number" aria-hidden="true">{hours.label(timeline.picked_hour)}</b>
  </div>
}
