// The balloons, and their controls.
import icons { Icon }
import ../rules/lines
import ../state/document
import ../state/flights

pub view Balloons() {
  for flight in flights.all {
    balloon = flight.balloon
    <g class="balloon {balloon.color.name}" opacity={flight.opacity}>
      <path class="trail" d="{lines.path(balloon.trail)}L{balloon.at.coordinates()}"/>
      <g class="body" transform="translate({balloon.at.coordinates()})">
        <path class="string" d="M0 0q-3-4 0-7t0-6"/>
        <path class="skin" d="M-2-11l1-3c-6-2-9-8-9-12a10 10.5 0 0 1 20 0c0 4-3 10-9 12l1 3Z"/>
        <path class="shine" d="M-6-26a6 6 0 0 1 4-6"/>
      </g>
    </g>
  }
}

// These show whenever a balloon is out, whichever tool is chosen.
pub view FlightButtons() {
  if flights.all.is_empty() { return }
  <FlightButton
    label={if flights.is_paused { "Fly on" } else { "Pause" }}
    on.click={flights.toggle_pause()}
  >
    <Icon name={if flights.is_paused { icons.play } else { icons.pause }}/>
  </FlightButton>
  <FlightButton label="Gather balloons" on.click={flights.gather()}>
    <Icon name={icons.x}/>
  </FlightButton>
}

view FlightButton(label: Str, children: view(), ...button) {
  <button class="ghost small" aria-label={label} ...>
    children()<span class="wide-only">{label}</span>
  </button>
}

pub view Picnic() {
  <button
    class="small"
    disabled={document.chart.country.towns.is_empty()}
    on.click={flights.release_from_towns()}
  >
    "Release one from every town"
  </button>
  <ul class="stories muted" aria-label="How the flights ended">
    for i, story in flights.stories key i { <li>{story}</li> }
  </ul>
}
