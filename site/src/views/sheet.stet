// The sheet of paper: all that's printed.
import ../rules/hours { Hour, last_hour }
import ../rules/plane { height, width }
import ../state/document
import ../state/printing
import ../state/shown
import ../state/today
import ./forecasts { Forecasts }
import ./ground
import ./highlight { Highlight }
import ./hour_bar { HourBar }
import ./legend { Legend, ScaleBar }
import ./sky
import ./surface { Surface }
import ./weather

pub view Sheet() {
  <article class="sheet light">
    <header>
      <h2>
        <span class="place">{document.chart.country.chart_title()}</span>
        if shown.hour > 0 { <span class="hour">" at {hours.label(shown.hour)}"</span> }
      </h2>
      <div class="flight-buttons"><sky.FlightButtons/></div>
    </header>
    <div class="map">
      <svg class="picture" viewBox="0 0 {width} {height}" role="img" aria-label="The weather chart">
        <ground.Land/>
        <weather.Glows/>
        if document.selected is some(mark) { <Highlight mark={mark}/> }
        <weather.PressureLines/>
        <weather.WindMarks/>
        <weather.Fronts/>
        <weather.Tracks/>
        <ScaleBar/>
        <weather.Letters/>
      </svg>
      <Surface/>
      <Working/>
    </div>
    <HourBar/>
    <Legend/>
    <Forecasts/>
  </article>
}

// What the page is working out, and the hour that the day has to reach for it.
data Wait { subject: Text, until: Hour }

// A screen reader only notices a status that was there before it had any words.
view Working() {
  live wait: Wait? = if printing.is_waiting {
    Wait { subject: "the forecasts to print", until: last_hour }
  } else {
    shown.awaited_hour.map(hour => Wait {
      subject: "the weather at {hours.label(hour)}",
      until: hour,
    })
  }

  <div class="working" role="status">
    if @wait is some(wait) {
      <p>
        "Working out {wait.subject}…"
        <progress aria-hidden="true" max={wait.until} value={today.hours_done}/>
      </p>
    }
  </div>
}
