// The sheet of paper: all that's printed.
import ../rules/hours
import ../rules/plane { height, width }
import ../state/document
import ../state/outlook
import ./forecasts { Forecasts }
import ./ground
import ./highlight { Highlight }
import ./hour_bar { HourBar }
import ./legend { Legend, ScaleBar }
import ./sky
import ./surface { Surface }
import ./weather

pub view Sheet() {
  <article class="sheet light">
    <header>
      <h2>
        <span class="place">{document.chart.country.chart_title()}</span>
        if outlook.hour > 0 { <span class="hour">" at {hours.label(outlook.hour)}"</span> }
      </h2>
      <div class="flight-buttons"><sky.FlightButtons/></div>
    </header>
    <div class="map">
      <svg class="picture" viewBox="0 0 {width} {height}" role="img" aria-label="The weather chart">
        <ground.Land/>
        <weather.Glows/>
        if document.selected is some(mark) { <Highlight mark={mark}/> }
        <weather.PressureLines/>
        <weather.WindMarks/>
        <weather.Fronts/>
        <weather.Tracks/>
        <ScaleBar/>
        <weather.Letters/>
      </svg>
      <Surface/>
      <Working/>
    </div>
    <HourBar/>
    <Legend/>
    <Forecasts/>
  </article>
}

// A screen reader only notices a status that was there before it had any words.
view Working() {
  live awaited: Text? = if outlook.is_print_waiting {
    "the forecasts to print"
  } else {
    outlook.awaited_hour.map(hour => "the weather at {hours.label(hour)}")
  }

  <div class="working" role="status">
    if @awaited is some(words) {
      <p>
        "Working out {words}…"
        <progress
          aria-hidden="true"
          max={if outlook.is_print_waiting { hours.last_hour } else { outlook.awaited_hour }}
          value={outlook.hours_done}
        />
      </p>
    }
  </div>
}
