// The sheet of paper: all that's printed.
import ../rules/plane { height, width }
import ../state/document
import ./forecasts { Forecasts }
import ./ground
import ./highlight { Highlight }
import ./legend { Legend, ScaleBar }
import ./sky
import ./surface { Surface }
import ./weather

pub view Sheet() {
  <article class="sheet light">
    <header>
      <h2>{document.chart.country.chart_title()}</h2>
      <div class="flight-buttons"><sky.FlightButtons/></div>
    </header>
    <div class="map">
      <svg class="picture" viewBox="0 0 {width} {height}" role="img" aria-label="The weather chart">
        <ground.Land/>
        <weather.Glows/>
        if document.selected is some(mark) { <Highlight mark={mark}/> }
        <weather.PressureLines/>
        <weather.WindMarks/>
        <weather.Fronts/>
        <weather.Letters/>
        <ScaleBar/>
      </svg>
      <Surface/>
    </div>
    <Legend/>
    <Forecasts/>
  </article>
}
