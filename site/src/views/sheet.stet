// The sheet of paper: all that's printed.
import ../rules/plane { height, width }
import ./ground
import ./surface { Surface }
import ./weather

pub view Sheet() {
  <article class="sheet light">
    <div class="map">
      <svg class="picture" viewBox="0 0 {width} {height}" role="img" aria-label="The weather chart">
        <ground.Land/>
        <weather.Glows/>
        <weather.PressureLines/>
        <weather.WindMarks/>
        <weather.Fronts/>
        <ground.Towns/>
        <weather.Letters/>
      </svg>
      <Surface/>
    </div>
  </article>
}
