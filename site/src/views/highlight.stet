// Marks what's selected. It goes under the weather, so that a front keeps its colors.
import ../rules/lines
import ../rules/marks { Mark }
import ../state/analysis
import ../state/document
import ./weather

pub view Highlight(mark: Mark) {
  <g class="highlight">
    match mark {
      :center(i) => {
        center = analysis.centers.get(i) else return
        <circle class="selected-loop" r="1" transform={weather.oval(center)}/>
        <circle class="selected" cx={center.at.x} cy={center.at.y + 3} r="36"/>
      }
      :town(i) => {
        town = document.chart.country.towns.get(i) else return
        <circle class="selected" cx={town.at.x} cy={town.at.y} r="10"/>
      }
      :front(i) => {
        line = analysis.front_lines.get(i) else return
        <path class="selected-line" d={lines.path(line)}/>
      }
    }
  </g>
}
