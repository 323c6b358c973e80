// The country's layers of the map.
import ../rules/grid { dots_per_unit, square_units }
import ../rules/plane { height, width }
import ../state/analysis
import ../state/document

pub view Land() {
  <g
    class="land"
    transform="translate({-square_units} {-square_units}) scale({1.0 / F64(dots_per_unit)})"
  >
    for i, (tier, path) in analysis.tier_paths key i { <path class="tier-{tier.name}" d={path}/> }
  </g>
  <g class="graticule">
    for x in 150..width by 150 { <path d="M{x} 0V{height}"/> }
    for y in 90..height by 150 { <path d="M0 {y}H{width}"/> }
  </g>
}

pub view Towns() {
  for i, town in document.chart.country.towns key i {
    <g class="town">
      <circle cx={town.at.x} cy={town.at.y} r="4"/>
      <text transform="translate({town.name_place().coordinates()})">{town.name}</text>
    </g>
  }
}
