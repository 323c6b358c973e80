// The forecast for each town, under the map.
import icons { Icon }
import ../rules/forecast { Sky }
import ../state/analysis
import ../state/document

pub view Forecasts() {
  if not document.chart.country.towns.is_empty() {
    <ul class="forecasts" aria-label="Forecasts">
      for i, town in document.chart.country.towns key i {
        here = analysis.forecast_at(town.at.vector())
        <li>
          <SkyIcon sky={here.sky}/>
          <div>
            <h3>{town.title()}" "<small>{document.unit.read(here.hectopascals).words()}</small></h3>
            <p>
              "{here.sky.words}. {here.wind}."
              if analysis.coming_fronts.get(i) is some(some(front)) {
                " " <b>"{front.words()}."</b>
              }
            </p>
          </div>
        </li>
      }
    </ul>
  }
}

view SkyIcon(sky: Sky) {
  <span class="sky" class.sunny={sky is :clear | :windy | :bright | :clearing}>
    <Icon
      name={match sky {
        :stormy | :squalls => icons.cloud_lightning
        :rain => icons.cloud_rain
        :drizzle => icons.cloud_drizzle
        :showers | :showers_coming => icons.cloud_sun_rain
        :misty => icons.cloud_fog
        :cloudy => icons.cloud
        :bright | :clearing => icons.cloud_sun
        :clear | :windy => icons.sun
      }}
    />
  </span>
}
