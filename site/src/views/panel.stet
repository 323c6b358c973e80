// The panel beside the map: help with the tool or the selection, and then the chart's settings.
import icons { Icon }
import uploads
import widgets/menus
import ../rules/chart { WindStyle }
import ../rules/country
import ../rules/isobars
import ../rules/scenes { Scene }
import ../rules/units { Unit }
import ../rules/wind { Hemisphere }
import ../state/document
import ../state/edits
import ../state/files
import ../state/keys
import ../state/pen
import ./controls { Choice, Choices }
import ./demo { Demo }
import ./inspector { FrontKinds, Inspector }
import ./sky

pub view Panel() {
  <aside class="panel">
    <section class="current" aria-label="Tool or selection" tabindex="-1">
      if document.selected is some(mark) { <Inspector mark={mark}/> } else { <ToolHelp/> }
    </section>
    <Settings/>
    <CountrySettings/>
    <footer>
      <button class="ghost small" on.click={files.save()}>
        <Icon name={icons.download}/>"Save file"
      </button>
      <uploads.FileButton
        class="ghost small"
        accept=".json"
        multiple={false}
        on.files={for file in value { files.open(file) }}
      >
        <Icon name={icons.folder_open}/>"Open file"
      </uploads.FileButton>
      <button class="ghost small wide-only" on.click={keys.show_help(true)}>
        <Icon name={icons.keyboard}/>"Keys"
      </button>
    </footer>
  </aside>
}

view ToolHelp() {
  <h2>{pen.tool.title}</h2>
  <p class="about">{pen.tool.hint}</p>
  <Demo tool={pen.tool}/>
  if pen.tool == :balloon { <sky.Picnic/> }
  if pen.tool == :front {
    <FrontKinds chosen={pen.front_kind} on.choose={pen.choose_front(value)}/>
  }
}

view Settings() {
  <section aria-label="Chart settings">
    <Choices label="Hemisphere">
      for hemisphere in Hemisphere.all {
        <Choice
          is_chosen={hemisphere == document.chart.hemisphere}
          on.click={edits.set_hemisphere(hemisphere)}
        >
          {hemisphere.label}
        </Choice>
      }
    </Choices>
    <Choices label="Pressure in">
      for unit in Unit.all {
        <Choice is_chosen={unit == document.unit} on.click={edits.set_unit(unit)}>
          {unit.label}
        </Choice>
      }
    </Choices>
    <Choices label="Pressure lines, {document.unit.symbol} apart">
      for interval in isobars.intervals {
        apart = document.unit.read_whole(interval)
        <Choice
          is_chosen={interval == document.chart.interval}
          aria-label={apart.words()}
          on.click={edits.set_interval(interval)}
        >
          {apart.figure()}
        </Choice>
      }
    </Choices>
    <Choices label="Wind marks">
      for style in WindStyle.all {
        <Choice
          is_chosen={style == document.chart.wind_style}
          on.click={edits.set_wind_style(style)}
        >
          {style.label}
        </Choice>
      }
    </Choices>
    <FreshStart/>
  </section>
}

view FreshStart() {
  live is_calm = document.chart.centers.all.is_empty() and document.chart.fronts.is_empty()

  <div class="pair">
    <menus.Menu class="small">
      view label() { "Examples"<Icon name={icons.chevron_down}/> }
      for scene in Scene.all {
        <menus.MenuItem on.click={edits.stage(scene)}>{scene.label}</menus.MenuItem>
      }
    </menus.Menu>
    <button class="small" disabled={@is_calm} on.click={edits.clear_weather()}>
      "Clear the weather"
    </button>
  </div>
}

view CountrySettings() {
  live is_all_sea =
    document.chart.country.land.outlines.is_empty() and document.chart.country.towns.is_empty()

  <section aria-label="Country">
    <label>
      "Country's name"
      <input
        maxlength={country.max_name_length}
        value={document.chart.country.name}
        on.input={edits.rename_country(value)}
      />
    </label>
    <div class="pair">
      <button class="small" on.click={edits.invent_country()}>
        <Icon name={icons.dices}/>"Invent another"
      </button>
      <button class="small" disabled={@is_all_sea} on.click={edits.clear_land()}>
        "Clear the land"
      </button>
    </div>
  </section>
}
