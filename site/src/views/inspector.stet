// The controls for whatever is selected.
import icons { Icon }
import ../rules/centers { Center, max_radius, max_strength, min_radius, min_strength }
import ../rules/country { Town }
import ../rules/fronts { Front }
import ../rules/marks { Mark }
import ../rules/plane { kilometers_per_unit }
import ../rules/sizes
import ../rules/symbols
import ../state/analysis
import ../state/document
import ../state/edits
import ../state/pen
import ../state/shown
import ./controls { Choice, Choices, Slider }

pub view Inspector(mark: Mark) {
  match mark {
    :center(i) => if document.chart.centers.all.get(i) is some(center) {
      <CenterControls index={i} center={center}/>
    }
    :front(i) => if document.chart.fronts.get(i) is some(front) {
      <FrontControls index={i} front={front}/>
    }
    :town(i) => if document.chart.country.towns.get(i) is some(town) {
      <TownControls index={i} town={town}/>
    }
  }
}

view Heading(title: Str) {
  <header class="row">
    <h2>{title}</h2>
    <button class="ghost small end" on.click={document.remove_selected()}>
      <Icon name={icons.trash_2}/>"Remove"
    </button>
  </header>
}

view CenterControls(index: Int, center: Center) {
  // The sliders set what the center is at Now, and the rest tells of the hour that's shown.
  live as_shown = center.at_hour(shown.hour)
  live turning = if center.is_clockwise(document.chart.hemisphere) {
    "clockwise"
  } else {
    "anticlockwise"
  }

  <Heading title={center.kind.label}/>
  <p class="about wind">
    if sizes.rival(@as_shown, analysis.centers) is some(rival) {
      "The wind goes {@turning} round it close in, and the {rival.title(document.unit)} may take over further out."
    } else {
      "The wind goes {@turning} round it, and spirals {if center.kind == :low { "in" } else { "out" }}."
    }
  </p>
  <div class="sliders">
    <Slider
      label="Strength"
      reading="{written(center.pressure())}{if @as_shown.strength == center.strength { "" } else { " at Now" }}"
      amount={center.strength}
      least={min_strength}
      most={max_strength}
      on.slide={edits.change_center(index, it => it.strength = value, control: "strength")}
    />
    <Slider
      label="Size"
      reading={across(sizes.radius(@as_shown, analysis.centers))}
      amount={center.radius}
      least={min_radius}
      most={max_radius}
      on.slide={edits.change_center(index, it => it.radius = value, control: "size")}
    />
  </div>
  if sizes.holder(@as_shown, analysis.centers) is some(holder) {
    <p class="about muted">
      "The {holder.title(document.unit)} holds it below the {across(F64(center.radius))} that you asked for."
    </p>
  }
  <button class="small" on.click={edits.change_center(index, it => it.kind = it.kind.opposite())}>
    "Make it a {center.kind.opposite().name}"
  </button>
  <TrackControls index={index} center={center}/>
}

view TrackControls(index: Int, center: Center) {
  <div class="track-controls">
    <button class="small" on.click={pen.begin_aiming()}>
      <Icon name={icons.move_up_right}/>"Pick its place at +24 h"
    </button>
    <TakeAway
      label="Take away its place at +24 h"
      disabled={center.end is none}
      on.click={edits.change_center(index, it => it.end = none)}
    />
    <Slider
      label="Strength at +24 h"
      reading={
        if center.end_strength is none { "the same" } else { written(center.end_pressure()) }
      }
      amount={center.end_strength else center.strength}
      least={min_strength}
      most={max_strength}
      on.slide={edits.change_center(index, it => it.end_strength = value, control: "end strength")}
    />
    <TakeAway
      label="Take away its strength at +24 h"
      disabled={center.end_strength is none}
      on.click={edits.change_center(index, it => it.end_strength = none)}
    />
  </div>
}

view TakeAway(label: Str, ...button) {
  <button class="ghost small icon" aria-label={label} data-tip={label} ...>
    <Icon name={icons.x}/>
  </button>
}

fn written(hectopascals: Int) -> Text { document.unit.read_whole(hectopascals).words() }

fn across(radius: F64) -> Text {
  "{(2.0 * radius * kilometers_per_unit).round().to_int_clamped().with_commas()} km"
}

view FrontControls(index: Int, front: Front) {
  <Heading title={front.kind.title}/>
  if analysis.front_symbols.get(index) is some(found) {
    <p class="about">{symbols.describe(found)}</p>
  }
  <FrontKinds chosen={front.kind} on.choose={edits.change_front(index, it => it.kind = value)}/>
  if front.kind == :natural {
    <button
      class="small"
      on.click={edits.change_front(index, it => it.is_swapped = not it.is_swapped)}
    >
      "Swap the warm and cold air"
    </button>
  }
}

pub view FrontKinds(chosen: fronts.Kind, on.choose: fronts.Kind) {
  <Choices label="Kind of front">
    for kind in fronts.Kind.all {
      <Choice is_chosen={kind == chosen} on.click={on.choose(kind)}>{kind.label}</Choice>
    }
  </Choices>
}

view TownControls(index: Int, town: Town) {
  <Heading title="Town"/>
  <label>
    "Town's name"
    <input
      key={index}
      maxlength={country.max_name_length}
      value={town.name}
      on.input={edits.rename_town(index, value)}
    />
  </label>
}
