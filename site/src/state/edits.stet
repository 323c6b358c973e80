// The changes that the side panel makes.
import widgets/toasts
import ../rules/centers { Center, Centers }
import ../rules/chart { Chart, WindStyle }
import ../rules/country
import ../rules/fronts { Front }
import ../rules/isobars { Interval }
import ../rules/marks
import ../rules/scenes { Scene }
import ../rules/units { Unit }
import ../rules/wind { Hemisphere }
import ./document

pub fn set_hemisphere(hemisphere: Hemisphere) {
  document.commit(Chart { ..document.settled, hemisphere })
}

pub fn set_unit(unit: Unit) { document.commit(document.settled.with_unit(unit)) }

pub fn set_interval(interval: Interval) { document.commit(Chart { ..document.settled, interval }) }

pub fn set_wind_style(wind_style: WindStyle) {
  document.commit(Chart { ..document.settled, wind_style })
}

pub fn change_center(index: Int, change: fn(edit Center), control: Str? = none) {
  var chart = document.settled
  var center = copy chart.centers.all[index]
  change(edit center)
  if marks.replace_center(edit chart, index, center) is some(clash) {
    return toasts.show(clash.advice())
  }

  document.commit(chart, control: control)
}

pub fn change_front(index: Int, change: fn(edit Front)) {
  var chart = document.settled
  change(edit chart.fronts[index])
  document.commit(chart)
}

pub fn rename_town(index: Int, name: Str) {
  var chart = document.settled
  chart.country.towns[index].name = country.name_from(name)
  document.commit(chart, control: "town name")
}

pub fn rename_country(name: Str) {
  var chart = document.settled
  chart.country.name = country.name_from(name)
  document.commit(chart, control: "country name")
}

pub fn invent_country() {
  document.replace(document.settled.with_new_country(u32.wrap(Random.below(1 << 32))))
}

pub fn clear_land() {
  var chart = document.settled
  chart.country.land.outlines = []
  chart.country.towns = []
  document.replace(chart)
}

pub fn stage(scene: Scene) { document.replace(scenes.stage(scene, document.settled)) }

pub fn clear_weather() {
  document.replace(Chart { ..document.settled, centers: Centers(), fronts: [] })
}
