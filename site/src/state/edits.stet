// The changes that the side panel makes.
import ../rules/centers { Center }
import ../rules/chart { Chart, WindStyle }
import ../rules/fronts { Front }
import ../rules/isobars { Interval }
import ../rules/wind { Hemisphere }
import ./document

pub fn set_hemisphere(hemisphere: Hemisphere) {
  document.commit(Chart { ..document.settled, hemisphere })
}

pub fn set_interval(interval: Interval) { document.commit(Chart { ..document.settled, interval }) }

pub fn set_wind_style(wind_style: WindStyle) {
  document.commit(Chart { ..document.settled, wind_style })
}

pub fn change_center(index: Int, change: fn(edit Center), control: Str? = none) {
  var chart = document.settled
  var center = copy chart.centers.all[index]
  change(edit center)
  chart.centers.replace(index, center)
  document.commit(chart, control: control)
}

pub fn change_front(index: Int, change: fn(edit Front)) {
  var chart = document.settled
  change(edit chart.fronts[index])
  document.commit(chart)
}
