// Page tests for the size of a high or low, and for what's said of its neighbors.
import test_tabs { BrowserTab, css, open_tab, wait }
import ./driving { circle, draw, hold, notices, numbers, open_file, open_with, show_hour, surface }
import ./rules/centers { Center }
import ./rules/plane { Vector }
import ./rules/pressure { Field }
import ./rules/samples { high, low, random_weather, sent, small_low, storm }

with test_tabs

fn storm_and_small_low() -> List<Center> { [storm(790, 542), small_low(917, 533)] }

fn size(tab: BrowserTab) -> Text { tab.texts(css(".caption .number"))[1] }
fn half_axes(tab: BrowserTab) -> List<F64> { numbers(tab, ".selected-loop", "transform")[3..] }

// The panel's sentences: one on the wind, and then one on any neighbor that holds the center.
fn remarks(tab: BrowserTab) -> List<Text> { tab.texts(css(".current .about")) }

const storm_is_held = "The 1004 hPa low holds it below the 1,840 km that you asked for."

test "a storm that a small low has shrunk gives the size that it's left with" {
  tab = open_with(storm_and_small_low())
  tab.press("n")
  expect size(tab) == "611 km" and half_axes(tab) == [76.4, 76.4]
  expect remarks(tab) == ["The wind goes anticlockwise round it, and spirals in.", storm_is_held]
}

test "beside a storm, a small low isn't held, but its wind is only its own close in" {
  tab = open_with(storm_and_small_low())
  for _ in 0..2 { tab.press("n") }
  sentence =
    "The wind goes anticlockwise round it close in, and the 972 hPa low may take over further out."
  expect size(tab) == "400 km" and remarks(tab) == [sentence]
  tab.click("Southern")
  expect remarks(tab) == [sentence.replace("anticlockwise", "clockwise")]
}

test "the size that was asked for comes back when the neighbor goes, even by way of a file" {
  set_time_limit(2m)
  var tab = open_with(storm_and_small_low())
  if each(false, true) {
    tab.click("Save file")
    file = tab.downloads()[0]
    tab = open_tab("/", browser: "school")
    open_file(tab, file.name, file.body)
  }

  for _ in 0..2 { tab.press("n") }
  match each("remove", "change", "move") {
    "remove" => tab.click("Remove")
    "change" => tab.click("Make it a high")
    else => draw(tab, [(917, 533), (1180, 533)])
  }

  for key in ["escape", "n"] { tab.press(key) }
  expect size(tab) == "1,840 km" and half_axes(tab) == [230.0, 230.0] and remarks(tab).size == 1
}

test "the slider sets the size that's asked for, while the center is held too" {
  tab = open_with(storm_and_small_low())
  tab.press("n")
  expect tab.value("Size") == "230"
  tab.type("Size", "77")
  expect size(tab) == "611 km" and remarks(tab)[1..] == [storm_is_held.replace("1,840", "616")]
  tab.type("Size", "76")
  expect size(tab) == "608 km" and remarks(tab).size == 1
}

test "an oval is held by its length, and keeps its shape" {
  oval = Center { ..high(300, 390, strength: 20), radius: 200, stretch: 144 }
  tab = open_with([oval, Center { ..high(600, 390, strength: 8), radius: 50 }])
  tab.press("n")
  expect size(tab) == "1,200 km" and half_axes(tab) == [180.0, 125.0]
  expect remarks(tab)[1..] == ["The 1021 hPa high holds it below the 1,600 km that you asked for."]
  tab.press("n")
  expect remarks(tab) == ["The wind goes clockwise round it, and spirals out."]
  tab.click("Make it a low")
  tab.press("n")
  expect size(tab) == "1,600 km" and remarks(tab).size == 1
}

test "the size keeps up in the middle of a drag" {
  tab = open_with(storm_and_small_low())
  hold(tab, [(790, 542), (717, 533)])
  expect size(tab) == "960 km" and half_axes(tab) == [120.0, 120.0]
}

test "a center's size is for the hour that's shown" {
  tab = open_with([storm(300, 390), sent(small_low(900, 390), 500, 390)])
  tab.press("n")
  expect size(tab) == "1,840 km" and remarks(tab).size == 1
  show_hour(tab, 24)
  expect size(tab) == "960 km" and half_axes(tab) == [120.0, 120.0]
  expect remarks(tab)[1..] == [storm_is_held]
}

// A slow model of the pressure, which knows of each center's size only what the page has shown.
fn pressure_from_sizes(all: [Center], kilometers: [F64], point: Vector) -> F64 {
  var weighted = 0.0, weights = 0.0
  for i, center in all {
    (offset, axis) = (point - center.at.vector(), Vector.toward(F64(center.degrees)))
    (radius, stretch) = (kilometers[i] / 8.0, F64(center.stretch) / 100.0)
    spread = offset.dot(axis).pow(2.0) / stretch + offset.cross(axis).pow(2.0) * stretch
    rise = F64(center.pressure() - 1013) * (1.0 + 0.6 * spread / (radius * radius)).pow(-1.5)
    weighted += rise / offset.length().pow(3.0)
    weights += 1.0 / offset.length().pow(3.0)
  }

  1013.0 + weighted / weights
}

test "every center's Size, loop and glow are the size that its weather is drawn with" {
  set_time_limit(2m)
  all = random_weather(each(1, 2, 1106, 2930, 3657)).centers
  tab = open_with(all)
  var kilometers = List<F64>()
  for i, center in all {
    tab.press("n")
    kilometers.push(size(tab).replace(",", "").replace(" km", "").to_float() else panic("no Size"))
    (radius, aspect) = (kilometers[i] / 8.0, (F64(center.stretch) / 100.0).sqrt())
    expect half_axes(tab)[0].is_near(radius * aspect, 0.15)
    expect half_axes(tab)[1].is_near(radius / aspect, 0.15)
    expect numbers(tab, ".map circle:nth-child({i + 1} of [class^=glow-])", "transform")
      == numbers(tab, ".selected-loop", "transform")
  }

  field = Field(all, [])
  for center in all {
    for degrees in 0..360 by 45 {
      point = center.at.vector() + Vector.toward(F64(degrees)) * 40.0
      expect pressure_from_sizes(all, kilometers, point).is_near(field.at(point), 0.06)
    }
  }
}

const advice = "shrunk to make room for the new one. Moving them apart will undo that."

test "one notice says that a new low has shrunk the storm" {
  tab = open_with([storm(790, 542)])
  circle(tab, 917, 533, 50.0)
  expect notices(tab) == ["The 972 hPa low has {advice}"] and size(tab) == "400 km"
  draw(tab, [(790, 542)])
  expect size(tab) == "611 km" and remarks(tab)[1..] == [storm_is_held]
}

test "one notice covers several centers, and there's none if only the new one is held" {
  tab = open_with([low(450, 390), low(750, 390), Center { ..low(600, 100), radius: 50 }])
  tab.press_in(surface, "enter")
  expect notices(tab) == ["2 lows have {advice}"]
  wait(10s)

  draw(tab, [(700, 100)])
  expect size(tab) == "480 km" and notices(tab).is_empty()
}

test "the sliders and the settings stay put as the panel's sentences come and go" {
  tab = open_with([storm(790, 542), Center { ..small_low(917, 533), strength: 50 }])
  for _ in 0..2 { tab.press("n") }
  before = (tab.bounding_box("Size"), tab.bounding_box("Southern"))
  tab.type("Strength", "9")
  tab.type("Size", "360")
  expect remarks(tab).size == 2 and remarks(tab)[0].contains("close in")
  expect (tab.bounding_box("Size"), tab.bounding_box("Southern")) == before
}
