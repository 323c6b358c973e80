test "inches have two decimals, and hectopascals have none" {
  expect [977, 999, 1016, 1019, 1063, 4].map(it => Unit.inches.read_whole(it).figure())
    == ["28.85", "29.50", "30.00", "30.09", "31.39", "0.12"]
  expect Unit.all.map(unit => unit.read_whole(989).words()) == ["989 hPa", "29.21 inHg"]
}

test "an exact pressure is rounded only once" {
  expect Unit.all.map(unit => unit.read(998.3).words()) == ["998 hPa", "29.48 inHg"]
  expect Unit.inches.read_whole(998).words() == "29.47 inHg"
}

test "any pressure on a chart is written as dividing by 33.8639 gives it" {
  for hundredths in 95_800..=106_400 {
    pressure = F64(hundredths) / 100.0
    expect Unit.inches.read(pressure).figure() == (pressure / 33.8639).to_fixed(2)
    expect Unit.hectopascals.read(pressure).figure() == pressure.to_fixed(0)
  }
}

test "a town at a center's middle reads the same as the center" {
  unit = each(Unit.hectopascals, Unit.inches)
  for pressure in 963..=1063 { expect unit.read(F64(pressure)) == unit.read_whole(pressure) }
}
