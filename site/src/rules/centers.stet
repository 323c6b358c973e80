// Highs and lows.
import json { Json }
import ./hours { Hour, Minute, last_hour, last_minute }
import ./plane { Point }
import ./units { Unit }
import ./wind { Hemisphere }

// The pressure far from any high or low, in hectopascals.
pub const normal_pressure = 1013

pub const max_centers = 12
pub const min_spacing = 90

pub table Kind | label: Str | letter: Str | sign: Int {
  low          | "Low"      | "L"         | -1
  high         | "High"     | "H"         | 1
}

pub Kind is Json

pub fn Kind.opposite(self) -> Kind {
  if self == :low { :high } else { :low }
}

// How many hectopascals a center is above or below normal.
pub const min_strength = 6
pub const max_strength = 50
pub type Strength = Int where min_strength <= it <= max_strength

pub const min_radius = 50
pub const max_radius = 360
pub type Radius = Int where min_radius <= it <= max_radius

// An oval is `stretch` percent as long as it's wide, and its length lies along `degrees`.
pub const min_stretch = 100
pub const max_stretch = 200
pub type Stretch = Int where min_stretch <= it <= max_stretch

pub const max_degrees = 90
pub type Degrees = Int where -max_degrees <= it <= max_degrees

// `end` and `end_strength` are its track: its place and strength at +24 h, if those are to change.
pub data Center is Json {
  kind: Kind,
  at: Point,
  strength: Strength,
  radius: Radius,
  stretch: Stretch = 100,
  degrees: Degrees = 0,
  end: Point? = none,
  end_strength: Strength? = none,
} where at.is_on_sheet() and (end else at).is_on_sheet()

pub fn Center.pressure(self) -> Int { normal_pressure + @kind.sign * @strength }

pub fn Center.end_pressure(self) -> Int {
  normal_pressure + @kind.sign * (@end_strength else @strength)
}

// The center as it is at an hour, with what's left of its track.
pub fn Center.at_hour(self, hour: Hour) -> Center {
  claim is_partway(result.at.x, @at.x, (@end else @at).x, hour)
  claim is_partway(result.at.y, @at.y, (@end else @at).y, hour)
  claim is_partway(result.pressure(), @pressure(), @end_pressure(), hour)
  claim result == Center { ..self, at: result.at, strength: result.strength }
  claim if hour == 0 or (@end is none and @end_strength is none) { result == self }

  @after(60 * hour)
}

// Whether this is the nearest whole number to a steady change's, or the greater of two as near.
spec fn is_partway(value: Int, from: Int, to: Int, hour: Int) -> Bool {
  -12 < 24 * (value - from) - (to - from) * hour <= 12
}

pub fn Center.after(self, time: Minute) -> Center {
  end = @end else @at

  // It's the pressure that's rounded up, so a low's strength is rounded down.
  pressure = partway(@pressure(), @end_pressure(), time)
  Center {
    ..self,
    at: Point { x: partway(@at.x, end.x, time), y: partway(@at.y, end.y, time) },
    strength: (pressure - normal_pressure).abs(),
  }
}

fn partway(from: Int, to: Int, time: Minute) -> Int {
  from + ((to - from) * time + last_minute / 2).floor_div(last_minute)
}

pub fn Center.title(self, unit: Unit) -> Text {
  "{unit.read_whole(@pressure()).words()} {@kind.name}"
}

// An oval is this many times as long as a circle of its size, and this many times as narrow.
pub fn Center.aspect(self) -> F64 { (F64(@stretch) / 100.0).sqrt() }

pub fn Center.is_clockwise(self, hemisphere: Hemisphere) -> Bool {
  (@kind == :high) == (hemisphere == :north)
}

pub fn are_apart(a: Center, b: Center) -> Bool {
  (x, y) = (Int(a.at.x) - b.at.x, Int(a.at.y) - b.at.y)
  x * x + y * y >= min_spacing * min_spacing
}

pub fn are_apart_at(hour: Hour, a: Center, b: Center) -> Bool {
  are_apart(a.at_hour(hour), b.at_hour(hour))
}

fn stay_apart(a: Center, b: Center) -> Bool {
  claim result == every hour in 0..=last_hour { are_apart_at(hour, a, b) }

  for hour in 0..=last_hour {
    if not are_apart_at(hour, a, b) { return false }
  }

  true
}

// Two centers in one place would ask for two pressures there, so each has room for its own wind.
pub type Centers { pub readonly all: List<Center> = [] }
  claim @all.size <= max_centers
  // allow(slow-guard): the claim above keeps the list short.
  claim every i in 0..@all.size {
    every j in 0..@all.size { i == j or stay_apart(@all[i], @all[j]) }
  }

pub Centers is Json

// The same in kilometers, without `are_apart` or `min_spacing`, so that a slip in those would show.
pub proof fn centers_keep_apart(centers: Centers, i: Int, j: Int, hour: Hour) {
  require 0 <= i < j < centers.all.size

  spec east = 4 * (centers.all[i].at_hour(hour).at.x - centers.all[j].at_hour(hour).at.x)
  spec south = 4 * (centers.all[i].at_hour(hour).at.y - centers.all[j].at_hour(hour).at.y)
  claim east * east + south * south >= 360 * 360
}

pub fn Centers.new() -> Centers { Centers {} }

// The first hour at which a center would crowd one of these, other than the one that it's
// replacing.
fn Centers.first_clash(self, center: Center, replacing: Int? = none) -> Hour? {
  claim (result is none) == every i, other in @all { i == replacing or stay_apart(center, other) }
  claim if result is some(first) {
    not @has_room(center, replacing, first)
      and every hour in 0..first { @has_room(center, replacing, hour) }
  }

  for hour in 0..=last_hour {
    for i, other in @all {
      if i != replacing and not are_apart_at(hour, center, other) { return hour }
    }
  }

  none
}

spec fn Centers.has_room(self, center: Center, replacing: Int?, hour: Hour) -> Bool {
  every i, other in @all { i == replacing or are_apart_at(hour, center, other) }
}

// Why there's no room for a center.
pub type Obstacle = full | clash(hour: Hour)

// Changes nothing if there's an obstacle.
pub fn Centers.add(edit self, center: Center) -> ignorable Obstacle? {
  claim (result is none)
    == (old @all.size < max_centers and every other in old @all { stay_apart(center, other) })
  claim (result == Obstacle.full) == (old @all.size == max_centers)
  claim if result is some(:clash(hour)) { (old self).first_clash(center) == hour }
  claim @all == if result is none { old @all + [center] } else { old @all }

  if @all.size == max_centers { return Obstacle.full }
  if @first_clash(center) is some(hour) { return Obstacle.clash(hour) }
  @all.push(center)
  none
}

// If the new center would crowd another, this changes nothing, and gives the first hour of that.
pub fn Centers.replace(edit self, index: Int, center: Center) -> ignorable Hour? {
  require 0 <= index < @all.size
  claim (result is none)
    == every i in 0..old @all.size { i == index or stay_apart(center, (old @all)[i]) }
  claim result == (old self).first_clash(center, replacing: index)
  claim if result is none { @all[index] == center } else { @all == old @all }

  clash = @first_clash(center, replacing: index)
  if clash is none { @all[index] = center }
  clash
}

pub fn Centers.remove(edit self, index: Int) {
  require 0 <= index < @all.size

  _ = @all.remove(index)
}
