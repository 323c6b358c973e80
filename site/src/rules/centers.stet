// Highs and lows.
import json { Json }
import ./plane { Point }
import ./wind { Hemisphere }

// The pressure far from any high or low, in hectopascals.
pub const normal_pressure = 1013

pub const max_centers = 12
pub const min_spacing = 90

pub table Kind | label: Str | letter: Str | sign: Int {
  low          | "Low"      | "L"         | -1
  high         | "High"     | "H"         | 1
}

pub Kind is Json

pub fn Kind.opposite(self) -> Kind {
  if self == :low { :high } else { :low }
}

// How many hectopascals a center is above or below normal.
pub type Strength = Int where 6 <= it <= 50
pub type Radius = Int where 50 <= it <= 360

// An oval is `stretch` percent as long as it's wide, and its length lies along `degrees`.
pub type Stretch = Int where 100 <= it <= 200
pub type Degrees = Int where -90 <= it <= 90

pub data Center is Json {
  kind: Kind,
  at: Point,
  strength: Strength,
  radius: Radius,
  stretch: Stretch = 100,
  degrees: Degrees = 0,
} where at.is_on_sheet()

pub fn Center.pressure(self) -> Int { normal_pressure + @kind.sign * @strength }

pub fn Center.title(self) -> Text { "{@pressure()} hPa {@kind.name}" }

// An oval is this many times as long as a circle of its size, and this many times as narrow.
pub fn Center.aspect(self) -> F64 { (F64(@stretch) / 100.0).sqrt() }

pub fn Center.is_clockwise(self, hemisphere: Hemisphere) -> Bool {
  (@kind == :high) == (hemisphere == :north)
}

pub fn are_apart(a: Center, b: Center) -> Bool {
  (x, y) = (Int(a.at.x) - b.at.x, Int(a.at.y) - b.at.y)
  x * x + y * y >= min_spacing * min_spacing
}

// Two centers in one place would ask for two pressures there, so each has room for its own wind.
pub type Centers { pub readonly all: List<Center> = [] }
  claim @all.size <= max_centers
  // allow(slow-guard): the claim above keeps the list short.
  claim every i in 0..@all.size {
    every j in 0..@all.size { i == j or are_apart(@all[i], @all[j]) }
  }

pub Centers is Json

// The same in kilometers, without `are_apart` or `min_spacing`, so that a slip in those would show.
pub proof fn centers_keep_apart(centers: Centers, i: Int, j: Int) {
  require 0 <= i < j < centers.all.size

  spec east = 4 * (centers.all[i].at.x - centers.all[j].at.x)
  spec south = 4 * (centers.all[i].at.y - centers.all[j].at.y)
  claim east * east + south * south >= 360 * 360
}

pub fn Centers.new() -> Centers { Centers {} }

// Returns false, and changes nothing, if there's no room.
pub fn Centers.add(edit self, center: Center) -> ignorable Bool {
  claim result
    == (old @all.size < max_centers and every other in old @all { are_apart(center, other) })
  claim @all == if result { old @all + [center] } else { old @all }

  if @all.size == max_centers or not @all.all(other => are_apart(center, other)) { return false }
  @all.push(center)
  true
}

// Returns false, and changes nothing, if the new center would crowd another.
pub fn Centers.replace(edit self, index: Int, center: Center) -> ignorable Bool {
  require 0 <= index < @all.size
  claim result == every i in 0..old @all.size { i == index or are_apart(center, (old @all)[i]) }
  claim if result { @all[index] == center } else { @all == old @all }

  for i, other in @all {
    if i != index and not are_apart(center, other) { return false }
  }

  @all[index] = center
  true
}

pub fn Centers.remove(edit self, index: Int) {
  require 0 <= index < @all.size

  _ = @all.remove(index)
}
