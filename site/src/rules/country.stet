// The invented country: its name, its land and its towns.
import json { Json }
import random { Rng }
import ./land { Land, Outline, Terrain }
import ./lines
import ./plane { Point, Vector }

pub const max_towns = 12

// A field takes 24 characters of a name, and none of those is over 4 bytes.
pub const max_name_length = 24
pub type Name = Text where it.size <= 4 * max_name_length

pub fn name_from(typed: Str) -> Name { typed.first_bytes(4 * max_name_length) }

pub data Town is Json { name: Name, at: Point } where at.is_on_sheet()
pub type Towns = List<Town> where it.size <= max_towns
pub data Country is Json { name: Name, land: Land, towns: Towns }

pub fn Town.title(self) -> Text {
  if @name.is_blank() { "Unnamed town" } else { @name.trim() }
}

// Roughly half the width of the name, as it's lettered on the map.
fn Town.name_reach(self) -> F64 { 4.4 * F64(@name.char_count()) }

// A name goes above its town, unless that would put it off the sheet.
pub fn Town.name_place(self) -> Vector {
  margin = min(@name_reach() + 4.0, F64(plane.width) / 2.0)
  Vector {
    x: F64(@at.x).clamp(margin, F64(plane.width) - margin),
    y: F64(if @at.y < 30 { @at.y + 16 } else { @at.y - 16 }),
  }
}

// How far a point is from the town or from its name, whichever is nearer.
pub fn Town.distance_to(self, point: Vector) -> F64 {
  (middle, reach) = (@name_place(), Vector { x: @name_reach() })
  min(@at.vector().distance_to(point), lines.distance([middle - reach, middle + reach], point))
}

pub fn Country.chart_title(self) -> Text {
  if @name.is_blank() { "Weather chart" } else { "The weather over {@name.trim()}" }
}

// The name of the nearest town within 250 km.
pub fn Country.town_near(self, point: Vector) -> Text? {
  town = try @towns.min_by(town => town.at.vector().distance_to(point).to_int_clamped())
  if town.at.vector().distance_to(point) * plane.kilometers_per_unit > 250.0 { return none }
  town.title()
}

const roots: List<Text> = [
  "Ash", "Bram", "Cor", "Dun", "Eller", "Fen", "Gull", "Har", "Ivel", "Kes", "Lark", "Mar", "Nor",
  "Ot", "Pen", "Quill", "Rook", "Sal", "Thistle", "Ul", "Vel", "Wren", "Yar",
]

const town_endings: List<Text> = [
  "wick", "ford", "by", "haven", "mere", "stow", "combe", "bridge", "ton", "dale", "minster",
]

const country_endings: List<Text> = ["avia", "oria", "mark", "land", "enna", "ovia", "esse"]

// The same seed always gives the same country. Its towns keep away from the places in `taken`.
pub fn invent(seed: u32, taken: [Vector]) -> Country {
  var rng = random.new(seed)
  name = pick(edit rng, roots) + pick(edit rng, country_endings)
  ground = Land { seed, outlines: outlines(edit rng) }
  Country { name, land: ground, towns: settle(edit rng, Terrain(ground), taken) }
}

fn pick(edit rng: Rng, words: [Text]) -> Text { words[rng.below(words.size)] }

// A name that begins unlike those of the other towns.
pub fn town_name(edit rng: Rng, others: [Town]) -> Name {
  unused = roots.filter(root => not others.any(town => town.name.starts_with(root)))
  pick(edit rng, unused) + pick(edit rng, town_endings)
}

// A chain of overlapping blobs makes the mainland, and some small ones make islands.
fn outlines(edit rng: Rng) -> List<Outline> {
  var found = List<Outline>()
  spine = Vector.toward(rng.float() * 70.0 - 35.0)
  for step in -2..=2 {
    sway = Vector { x: -spine.y, y: spine.x } * (rng.float() * 200.0 - 100.0)
    middle = Vector { x: 600.0, y: 390.0 } + spine * (F64(step) * 145.0) + sway
    found.push(blob(edit rng, middle, 150.0 - 26.0 * F64(step.abs()) + rng.float() * 50.0))
  }

  for _ in 0..5 {
    middle = Vector { x: rng.float() * F64(plane.width), y: rng.float() * F64(plane.height) }
    found.push(blob(edit rng, middle, 22.0 + rng.float() * 48.0))
  }

  found
}

fn blob(edit rng: Rng, middle: Vector, radius: F64) -> Outline {
  List.filled_by(10, i => {
    Point.near(middle + Vector.toward(F64(i * 36)) * (radius * (0.7 + 0.55 * rng.float())))
  })
}

fn settle(edit rng: Rng, terrain: Terrain, taken: [Vector]) -> Towns {
  var towns = List<Town>()
  for _ in 0..600 {
    if towns.size == 6 { break }
    at = Point { x: rng.between(80, plane.width - 80), y: rng.between(60, plane.height - 60) }
    has_room = towns.all(town => town.at.vector().distance_to(at.vector()) > 160.0)
      and taken.all(place => place.distance_to(at.vector()) > 60.0)
    if has_room and 6.0 < terrain.height(at.vector()) < 28.0 {
      towns.push(Town { name: town_name(edit rng, towns), at })
    }
  }

  towns.sorted_by(town => town.at.x)
}
