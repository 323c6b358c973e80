// The ground under the weather. Rough outlines become coasts, with bays, shallows and hills.
import json { Json }
import extra/perlin
import ./contours
import ./grid { Grid, square_units }
import ./lines
import ./plane { Point, Vector }

pub const max_outlines = 24
pub const max_points = 60

pub type Outline = List<Point> where 3 <= it.size <= max_points
pub type Outlines = List<Outline> where it.size <= max_outlines

// The seed decides the detail of the coasts and the hills.
pub data Land is Json { seed: u32, outlines: Outlines = [] }

// The heights at which the map changes color, from the bottom up.
pub table Tier | level: Int {
  shelf        | -20
  shallows     | -10
  coast        | 0
  hills        | 30
  uplands      | 40
  peaks        | 50
}

const sea_floor = -70.0

pub type Terrain { shores: List<Shore>, roughness: perlin.Noise, relief: perlin.Noise }

// A closed outline, all of which is within `radius` of `middle`.
data Shore { line: List<Vector>, middle: Vector, radius: F64 }

pub fn Terrain.new(land: Land) -> Terrain {
  Terrain {
    shores: land.outlines.map(outline => shore(outline)),
    roughness: perlin.Noise { grid_spacing: 130.0, seed: land.seed, octaves: 5, gain: 0.6 },
    relief: perlin.Noise { grid_spacing: 170.0, seed: u64(land.seed) + 1, octaves: 4 },
  }
}

fn shore(outline: [Point]) -> Shore {
  line = (outline + [outline[0]]).map(point => point.vector())
  (middle, radius) = lines.enclosing_circle(line)
  Shore { line, middle, radius }
}

// The coast is at 0, and the land is above it.
pub fn Terrain.height(self, point: Vector) -> F64 {
  var inland = sea_floor
  for shore in @shores {
    if shore.middle.distance_to(point) > shore.radius - inland { continue }
    distance = lines.distance(shore.line, point)
    inland = max(inland, if lines.encloses(shore.line, point) { distance } else { -distance })
  }

  if inland == sea_floor { return sea_floor }
  rough = inland + 42.0 * @roughness.sample(point.x, point.y)
  if rough <= 0.0 { return rough }

  // Hills only rise well away from the sea.
  rise = 1.0 - (-rough / 36.0).exp()
  rise * (30.0 + 62.0 * max(@relief.sample(point.x, point.y), -0.3))
}

// Whether an outline, by itself, puts more land on the sheet than a speck.
pub fn shows(outline: Outline, seed: u32) -> Bool {
  terrain = Terrain(Land { seed, outlines: [outline] })
  var dry_corners = 0
  for y in square_units..plane.height by square_units {
    for x in square_units..plane.width by square_units {
      if terrain.height(Vector { x: F64(x), y: F64(y) }) > 0.0 { dry_corners += 1 }
      if dry_corners == 6 { return true }
    }
  }

  false
}

// SVG path data for each tier, in dots from one square above and to the left of the sheet. That rim
// of sea, which is out of sight, closes every contour so that it can be filled.
pub fn Terrain.tier_paths(self) -> List<(Tier, Text)> {
  (columns, rows) = (plane.width / square_units + 2, plane.height / square_units + 2)
  heights = Grid.of(columns, rows, (column, row) => {
    point = Vector { x: F64(column - 1), y: F64(row - 1) } * F64(square_units)
    if point.is_on_sheet() { @height(point) } else { sea_floor }
  })

  all = contours.trace(heights, 10)
  Tier.all.map(
    tier => (tier, all.filter(it => it.level == tier.level).map(it => it.path()).join(""))
  )
}
