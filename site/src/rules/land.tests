fn square(left: Int, top: Int, side: Int) -> Outline {
  [(0, 0), (1, 0), (1, 1), (0, 1)].map(((x, y)) => Point { x: left + x * side, y: top + y * side })
}

test "the coast stays near the outline that was drawn" (seed: u32, along: u8) {
  terrain = Terrain(Land { seed, outlines: [square(300, 200, 400)] })
  y = 270.0 + F64(along)
  expect terrain.height(Vector { x: 345.0, y }) > 0.0
  expect terrain.height(Vector { x: 255.0, y }) < 0.0
}

test "with no outlines, it's all sea" {
  expect Terrain(Land { seed: 1 }).tier_paths().all(((_, path)) => path.is_empty())
}

test "land that runs off the sheet still has closed coasts" {
  for (_, path) in Terrain(Land { seed: 1, outlines: [square(-100, -100, 500)] }).tier_paths() {
    for ring in path.split('M').list()[1..] { expect ring.cut('L').0 == ring.cut_last('L').1 }
  }
}
