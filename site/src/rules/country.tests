test "an invented country has towns on dry land, with different names" (seed: u32) {
  avoided = Vector { x: 600.0, y: 390.0 }
  made = invent(seed, [avoided])
  terrain = Terrain(made.land)
  expect made.towns.size >= 3
  expect made.towns.all(town => terrain.height(town.at.vector()) > 0.0)
  expect made.towns.all(town => town.at.vector().distance_to(avoided) > 60.0)
  expect Set.of(made.towns.map(town => town.name)).size == made.towns.size
  expect made == invent(seed, [avoided])
}
