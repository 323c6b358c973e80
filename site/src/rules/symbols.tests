import ./centers { Center }
import ./plane { Point }
import ./samples { field_of, front, high, low, random_weather }
import ./wind { Hemisphere }

fn symbols_of(drawn: Front, centers: [Center], hemisphere: Hemisphere) -> List<Symbol> {
  symbols(drawn.boundary(hemisphere), Air { field: field_of(centers, [drawn]), hemisphere })
}

const north = Arrow { east: 0, south: -1000 }
const south = Arrow { east: 0, south: 1000 }

test "a line through a low is cold on its west and warm on its east, in either hemisphere" {
  drawn = front(:natural, [(424, 400), (776, 400)])
  for (hemisphere, cold_way, warm_way) in [
    (Hemisphere.north, south, north),
    (Hemisphere.south, north, south),
  ] {
    found = symbols_of(drawn, [low(600, 400)], hemisphere)
    expect found.map(it => it.at.x.round())
      == [446.0, 490.0, 534.0, 578.0, 622.0, 666.0, 710.0, 754.0]
    expect found[..4].all(it => it.look == :cold and it.facing == cold_way)
    expect found[4..].all(it => it.look == :warm and it.facing == warm_way)
  }
}

test "a line that's drawn westward through a low is still warm on its east" {
  found = symbols_of(front(:natural, [(776, 400), (424, 400)]), [low(600, 400)], :north)
  on_east = found.filter(it => it.at.x > 600.0)
  expect on_east.size == 4 and on_east.all(it => it.look == :warm and it.facing == north)
}

test "a line from a low straight toward the equator is a cold front, whichever way it's drawn" {
  (hemisphere, from, to) = each((Hemisphere.north, 250, 600), (Hemisphere.south, 600, 250))
  line = [(600, from), (600, to)]
  for drawn in [front(:natural, line), front(:natural, line.reversed())] {
    found = symbols_of(drawn, [low(600, from)], hemisphere)
    expect found.size == 8 and found.all(it => it.look == :cold and it.facing.east == 1000)
  }
}

// With so few places, a front's ends are often on one meridian, or even at one point.
type Place = Int where 0 <= it <= 2
type Bends = List<(Place, Place)> where 2 <= it.size <= 6

test "the direction in which a front was drawn makes no difference" (
  bends: Bends,
  kind: fronts.Kind,
  hemisphere: Hemisphere,
) {
  line = bends.map(((column, row)) => (450 + column * 150, 250 + row * 150))
  for weather in [[low(600, 250)][..], []] {
    expect symbols_of(front(kind, line), weather, hemisphere)
      == symbols_of(front(kind, line.reversed()), weather, hemisphere)
  }
}

test "at any slant, symbols are square to a front, and its triangles face away from the pole" {
  hemisphere = each(Hemisphere.north, Hemisphere.south)
  weather = each([low(600, 400)][..], [])
  for degrees in 5..360 by 10 {
    reach = Point.near(Vector.toward(F64(degrees)) * 176.0)
    drawn = front(:natural, [(600 - reach.x, 400 - reach.y), (600 + reach.x, 400 + reach.y)])
    found = symbols_of(drawn, weather, hemisphere)
    expect found.size == 8 and found.count(it => it.shape == :triangle) == 4
    for it in found {
      expect it.facing.vector().length().is_near(1000.0, 1.0)
      expect it.facing.vector().dot(reach.vector() / 176.0).abs() < 1.0
      expect (it.shape == :triangle) == ((it.facing.south > 0) == (hemisphere == :north))
    }
  }
}

test "swapping the air changes the symbols, and not their side" {
  drawn = Front { ..front(:natural, [(620, 400), (800, 400)]), is_swapped: true }
  expect symbols_of(drawn, [low(600, 400)], :north)
    .all(it => it.look == :cold and it.facing == north)
}

test "an occluded front has both shapes in turn, on one side" {
  found = symbols_of(front(:occluded, [(620, 400), (796, 400)]), [high(600, 400)], :north)
  expect found.map(it => it.shape.name) == ["triangle", "bump", "triangle", "bump"]
  expect found.all(it => it.facing == south)
}

test "a front in still air is stationary, however it bends" {
  found = symbols_of(front(:cold, [(300, 400), (388, 400)]), [], :north)
  expect found.map(it => (it.shape.name, it.facing)) == [("triangle", south), ("bump", north)]

  bent = front(:cold, [(300, 400), (400, 300), (450, 420), (600, 380)])
  expect symbols_of(bent, [], :north).all(it => it.look == :stationary)
}

test "a step downwind from any moving symbol ends on that symbol's side" (seed: u32) {
  weather = random_weather(seed)
  air = Air {
    field: field_of(weather.centers, weather.fronts),
    hemisphere: each(Hemisphere.north, Hemisphere.south),
  }

  for drawn in weather.fronts {
    for it in symbols(drawn.boundary(air.hemisphere), air) {
      expect lines.distance(drawn.line(), it.at) < 1e-6
      knots = air.wind(it.at).dot(it.facing.vector().with_length(1.0))
      expect if it.look == :stationary { knots.abs() < 0.501 } else { knots > 0.499 }
    }
  }
}

test "a front's motion is put into words" {
  line = [(424, 400), (776, 400)]
  expect describe(symbols_of(front(:natural, line), [low(600, 400)], :north))
    == "The wind pushes the cold front south, and the warm front north."
  expect describe(symbols_of(front(:cold, line), [low(600, 400)], :north))
    == "The wind pushes the cold front more than one way."
  expect describe(symbols_of(front(:cold, line), [], :north))
    == "No wind crosses this front, so it's drawn as stationary."
}

test "each symbol is in the middle of an equal share of its line" (seed: u32) {
  for drawn in random_weather(seed).fronts {
    found = symbols_of(drawn, [], :north)
    shares = lines.split(drawn.line(), found.size)
    expect shares.size == found.size
    for i, share in shares {
      expect lines.length(share).is_near(lines.length(shares[0]), 1e-6)
      expect lines.stations(share, 1)[0].at.distance_to(found[i].at) < 1e-6
    }
  }
}
