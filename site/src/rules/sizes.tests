import ./samples { high, low, random_weather }

test "the nearest of its kind holds a center, or on a tie the first that was drawn" {
  (center, east, west) = (low(600, 400), low(800, 400), low(400, 400, strength: 6))
  expect holder(center, [east, center, west]) == east
  expect holder(center, [west, center, east]) == west
  expect holder(center, [west, center, east, high(600, 300), low(600, 599)]) == low(600, 599)
  expect holder(center, [center]) is none
}

test "a center that exactly fits isn't held" {
  oval = Center { ..high(300, 390), stretch: 144 }
  expect holder(oval, [oval, high(600, 390)]) is none
  expect holder(oval, [oval, high(599, 390)]) is not none
}

test "a holder is named just when a center is too small, and it alone accounts for that" (
  seed: u32,
) {
  all = random_weather(seed).centers
  for center in all {
    found = holder(center, all)
    expect (found is none) == radius(center, all).is_near(F64(center.radius), 1e-9)
    if found is some(other) {
      expect radius(center, [center, other]) == radius(center, all)
    }
  }
}

test "only a stronger one of its kind, within four times its real radius, cuts a center's wind" {
  center = low(100, 400)
  expect rival(center, [center, low(699, 400, strength: 25)]) is not none
  expect rival(center, [center, low(700, 400, strength: 25)]) is none
  expect rival(center, [center, low(200, 400), high(100, 300, strength: 50)]) is none

  // A weak neighbor leaves it a radius of 60, which is less than a quarter of the way.
  expect rival(center, [center, low(341, 400, strength: 25), low(100, 300, strength: 6)]) is none
}

test "the rival is the nearest that's stronger, by the README's rule" (seed: u32) {
  all = random_weather(seed).centers
  for center in all {
    var reach = radius(center, all) - 1e-9, expected: Center? = none
    for other in all {
      quarter = center.at.vector().distance_to(other.at.vector()) / 4.0
      if other.kind == center.kind and other.strength > center.strength and quarter < reach {
        reach = quarter
        expected = other
      }
    }

    expect rival(center, all) == expected
  }
}

test "a center has shrunk if it has lost more than a fifth of the size that it really had" {
  center = low(100, 400)
  expect shrunk([center], [center, low(300, 400)]).is_empty()
  expect shrunk([center], [center, low(299, 400)]) == [center]
  expect shrunk([center], [center, high(190, 400)]).is_empty()

  // The first neighbor has already taken it from 150 to 90.
  held: List<Center> = [center, low(250, 400)]
  expect shrunk(held, held + [low(100, 280)]).is_empty()
  expect shrunk(held, held + [low(100, 281)]) == [center]
}

test "the centers that are said to have shrunk are those whose radius has" (seed: u32) {
  after = random_weather(seed).centers
  before = after[..after.size - 1]
  expect shrunk(before, after)
    == before.filter(it => radius(it, after) < 0.8 * radius(it, before) - 1e-9)
}
