// The size that a center really has. Its `radius` is only the size that was asked for.
import ./centers { Center }

// A broad, weak high would be lost on the flank of a strong one, so like centers give way. A loop
// reaches no more than this many tenths of the way to a neighbor of its kind.
const reach_tenths = 6

// How far its loop reaches from its middle, the long way. The pressure field is made from this.
pub fn half_length(center: Center, all: [Center]) -> F64 {
  var length = F64(center.radius) * center.aspect()
  for other in all {
    if is_like(other, center) {
      distance = center.at.vector().distance_to(other.at.vector())
      length = min(length, F64(reach_tenths) / 10.0 * distance)
    }
  }

  length
}

// The radius of a circle that's as large as its loop.
pub fn radius(center: Center, all: [Center]) -> F64 { half_length(center, all) / center.aspect() }

// The neighbor that holds a center below the size that was asked for.
pub fn holder(center: Center, all: [Center]) -> Center? {
  claim (result is none) == every other in all { not holds(other, center) }
  claim if result is some(found) { holds(found, center) and all.has(found) }
  claim if result is some(found) {
    every other in all {
      not holds(other, center) or squared_distance(center, found) <= squared_distance(center, other)
    }
  }

  nearest(center, all.filter(other => {
    is_like(other, center) and squared_limit(center, other) < squared_ask(center)
  }))
}

// Whether 0.6 of the way to a neighbor of its kind is less than the half-length that was asked for.
spec fn holds(other: Center, center: Center) -> Bool {
  (east, south) = (other.at.x - center.at.x, other.at.y - center.at.y)
  other.kind == center.kind
    and 0 < 6 * 6 * (east * east + south * south) < center.radius * center.radius * center.stretch
}

// The stronger center of its kind that cuts a center's own wind short of its loop, by leaving that
// wind only a quarter of the way. An oval counts as a circle of its size.
pub fn rival(center: Center, all: [Center]) -> Center? {
  claim if result is some(found) {
    found.kind == center.kind and found.strength > center.strength
  }

  own = squared_length(center, all)
  nearest(center, all.filter(other => {
    is_like(other, center)
      and other.strength > center.strength
      and squared_distance(center, other) * center.stretch < 4 * 4 * own
  }))
}

// The centers that lose more than a fifth of the size that they had, now that another is added.
pub fn shrunk(before: [Center], after: [Center]) -> List<Center> {
  before.filter(it => 5 * 5 * squared_length(it, after) < 4 * 4 * squared_length(it, before))
}

fn is_like(other: Center, center: Center) -> Bool {
  other.kind == center.kind and other.at != center.at
}

// On a tie, it's the first that was drawn.
fn nearest(center: Center, others: [Center]) -> Center? {
  others.min_by(other => squared_distance(center, other))
}

fn squared_distance(a: Center, b: Center) -> Int {
  (x, y) = (Int(a.at.x) - b.at.x, Int(a.at.y) - b.at.y)
  x * x + y * y
}

// These are the squares of half-lengths, in tenths of a unit. They're whole numbers, so a center
// that's exactly at a limit is never put on the wrong side of it by rounding.
fn squared_ask(center: Center) -> Int { center.radius * center.radius * center.stretch }

fn squared_limit(center: Center, other: Center) -> Int {
  reach_tenths * reach_tenths * squared_distance(center, other)
}

fn squared_length(center: Center, all: [Center]) -> Int {
  other = holder(center, all) else return squared_ask(center)
  squared_limit(center, other)
}
