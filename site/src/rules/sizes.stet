// The size that a center really has. Its `radius` is only the size that was asked for.
import ./centers { Center }

// How far its loop reaches from its middle, the long way. The pressure field is made from this.
pub fn half_length(center: Center, all: [Center]) -> F64 {
  // A broad, weak high would be lost on the flank of a strong one, so like centers give way.
  var length = F64(center.radius) * center.aspect()
  for other in all {
    if other.kind == center.kind and other.at != center.at {
      length = min(length, 0.6 * center.at.vector().distance_to(other.at.vector()))
    }
  }

  length
}

// The radius of a circle that's as large as its loop.
pub fn radius(center: Center, all: [Center]) -> F64 { half_length(center, all) / center.aspect() }
