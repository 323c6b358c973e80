// One use of the pen, from when it's put down until it's lifted.
import ./marks { Mark }
import ./plane { Vector }

pub type Hand = pointer(id: Int) | keys

// To aim is to choose where a center's track ends. An aim that's back at `from` changes nothing.
pub type Purpose = draw | drag(mark: Mark) | aim(index: Int, from: Vector)

// In the map's units. It's less than one press of an arrow key.
const least_slip = 5.0

// A gesture is a click for as long as it stays within `slip` of where it began. That allows for an
// unsteady hand, so it depends on the pointer and the screen, and it's kept small so that a mark
// can be dragged a short way. A stroke that's more than a click may still be too small to have a
// shape, which is a matter of the map's units alone, and is for `sketch.is_tap` to say.
pub type Gesture {
  pub readonly purpose: Purpose,
  pub readonly hand: Hand,
  pub readonly path: List<Vector>,
  pub readonly is_click: Bool,
  slip: F64,
}

pub fn Gesture.new(purpose: Purpose, hand: Hand, at: Vector, slip: F64 = 0.0) -> Gesture {
  Gesture { purpose, hand, path: [at], is_click: true, slip: max(slip, least_slip) }
}

pub fn Gesture.go_to(edit self, point: Vector) {
  if point.distance_to(@start()) >= @slip { @is_click = false }
  @path.push(point)
}

// The path that was meant, which for a click is just where it began.
pub fn Gesture.stroke(self) -> [Vector] {
  if @is_click { @path[..1] } else { @path[..] }
}

pub fn Gesture.start(self) -> Vector { @path[0] }
pub fn Gesture.end(self) -> Vector { @stroke()[@stroke().size - 1] }

// A place can be picked by any means. So an aim that the keys hold is shared: it follows a pointer
// too, and a press takes it over.
pub fn Gesture.is_shared(self) -> Bool { @hand == :keys and @purpose is :aim(_, _) }

pub fn Gesture.follows(self, hand: Hand) -> Bool { hand == @hand or @is_shared() }

// A pointer keeps its gesture from any other hand, so a resting palm does no harm.
pub fn Gesture.yields_to(self, hand: Hand) -> Bool { hand == @hand or @hand == :keys }
