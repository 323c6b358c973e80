fn moved_east(slip: F64, places: [F64]) -> Gesture {
  var gesture = Gesture(:draw, :pointer(1), Vector {}, slip: slip)
  for x in places { gesture.go_to(Vector { x }) }
  gesture
}

test "a click ends where it began, and one that has gone too far isn't a click again" {
  click = moved_east(12.0, [11.9, -3.0])
  expect click.is_click and click.stroke() == [Vector {}] and click.end() == Vector {}

  stroke = moved_east(12.0, [12.0, -3.0])
  expect not stroke.is_click and stroke.stroke().size == 3 and stroke.end() == Vector { x: -3.0 }
}

test "even on a large screen, a click may slip by up to 5 units" {
  expect moved_east(1.0, [4.9]).is_click and not moved_east(1.0, [5.0]).is_click
}

test "another pointer can press only if the keys hold the pen, and can only move their aim" {
  purpose = each(Purpose.draw, Purpose.drag(:town(0)), Purpose.aim(0, Vector {}))
  by_pointer = Gesture(purpose, :pointer(1), Vector {})
  for other in [Hand.pointer(2), Hand.keys] {
    expect not by_pointer.yields_to(other) and not by_pointer.follows(other)
  }

  by_keys = Gesture(purpose, :keys, Vector {})
  expect by_keys.yields_to(:pointer(2))
  expect by_keys.follows(:pointer(2)) == (purpose is :aim(_, _))
}
