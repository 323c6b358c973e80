import ./samples { front }

test "a front's line keeps its ends, and rounds a corner off twice" {
  expect lines.path(front(:cold, [(0, 0), (160, 0), (160, 160)]).line())
    == "M0.0 0.0L90.0 0.0L130.0 10.0L150.0 30.0L160.0 70.0L160.0 160.0"
}
