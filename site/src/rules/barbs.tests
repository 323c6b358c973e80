expect feathers(67) == Feathers { pennants: 1, whole: 1, halves: 1 }
expect feathers(48) == Feathers { pennants: 1, whole: 0, halves: 0 }

test "a barb's feathers are at its upwind end, on the left in the north and the right in the south" {
  staff = "M-15.0 0.0L15.0 0.0"
  expect barb_path(15, :north) == staff + "M-15.0 0.0L-19.0 -11.0M-10.5 0.0L-12.5 -5.5"
  expect barb_path(15, :south) == staff + "M-15.0 0.0L-19.0 11.0M-10.5 0.0L-12.5 5.5"
  expect barb_path(5, :north) == staff + "M-10.5 0.0L-12.5 -5.5"
  expect barb_path(50, :north) == staff + "M-15.0 0.0L-15.0 -11.0L-9.0 0.0Z"
}

test "a wind of under three knots is a ring" {
  expect barb_path(2, :north) == calm_ring and barb_path(3, :north) != calm_ring
  expect arrow_path(2) == calm_ring and arrow_path(3) != calm_ring
}

test "a hurricane's arrow isn't the one that the key gives for 50 knots" {
  expect arrow_path(80) != arrow_path(50)
}

// How far an arrow reaches to either side of its place. Its path begins at its tail.
fn reach(knots: Size) -> F64 {
  arrow_path(knots).strip_prefix("M-")?.cut(' ').0.to_float() else panic("an arrow has no tail")
}

// No wind is over 100 knots, and a mark has 32 units of room from labels and fronts.
test "every knot makes an arrow longer, and the longest still fits its place" {
  knots = each(3..100)
  expect reach(knots) < reach(knots + 1) <= 32.0
}
