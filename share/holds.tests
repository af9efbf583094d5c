import ./helpers { facts_with }

test "with no dig, or once the soil has settled, a repair can be made today" {
  expect facts_with([]).earliest(5) == 5
  expect facts_with([(6, 8)]).earliest(25) == 25
}

test "a repair waits for the dig that ends last, in whatever order they're listed" {
  expect facts_with([(6, 15), (9, 10)]).earliest(5) == 26
  expect facts_with([(9, 10), (6, 15), (15, 15)]).earliest(5) == 26
}

test "a dig that ended before the report still has to settle" {
  expect facts_with([(0, 2)]).earliest(5) == 13
}

test "the deadline cuts a wait short, but only if the soil settles after it" {
  expect facts_with([(20, 23)]).hold() is some(Hold { until: 34, is_cut_short: false, .. })
  expect facts_with([(20, 24)]).hold() is some(Hold { until: 34, is_cut_short: true, .. })
  expect facts_with([(20, 2_932_896)]).earliest(5) == 34
  expect facts_with([(20, 60)]).earliest(40) == 40
}

test "a dig that starts after the deadline holds nothing" {
  expect facts_with([(34, 36)]).earliest(5) == 34
  expect facts_with([(35, 36)]).earliest(5) == 5
  expect facts_with([(1000, 1001), (6, 8)]).earliest(5) == 19
}

test "a hazard doesn't wait" {
  expect Facts { ..facts_with([(6, 8)]), is_hazardous: true }.earliest(5) == 5
}

test "a deadline on a weekend moves back to Friday" {
  expect Facts { ..facts_with([]), max_wait: each(32, 33, 34) }.deadline() == 36
  expect Facts { ..facts_with([]), max_wait: 35 }.deadline() == 39
}
