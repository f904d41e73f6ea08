fn tide_at(seconds: Size, strength: Strength = :mean) -> Tide {
  Tide { strength, eddy_phase: 0.0, tick: seconds * ticks_per_second }
}

test "the tide floods, goes slack, and then ebbs" {
  var stages = List.filled_by(181, second => tide_at(Size(second), :neap).stage())
  stages.dedup()
  expect stages == [:flood, :slack, :ebb]
}

test "the ebb only gets stronger" {
  (second, strength) = (each(55..180), each(Strength.all))
  expect tide_at(second + 1, strength).stream() > tide_at(second, strength).stream()
}

test "late in the ebb, all of the open bay runs to sea" {
  point = vec(F64(each(24, 35, 50, 65, 79)), F64(each(5, 21, 38)))
  expect tide_at(170, each(Strength.all)).current(point).x > 1.0
}

test "no current comes near 10 knots, so a boom that stands still can't read that" {
  water = tide_at(each(0, 55, 180), each(Strength.all))
  for spot in 0..81 * 43 {
    expect water.current(vec(F64(spot % 81), F64(spot / 81))).length() < 3.5 * knot
  }
}

test "the harbor draws toward the pen at any state of the tide" {
  expect tide_at(each(0, 55, 180), :spring).current(vec(F64(each(8..19)), 22.0)).x < 0.0
}

test "the clock runs down from three minutes" {
  expect tide_at(0).seconds_left() == 180 and not tide_at(179).is_out()
  expect tide_at(180).seconds_left() == 0 and tide_at(180).is_out()
}
