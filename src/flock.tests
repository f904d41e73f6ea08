import ./geometry { vec }

fn at(x: F64) -> Motion { Motion { position: vec(x, 22.0), velocity: vec(0.0, 0.0) } }

test "a duck is penned past the net and lost past the bay's mouth, and neither is undone" {
  var flock = Flock.new()
  for _ in 0..3 { flock.spill(at(50.0)) }
  flock.move_to([at(8.1), at(79.9), at(40.0)])
  expect flock.tally() == Tally { afloat: 3, penned: 0, at_sea: 0 }
  flock.move_to([at(7.9), at(80.1), at(40.0)])
  expect flock.tally() == Tally { afloat: 1, penned: 1, at_sea: 1 }
  flock.move_to([at(90.0), at(5.0), at(40.0)])
  expect flock.ducks.map(duck => duck.fate) == [:penned, :at_sea, :afloat]
  expect flock.in_container == 197
}

test "a duck is held after 100 ticks in a row within 5 m of the net, and still counts as afloat" {
  var flock = Flock.new()
  for _ in 0..4 { flock.spill(at(50.0)) }
  for tick in 1..=160 {
    stray = if tick == 50 { 13.1 } else { 9.0 }
    flock.move_to([at(13.0), at(13.1), at(stray), at(7.9)])
    expect flock.held() == if tick < 100 { 0 } else if tick < 150 { 1 } else { 2 }
  }

  expect flock.tally().afloat == 3
  flock.move_to([at(13.1), at(13.1), at(7.9), at(7.9)])
  expect flock.held() == 0
}
