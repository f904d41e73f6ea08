import ./bay

test "left alone, the container empties and the ebb takes nearly every duck" {
  var game = Game.new(each(Strength.all), 5)
  while not game.is_over() {
    game.step()
    expect game.flock.ducks.all(duck => bay.clearance(duck.motion.position) > 0.0)
  }

  expect game.flock.in_container == 0 and game.flock.tally().at_sea >= 170
}

test "a seed always plays out the same way, and another seed differently" {
  rounds = [7, 7, 8].map(seed => {
    var game = Game.new(:mean, seed)
    for _ in 0..100 { game.step() }
    game.flock.ducks
  })

  expect rounds[0] == rounds[1] and rounds[0] != rounds[2]
}

test "racing through a raft of ducks leaves splashes, which fade" {
  var game = Game.new(:mean, 1), most = 0
  for _ in 0..120 { game.step() }
  for hand in Hand.all {
    for _ in 0..3 { game.steer(hand, :east) }
  }

  for _ in 0..240 {
    game.step()
    most = max(most, game.splashes.size)
  }

  expect most >= 5 and game.splashes.is_empty()
}
