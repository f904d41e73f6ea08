import ./geometry { vec }
import ./rig { laid_out }
import ./staging { order_notches, settled }

// Returns the round with the speeds of its last tick replaced.
pub fn with_speeds(game: Game, speeds: [Int; link_count]) -> Game {
  Game { ..game, sweep: Sweep { ..game.sweep, speeds } }
}

pub fn with_splash(game: Game, position: Vec) -> Game {
  Game { ..game, splashes: [Splash { position, tick: game.tide.tick }] }
}

// Returns a round that has reached this state, for tests that can't wait to steer there.
pub fn staged(water: Tide, rig: Rig, flock: Flock, job: Job = :first_spill) -> Game {
  sweep = Sweep.between(rig, rig, water, job.boom.speed_limit)
  Game { job, tide: water, rig, flock, sweep, rng: random.new(1) }
}

// Returns the same round at a later tick, with other ducks.
pub fn at_tick(game: Game, tick: Size, flock: Flock) -> Game {
  Game { ..game, tide: Tide { ..game.tide, tick }, flock, splashes: [] }
}

// Plays a tick with no brake, in which the tide stands still and nothing spills.
pub fn move_unbraked(edit game: Game) { game.move_all(is_safe: false) }

test "left alone, the container empties and the ebb takes nearly every duck" {
  var game = Game.new(each(Strength.all), 5)
  while not game.is_over() {
    game.step()
    expect game.flock.ducks.all(duck => bay.clearance(duck.motion.position) > 0.0)
  }

  expect game.flock.in_container == 0 and game.flock.tally().at_sea >= 170
}

test "with no orders, the boom stays at 1.0 knot or less for two seconds, whatever the currents" (
  strength: Strength,
  seed: Int,
  job: Job,
) {
  var game = Game.new(strength, seed, job)
  for _ in 0..=40 {
    expect game.sweep.top_speed() <= 10
    game.step()
  }
}

test "25 ducks spill in the first five seconds of every 15, until all 200 are out" {
  set_time_limit(120s)
  var game = Game.new(:spring, 3)
  for gush in 1..=9 {
    spilled = min(gush * 25, 200)
    game.step()
    expect game.flock.ducks.size == min(gush * 25 - 24, 200)
    for _ in 1..100 { game.step() }
    expect game.flock.ducks.size == spilled
    for _ in 100..300 { game.step() }
    expect game.flock.ducks.size == spilled and game.flock.in_container == 200 - spilled
  }
}

test "a round goes on between gushes, even with no duck afloat" {
  var game =
    staged(Tide { strength: :neap, eddy_phase: 0.0, tick: 200 }, Rig.new(), settled(20, 5, 0))
  for _ in 0..100 { game.step() }
  expect not game.is_over() and game.flock.tally().afloat == 0
  game.step()
  expect game.flock.tally().afloat == 1
}

test "a seed always plays out the same way, and another seed differently" {
  rounds = [7, 7, 8].map(seed => {
    var game = Game.new(:mean, seed)
    for _ in 0..100 { game.step() }
    game.flock.ducks
  })

  expect rounds[0] == rounds[1] and rounds[0] != rounds[2]
}

test "racing through a raft of ducks leaves splashes, which fade" {
  var game = Game.new(:mean, 1), most = 0
  for _ in 0..120 { game.step() }
  for hand in Hand.all {
    for _ in 0..3 { game.steer(hand, :east) }
  }

  for _ in 0..240 {
    game.step()
    most = max(most, game.splashes.size)
  }

  expect most >= 5 and game.splashes.is_empty()
}

// Returns a round in which a racing boom has run over the same duck this many times.
pub fn run_over(times: Int) -> Game {
  water = Tide { strength: :neap, eddy_phase: 0.0, tick: 1010 }
  rig = laid_out(vec(36.0, 22.0), vec(1.0, 0.0), 16.0, water)
  var game = staged(water, rig, settled(0, 0, 1))
  for hand in Hand.all { order_notches(edit game, hand, 3, 0) }
  for _ in 0..40 { game.step() }
  for _ in 0..times {
    position = game.rig.joints[link_count / 2].position + vec(1.0, 0.2)
    game.flock.move_to([Motion { position, velocity: vec(0.0, 0.0) }])
    for _ in 0..splash_ticks { game.step() }
    expect game.splashes.size == 1
  }

  game
}

test "a duck that goes under three times is counted once" {
  expect [0, 1, 3].map(times => run_over(times).slipped.size) == [0, 1, 1]
}
