import ./geometry { vec }
import ./rig { laid_out }
import ./staging { order_notches, settled }

// Returns the round with the speeds of its last tick replaced.
pub fn with_speeds(game: Game, speeds: [Int; link_count]) -> Game {
  Game { ..game, sweep: Sweep { ..game.sweep, speeds } }
}

pub fn with_splash(game: Game, position: Vec) -> Game {
  Game { ..game, splashes: [Splash { position, tick: game.tide.tick }] }
}

// Returns a round that has reached this state, for tests that can't wait to steer there.
pub fn staged(water: Tide, rig: Rig, flock: Flock, job: Job = :first_spill) -> Game {
  sweep = Sweep.between(rig, rig, water, job.speed_limit)
  Game { job, tide: water, rig, flock, sweep, rng: random.new(1) }
}

// Returns the same round at a later tick, with other ducks.
pub fn at_tick(game: Game, tick: Size, flock: Flock) -> Game {
  Game { ..game, tide: Tide { ..game.tide, tick }, flock, splashes: [] }
}

test "left alone, the container empties and the ebb takes nearly every duck" {
  var game = Game.new(each(Strength.all), 5)
  while not game.is_over() {
    game.step()
    expect game.flock.ducks.all(duck => bay.clearance(duck.motion.position) > 0.0)
  }

  expect game.flock.in_container == 0 and game.flock.tally().at_sea >= 170
}

test "with no orders, the boom stays at 1.0 knot or less for two seconds, whatever the currents" (
  strength: Strength,
  seed: Int,
  job: Job,
) {
  var game = Game.new(strength, seed, job)
  for _ in 0..=40 {
    expect game.sweep.top_speed() <= 10
    game.step()
  }
}

test "25 ducks spill in the first five seconds of every 15, until all 200 are out" {
  set_time_limit(120s)
  var game = Game.new(:spring, 3)
  for gush in 1..=9 {
    spilled = min(gush * 25, 200)
    game.step()
    expect game.flock.ducks.size == min(gush * 25 - 24, 200)
    for _ in 1..100 { game.step() }
    expect game.flock.ducks.size == spilled
    for _ in 100..300 { game.step() }
    expect game.flock.ducks.size == spilled and game.flock.in_container == 200 - spilled
  }
}

test "a round goes on between gushes, even with no duck afloat" {
  var game =
    staged(Tide { strength: :neap, eddy_phase: 0.0, tick: 200 }, Rig.new(), settled(20, 5, 0))
  for _ in 0..100 { game.step() }
  expect not game.is_over() and game.flock.tally().afloat == 0
  game.step()
  expect game.flock.tally().afloat == 1
}

test "a seed always plays out the same way, and another seed differently" {
  rounds = [7, 7, 8].map(seed => {
    var game = Game.new(:mean, seed)
    for _ in 0..100 { game.step() }
    game.flock.ducks
  })

  expect rounds[0] == rounds[1] and rounds[0] != rounds[2]
}

test "racing through a raft of ducks leaves splashes, which fade" {
  var game = Game.new(:mean, 1), most = 0
  for _ in 0..120 { game.step() }
  for hand in Hand.all {
    for _ in 0..3 { game.steer(hand, :east) }
  }

  for _ in 0..240 {
    game.step()
    most = max(most, game.splashes.size)
  }

  expect most >= 5 and game.splashes.is_empty()
}

// Returns a round in which a racing boom has run over the same duck this many times.
pub fn run_over(times: Int) -> Game {
  water = Tide { strength: :neap, eddy_phase: 0.0, tick: 1010 }
  rig = laid_out(vec(36.0, 22.0), vec(1.0, 0.0), 16.0, water)
  var game = staged(water, rig, settled(0, 0, 1))
  for hand in Hand.all { order_notches(edit game, hand, 3, 0) }
  for _ in 0..40 { game.step() }
  for _ in 0..times {
    position = game.rig.joints[link_count / 2].position + vec(1.0, 0.2)
    game.flock.move_to([Motion { position, velocity: vec(0.0, 0.0) }])
    for _ in 0..splash_ticks { game.step() }
    expect game.splashes.size == 1
  }

  game
}

test "a duck that goes under three times is counted once" {
  expect [0, 1, 3].map(times => run_over(times).slipped.size) == [0, 1, 1]
}

// A simple skipper, who runs out past the ducks, opens the mouth, tows home and waits to unload.
type Leg = outward | opening | homeward | unloading

fn Game.follow_lanes(edit self, east: Int, middle: F64, mouth: F64) {
  for hand, lane in Map.of_pairs([
    (Hand.left, middle - mouth / 2.0),
    (Hand.right, middle + mouth / 2.0),
  ]) {
    error = lane - @rig.tug(hand).position.y
    order_notches(
      edit self,
      hand,
      east,
      if error.abs() < 1.5 {
        0
      } else {
        error.sign().to_int_clamped() * if east == 0 { 2 } else { 1 }
      },
    )
  }
}

// How a skipper tows home: along this line of the bay, with this mouth, until the harbor is near.
data Plan { course: F64 = 23.0, mouth: F64 = 21.0, notches: Int = 2 }

fn penned_by_towing(strength: Strength, seed: Int, job: Job, plan: Plan) -> Int {
  var game = Game.new(strength, seed, job), leg = Leg.unloading, waited = 0
  while not game.is_over() {
    x = game.rig.tug(:left).position.x
    waited += 1
    next: Leg = match leg {
      :outward if x > 68.0 => :opening
      :opening if waited > 4 => :homeward
      :homeward if x < 11.0 => :unloading
      :unloading if waited > 10 => :outward
      else => leg
    }

    if next != leg { (leg, waited) = (next, 0) }
    match leg {
      :outward => game.follow_lanes(3, 22.0, 6.0)
      :opening => game.follow_lanes(0, plan.course, plan.mouth + 1.0)
      :homeward if x > 34.0 => game.follow_lanes(-plan.notches, plan.course, plan.mouth)
      :homeward => game.follow_lanes(-plan.notches, 23.0, 14.0)
      :unloading => game.follow_lanes(0, 22.0, 14.0)
    }

    for _ in 0..10 { game.step() }  // It takes half a second to react.
  }

  game.flock.tally().penned
}

test "careful towing pens many ducks, and beats both racing and dawdling" {
  set_time_limit(120s)
  strength = each(Strength.all)
  careful = penned_by_towing(strength, 1, :first_spill, Plan { notches: 2 })
  expect careful >= 80
  expect penned_by_towing(strength, 1, :first_spill, Plan { notches: 1 }) < careful
  expect penned_by_towing(strength, 1, :first_spill, Plan { notches: 3 }) < careful / 4
}

// Over eight seeds.
fn average(penned: fn(Int) -> Int) -> F64 {
  F64(List.filled_by(8, seed => penned(seed + 1)).sum()) / 8.0
}

test "the skipper averages about 144, 140 and 90 ducks on the three tides" {
  set_time_limit(120s)
  (strength, usual) = each((Strength.neap, 144.0), (Strength.mean, 140.0), (Strength.spring, 90.0))
  expect (average(seed => penned_by_towing(strength, seed, :first_spill, Plan {})) - usual).abs()
    <= 10.0
}

test "the same skipper averages under 110 on each of the other jobs" {
  set_time_limit(120s)
  job = each(Job.north_wind, Job.worn_boom, Job.night_shift)
  expect average(seed => penned_by_towing(:neap, seed, job, Plan {})) < 110.0
}

pub fn penned_by_idling(strength: Strength, seed: Int, job: Job) -> Int {
  var game = Game.new(strength, seed, job)
  while not game.is_over() { game.step() }
  game.flock.tally().penned
}

test "a skipper who suits the job averages 110 or more, and beats racing and doing nothing" {
  set_time_limit(240s)
  (job, plan) = each(
    (Job.north_wind, Plan { course: 29.0 }),
    (Job.worn_boom, Plan { mouth: 25.0 }),  // The drag keeps two notches near the limit.
    (Job.night_shift, Plan { course: 19.0 }),
  )
  suited = average(seed => penned_by_towing(:neap, seed, job, plan))
  expect suited >= 110.0
  expect average(seed => penned_by_towing(:neap, seed, job, Plan { ..plan, notches: 3 })) < suited
  expect average(seed => penned_by_idling(:neap, seed, job)) < suited
}
