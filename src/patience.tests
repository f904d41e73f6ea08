// A player who never hurries isn't punished, however the boom gets tangled. Most of these tests
// draw the orders at random.
import math { tau }
import random
import ./game { Game }
import ./geometry { vec }
import ./job { Job }
import ./rig { Hand, laid_out }
import ./staging {
  any_tide, cells_of, encloses, expect_safe_tick, is_in_open_water, measured, order_notches, slips,
  with_load,
}
import ./tide { Tide }

// Worn boom doesn't promise that a tangle keeps its load.
const sound_jobs = [Job.first_spill, Job.north_wind, Job.night_shift]

fn change_course(edit game: Game, notches: Int, edit rng: random.Rng) {
  for hand in Hand.all {
    (east, south) = (rng.below(notches * 2 + 1), rng.below(notches * 2 + 1))
    order_notches(edit game, hand, east - notches, south - notches)
  }
}

// Returns a round with a load of any size in the middle of the bay, at any state of any tide.
fn loaded_anyhow(job: Job, edit rng: random.Rng) -> Game {
  water = any_tide(edit rng)
  angle = rng.float() * tau
  facing = vec(angle.cos(), angle.sin())
  rig = laid_out(vec(45.0, 23.0) + facing * 4.0, facing, 4.0 + rng.float() * 14.0, water)
  with_load(water, rig, [1, 2, 4, 8, 15, 30, 60][rng.below(7)], job)
}

test "in open water, one notch never puts the boom over the limit, or a duck under it" {
  set_time_limit(120s)
  (job, batch) = (each(sound_jobs), each(0..8))
  var ticks = 0
  for seed in batch * 20..batch * 20 + 20 {
    var rng = random.new(seed), game = loaded_anyhow(job, edit rng)
    for tick in 0..600 {
      if tick == 0 or rng.chance(0.006) { change_course(edit game, 1, edit rng) }
      before = game.rig
      game.step()
      if not is_in_open_water(game) { break }
      expect_safe_tick(before, game)
      ticks += 1
    }
  }

  expect ticks > 4000  // Otherwise the open water ran out too soon to try the rule.
}

test "however full a loop is, one notch can work it and let it go without losing a duck" {
  set_time_limit(120s)
  (job, batch) = (each(sound_jobs), each(0..4))
  var ticks = 0
  for seed in batch * 8..batch * 8 + 8 {
    var rng = random.stream(seed, Int(job))
    (water, angle) = (any_tide(edit rng), rng.float() * tau)
    facing = vec(angle.cos(), angle.sin())
    rig = laid_out(vec(40.0, 23.0) + facing * 3.0, facing, -3.0, water)
    var game = with_load(water, rig, 1 + rng.below(200), job)
    for tick in 0..400 {
      if tick > 30 and rng.chance(0.02) { change_course(edit game, 1, edit rng) }
      before = game.rig
      game.step()
      if not is_in_open_water(game) { break }
      expect_safe_tick(before, game)
      ticks += 1
    }
  }

  expect ticks > 1500  // Otherwise the open water ran out too soon to try the rule.
}

test "a loop that's pulled tight keeps its whole load, and it's still a raft" {
  set_time_limit(120s)
  (job, load, mouth) = (each(sound_jobs), each(1, 3, 10, 20, 30), each(8.0, 14.0))
  for seed in 0..4 {
    water = Tide { strength: :neap, eddy_phase: F64(seed) * 1.5, tick: 900 }
    var game = with_load(water, laid_out(vec(42.0, 23.0), vec(1.0, 0.0), mouth, water), load, job)
    for hand in Hand.all { game.steer(hand, :east) }
    for _ in 0..160 { game.step() }
    game.steer(:left, :south)
    game.steer(:right, :north)
    for _ in 0..400 { game.step() }

    positions = game.flock.ducks[..load].map(duck => duck.motion.position)
    expect game.rig.tug(:left).position.y > game.rig.tug(:right).position.y  // They did cross.
    expect positions.all(position => encloses(game.rig, position))
    expect cells_of(positions).size * 3 >= load
  }
}

// Runs out to the first rafts, and changes course four times in about a minute.
fn slipped_at_one_notch(seed: Int, job: Job) -> Int {
  var game = Game.new(:neap, seed, job), rng = random.new(seed + 1000), slipped = 0
  for hand in Hand.all { game.steer(hand, :east) }
  for leg in 0..=4 {
    if leg > 0 { change_course(edit game, 1, edit rng) }
    ticks = if leg == 0 { 300 + rng.below(160) } else { 60 + rng.below(280) }
    for _ in 0..ticks {
      game.step()
      slipped += slips(game)
    }
  }

  slipped
}

test "at most 1 in 100 runs at one notch loses ten ducks, land and all" {
  set_time_limit(240s)
  job = each(sound_jobs)
  expect List.filled_by(100, seed => slipped_at_one_notch(seed, job)).count(lost => lost >= 10) <= 1
}

test "two notches never stretches the boom past 28 m or reads over 10 knots, land and all" {
  set_time_limit(120s)
  (job, batch) = (each(Job.all), each(0..8))
  for seed in batch * 8..batch * 8 + 8 {
    var rng = random.new(seed), game = loaded_anyhow(job, edit rng)
    for tick in 0..600 {
      if tick == 0 or rng.chance(0.01) { change_course(edit game, 2, edit rng) }
      game.step()
      expect measured(game.rig) <= 28.0 and game.sweep.top_speed() <= 100
    }
  }
}

test "a boom that's been raced still takes a moment to slow down, and loses ducks meanwhile" {
  water = Tide { strength: :neap, eddy_phase: 0.0, tick: 1100 }
  var game = with_load(water, laid_out(vec(45.0, 22.0), vec(1.0, 0.0), 8.0, water), 60)
  for hand in Hand.all { order_notches(edit game, hand, 3, 0) }
  while game.sweep.top_speed() < 28 { game.step() }
  slipped = game.slipped.size
  for hand in Hand.all { order_notches(edit game, hand, 1, 0) }
  for _ in 0..3 { game.step() }
  expect game.sweep.top_speed() > 20 and game.slipped.size > slipped
  for _ in 0..20 { game.step() }
  expect game.sweep.top_speed() <= 20
}
