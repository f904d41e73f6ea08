// The briefing and README.md say that two notches is safe for a straight tow in open water, with
// the boom trailing behind, or one notch on Worn boom. These tests hold them to it.
import math { pi, tau }
import random
import ./game { Game }
import ./geometry { Vec, vec }
import ./job { Job }
import ./rig { Hand, folded, laid_out }
import ./staging {
  any_tide, encloses, expect_safe_tick, is_in_open_water, limit_on, order_notches, with_load,
}
import ./tide { Tide }

// Every order, east and south, that puts two arrows off the bow.
const two_notches = List
  .filled_by(25, index => (index % 5 - 2, index / 5 - 2))
  .filter(((east, south)) => east.abs() == 2 or south.abs() == 2)

expect two_notches.size == 16

const one_notch = [(1, 0), (1, 1), (0, 1), (-1, 1), (-1, 0), (-1, -1), (0, -1), (1, -1)]

const flood = Tide { strength: :neap, eddy_phase: 0.0, tick: 0 }
const slack = Tide { strength: :mean, eddy_phase: 2.0, tick: 1100 }
const ebb = Tide { strength: :spring, eddy_phase: 4.0, tick: 2400 }

fn heading_of(orders: (Int, Int)) -> Vec { vec(F64(orders.0), F64(orders.1)).normalize_or_zero() }

// Tows until the open water or the round runs out, and checks the gauge on every tick.
fn tow_from(take game: Game, orders: (Int, Int), under_way: Int = 13) -> Game {
  start = game.tide.tick
  var top = 0
  for hand in Hand.all { order_notches(edit game, hand, orders.0, orders.1) }
  while is_in_open_water(game) and not game.is_over() and game.tide.tick < start + 300 {
    game.step()
    top = max(top, game.sweep.top_speed())
  }

  expect top <= limit_on(game.job)
  expect top >= under_way and game.tide.tick >= start + 30  // Otherwise it never got under way.
  game
}

// The pocket starts `skew` radians off from dead astern.
fn tow_safely(
  orders: (Int, Int),
  mouth: F64,
  skew: F64,
  water: Tide,
  load: Int,
  job: Job = :first_spill,
) -> Game {
  heading = heading_of(orders)
  middle = vec(51.0 - heading.x * 12.0, 23.0 - heading.y)
  facing = heading.rotate(vec(skew.cos(), skew.sin()))
  tow_from(with_load(water, laid_out(middle, facing, mouth, water), load, job), orders)
}

test "two notches stays within the limit on every heading, with any mouth and at any tide" {
  set_time_limit(120s)
  orders = each(two_notches)
  for mouth in [3.0, 8.0, 16.0, 22.0] {
    for water in [flood, slack, ebb] { _ = tow_safely(orders, mouth, 0.0, water, load: 0) }
    for skew in [-pi / 4.0, pi / 4.0] { _ = tow_safely(orders, mouth, skew, slack, load: 0) }
  }
}

test "two notches stays within the limit to the end of a spring ebb, whatever the eddies" {
  set_time_limit(120s)
  (orders, seconds_left) = (each(two_notches), each(40, 25, 10))
  heading = heading_of(orders)

  // The ebb carries every tow east, so none starts as far east as at slack water.
  middle = vec(48.0 - heading.x * 7.5, 22.0 + heading.y * 2.0)
  for eddies in 0..16 {
    eddy_phase = F64(eddies) / 16.0 * tau
    water = Tide { strength: :spring, eddy_phase, tick: Size((180 - seconds_left) * 20) }
    pockets = [3.0, 8.0, 16.0, 22.0].map(mouth => laid_out(middle, heading, mouth, water))
    for rig in pockets + [folded(middle, heading, 0.0, water)] {
      // The widest mouth drags the tugs down to little more than a knot.
      _ = tow_from(with_load(water, rig, 0), orders, under_way: 10)
    }
  }
}

test "a load that's towed at two notches is all kept, on every heading and in any wind" {
  set_time_limit(120s)
  job = each(Job.first_spill, Job.north_wind, Job.night_shift)
  game = tow_safely(each(two_notches), each(6.0, 16.0), 0.0, slack, load: 25, job: job)
  expect game.flock.ducks[..25].all(duck => encloses(game.rig, duck.motion.position))
}

test "a closed pocket stays within the limit at the end of a spring ebb" {
  water = Tide { strength: :spring, eddy_phase: 4.71, tick: 3400 }
  closed = folded(vec(53.27, 23.44), heading_of((-2, 2)), 0.0, water)
  _ = tow_from(with_load(water, closed, 0), (-2, 2))
}

test "on Worn boom, one notch stays within the limit on every heading, and keeps its load" {
  set_time_limit(120s)
  orders = each(one_notch)
  heading = heading_of(orders)
  late_ebb = Tide { strength: :spring, eddy_phase: 4.71, tick: 3400 }
  for water in [flood, slack, ebb, late_ebb] {
    for (mouth, load) in [(3.0, 0), (8.0, 25), (16.0, 25), (22.0, 0)] {
      rig = laid_out(vec(48.0 - heading.x * 7.5, 22.0 + heading.y * 2.0), heading, mouth, water)
      game = tow_from(with_load(water, rig, load, :worn_boom), orders, under_way: 4)
      expect game.flock.ducks[..load].all(duck => encloses(game.rig, duck.motion.position))
    }
  }
}

test "a straight tow from rest stays within the limit, whatever the load and the mouth" {
  set_time_limit(120s)
  (job, batch) = (each(Job.all), each(0..4))
  var ticks = 0
  for seed in batch * 12..batch * 12 + 12 {
    var rng = random.stream(seed, Int(job))
    orders = if job is :worn_boom { one_notch[rng.below(8)] } else { two_notches[rng.below(16)] }
    (water, heading, skew) =
      (any_tide(edit rng), heading_of(orders), (rng.float() - 0.5) * pi / 2.0)
    mouth = if rng.chance(0.7) { -3.0 } else { 3.0 + rng.float() * 19.0 }
    facing = heading.rotate(vec(skew.cos(), skew.sin()))
    rig = laid_out(vec(45.0 - heading.x * 7.5, 22.0), facing, mouth, water)
    var game = with_load(water, rig, 1 + rng.below(200), job)

    // The load spreads out, and swells if it's in a loop.
    for _ in 0..30 + rng.below(130) { game.step() }
    if game.sweep.top_speed() > limit_on(job) { continue }  // It isn't at rest.
    for hand in Hand.all { order_notches(edit game, hand, orders.0, orders.1) }
    for _ in 0..120 {
      before = game.rig
      game.step()
      if not is_in_open_water(game) { break }
      expect_safe_tick(before, game)
      ticks += 1
    }
  }

  expect ticks > 600  // Otherwise the open water ran out too soon to try the rule.
}

test "two notches can still lose ducks if one tug turns across the other" {
  var game = with_load(slack, laid_out(vec(42.0, 22.0), vec(1.0, 0.0), 16.0, slack), 60)
  for hand in Hand.all { order_notches(edit game, hand, 2, 0) }
  for _ in 0..60 { game.step() }
  slipped = game.slipped.size
  order_notches(edit game, :left, 0, 2)
  while game.slipped.size == slipped and is_in_open_water(game) { game.step() }
  expect is_in_open_water(game)
}
