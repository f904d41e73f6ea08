// Plays rounds with wild orders, and rams loads into the land, and checks every tick against the
// words of SPEC.md. It finds crossings by angles and measures speeds itself, so it shares none of
// that with the game.
import math { pi }
import random
import ./bay
import ./game { Game }
import ./geometry { Vec, distance, vec }
import ./helm { Command }
import ./job { Job }
import ./rig { Hand, laid_out, unloaded }
import ./staging { measured, order_notches, stood_still, with_load }
import ./tide { Strength, Tide }

fn turn(from: Vec, to: Vec) -> F64 { from.cross(to).atan2(from.dot(to)) }

// The angle that a link takes up in a duck's view follows the bearings of its two ends, except that
// it jumps by a whole turn when the link passes over the duck.
fn has_crossed(before: Game, after: Game, duck: Int, link: Int) -> Bool {
  (from, to) = (before.flock.ducks[duck].motion.position, after.flock.ducks[duck].motion.position)
  (a, b) = (before.rig.joints[link].position - from, before.rig.joints[link + 1].position - from)
  if a.length_squared() > 25.0 { return false }
  (c, d) = (after.rig.joints[link].position - to, after.rig.joints[link + 1].position - to)
  (turn(c, d) - turn(a, b) - (turn(b, d) - turn(a, c))).abs() > pi
}

fn spot_on(game: Game, link: Int, fraction: F64) -> Vec {
  game.rig.joints[link].position * (1.0 - fraction) + game.rig.joints[link + 1].position * fraction
}

// In knots.
fn through_water(before: Game, after: Game, link: Int, fraction: F64) -> Vec {
  (from, to) = (spot_on(before, link, fraction), spot_on(after, link, fraction))
  ((to - from) * 20.0 - after.tide.current(to)) / 2.0
}

fn slowest_knots(before: Game, after: Game, link: Int) -> F64 {
  flows = [0.0, 0.25, 0.5, 0.75, 1.0].map(fraction => through_water(before, after, link, fraction))
  List.filled_by(4, at => least_length(flows[at], flows[at + 1])).min() else panic("there are four")
}

// Returns how far along a link a duck went under it, which is where the two came closest.
fn crossing_fraction(before: Game, after: Game, duck: Int, link: Int) -> F64 {
  (from, to) = (before.flock.ducks[duck].motion.position, after.flock.ducks[duck].motion.position)
  var closest = F64.infinity(), crossing = 0.0
  for step in 0..=40 {
    fraction = F64(step) / 40.0
    (start, end) = (from - spot_on(before, link, fraction), to - spot_on(after, link, fraction))
    gap = least_length(start, end)
    if gap < closest { (closest, crossing) = (gap, fraction) }
  }

  crossing
}

// The shortest that a vector gets, as it changes steadily from `a` to `b`.
fn least_length(a: Vec, b: Vec) -> F64 {
  if a.dot(b - a) >= 0.0 { return a.length() }
  if b.dot(a - b) >= 0.0 { return b.length() }
  a.cross(b).abs() / (b - a).length()
}

data Record { slips: Int = 0, slipped: Set<Int> = Set(), longest_stall: Int = 0 }

fn check_tick(before: Game, after: Game, edit record: Record) {
  limit = if after.job is :worn_boom { 1.5 } else { 2.0 }
  expect (after.rig.tug(:left).position - after.rig.tug(:right).position).length() <= 26.0
  expect measured(after.rig) <= 28.0
  expect Hand.all.all(hand => bay.clearance(after.rig.tug(hand).position) > 1.0)
  expect after.rig.joints.all(joint => 8.0 < joint.position.x < 80.0)
  for link, tenths in after.sweep.speeds {
    expect (F64(tenths) / 10.0).is_near(slowest_knots(before, after, link), 0.0500001)
  }

  tally = after.flock.tally()
  expect tally.afloat + tally.penned + tally.at_sea + after.flock.in_container == 200

  for index, duck in before.flock.ducks {
    now = after.flock.ducks[index]
    expect bay.clearance(now.motion.position) > 0.0

    // No hopping over.
    expect bay.clearance(duck.motion.position.mix(now.motion.position, 0.5)) > -1.0
    expect (now.fate is :penned) == bay.is_in_pen(now.motion.position)
    if duck.fate is not :afloat {
      expect now.fate == duck.fate
      continue
    }

    for link in 0..20 {
      if has_crossed(before, after, index, link) {
        expect through_water(before, after, link, 0.5).length() > limit
        fraction = crossing_fraction(before, after, index, link)
        expect through_water(before, after, link, fraction).length() > limit
        record.slips += 1
        _ = record.slipped.add(index)
      }
    }
  }

  expect after.slipped == record.slipped
}

// Every second or so, one tug gets a new order. Half of those head for a duck, by a notch or two,
// to keep the boom busy.
fn play_wildly(strength: Strength, seed: Int, job: Job = :first_spill) -> Record {
  var game = Game.new(strength, seed, job), rng = random.new(seed), record = Record {}, stall = 0
  while not game.is_over() {
    if rng.chance(0.15) {
      hand = Hand.all[rng.below(2)]
      if rng.chance(0.5) and rng.choice(game.flock.ducks) is some(duck) {
        toward = duck.motion.position - game.rig.tug(hand).position
        for _ in 0..=rng.below(2) {
          game.steer(hand, if toward.x < 0.0 { :west } else { :east })
          game.steer(hand, if toward.y < 0.0 { :north } else { :south })
        }
      } else {
        game.steer(hand, Command.all[rng.below(5)])
      }
    }

    before = game
    game.step()
    check_tick(before, game, edit record)
    stall = if stood_still(before.rig, game.rig) { stall + 1 } else { 0 }
    record.longest_stall = max(record.longest_stall, stall)
  }

  record
}

test "the rules hold on every tick of a wild round, and no tangle jams the tugs" {
  set_time_limit(240s)
  seed = each(0..9)
  record = play_wildly(Strength.all[seed % 3], seed)
  expect record.slips > 20  // Otherwise the round didn't try the rule.
  expect record.longest_stall <= 2
}

test "the rules hold in wild rounds of North wind, Worn boom and Night shift" {
  set_time_limit(240s)
  (job, seed) = (each(Job.north_wind, Job.worn_boom, Job.night_shift), each(0..3))
  record = play_wildly(Strength.all[seed], seed, job)
  expect record.slips > 20 and record.longest_stall <= 2
}

table Obstacle      | x: F64 | y: F64 {
  north_pier_head   | 20.0   | 9.0
  behind_north_pier | 19.0   | 7.0
  south_pier_head   | 20.0   | 35.0
  behind_south_pier | 19.0   | 37.0
  container_west    | 45.0   | 5.0
  container_end     | 54.0   | 7.0
  behind_container  | 53.0   | 5.0
  net_north         | 8.0    | 11.0
  net_middle        | 8.0    | 22.0
  net_south         | 8.0    | 33.0
}

fn head_for(edit game: Game, hand: Hand, aim: Vec, notches: Int) {
  toward = aim - game.rig.tug(hand).position
  orders = toward / max(toward.max_abs_component(), 0.1) * F64(notches)
  order_notches(
    edit game,
    hand,
    orders.x.round().to_int_clamped(),
    orders.y.round().to_int_clamped(),
  )
}

// Whether the whole tick was refused. A rig that's pressed flat against the net can also come to
// rest by itself, and then it stays there even with no ducks, and with slack in the boom.
fn is_jammed(before: Game, after: Game) -> Bool {
  stood_still(before.rig, after.rig)
    and (before.rig.mouth() > 25.0 or unloaded(before.rig, after.tide).joints != after.rig.joints)
}

// Tows 60 ducks at an obstacle for half a minute. Every five seconds each tug picks a new spot near
// it, on land or not, which drags the pocket across it and crushes the pocket against it. Returns
// how near a duck came, too.
fn ram(obstacle: Obstacle, seed: Int, job: Job = :first_spill) -> (Record, F64) {
  var rng = random.new(seed), record = Record {}, stall = 0, nearest = F64.infinity()
  target = vec(obstacle.x, obstacle.y)
  water = Tide {
    strength: Strength.all[rng.below(3)],
    eddy_phase: 1.0,
    tick: Size(rng.below(2600)),
  }

  start = vec((target.x + (rng.float() - 0.5) * 40.0).clamp(28.0, 66.0), 22.0)
  rig = laid_out(start, (target - start).normalize_or_zero(), 8.0 + rng.float() * 12.0, water)
  var game = with_load(water, rig, 60, job)
  for _ in 0..6 {
    notches = 1 + rng.below(3)
    aims = Hand.all.map(_ => target + vec(rng.float() - 0.5, rng.float() - 0.5) * 24.0)
    for tick in 0..100 {
      if tick % 5 == 0 {
        for index, hand in Hand.all { head_for(edit game, hand, aims[index], notches) }
      }

      before = game
      game.step()
      check_tick(before, game, edit record)
      stall = if is_jammed(before, game) { stall + 1 } else { 0 }
      record.longest_stall = max(record.longest_stall, stall)
      for duck in game.flock.ducks {
        nearest = min(nearest, distance(duck.motion.position, target))
      }
    }
  }

  (record, nearest)
}

test "the rules hold when a load is rammed into the quay, the container or the net" {
  set_time_limit(120s)
  obstacle = each(Obstacle.all)
  rams = List.filled_by(16, seed => ram(obstacle, seed))
  expect rams.all(((record, _)) => record.longest_stall <= 2)

  // The load has to get there, though the waves keep ducks a little way out of the crevices.
  expect rams.any(((_, nearest)) => nearest < 3.0)
}

test "the rules hold when a load is rammed in a wind, or with a worn boom" {
  set_time_limit(120s)
  (job, obstacle) = (each(Job.north_wind, Job.worn_boom, Job.night_shift), each(Obstacle.all))
  for seed in 0..3 { expect ram(obstacle, seed, job).0.longest_stall <= 2 }
}

test "a load that's crushed against the net doesn't jam the tugs" {
  // Each of these once stopped both tugs for more than a second.
  (obstacle, seed) = each(
    (Obstacle.net_middle, 38),
    (Obstacle.net_middle, 85),
    (Obstacle.net_north, 70),
    (Obstacle.net_north, 244),
  )
  expect ram(obstacle, seed).0.longest_stall <= 2
}

test "the rules hold when the tugs cross with all 200 ducks in the pocket" {
  set_time_limit(120s)
  water = Tide { strength: :neap, eddy_phase: 0.0, tick: 1100 }
  var game = with_load(water, laid_out(vec(50.0, 22.0), vec(1.0, 0.0), 8.0, water), 200)
  var record = Record {}
  notches = each(1..=3)
  order_notches(edit game, :left, 1, notches)
  order_notches(edit game, :right, 0, -notches)
  for _ in 0..200 {
    before = game
    game.step()
    check_tick(before, game, edit record)
    expect not is_jammed(before, game)
  }

  if notches == 1 { expect record.slips == 0 }
}

test "the net stops the tugs at any speed, and lets their load through" {
  water = Tide { strength: :neap, eddy_phase: 0.0, tick: 1100 }
  var game = with_load(water, laid_out(vec(14.0, 22.0), vec(-1.0, 0.0), 14.0, water), 40)
  var record = Record {}
  notches = each(1..=3)
  for hand in Hand.all { order_notches(edit game, hand, -notches, 0) }
  for _ in 0..400 {
    before = game
    game.step()
    check_tick(before, game, edit record)
  }

  expect Hand.all.all(hand => game.rig.tug(hand).position.x < 10.0)
  penned = game.flock.ducks[..40].count(duck => duck.fate is :penned)
  expect if notches < 3 { penned == 40 } else { 0 < penned < 40 }  // At full speed, some go under.
}
