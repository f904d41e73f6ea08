// Whole rounds that are played by a script, to test that careful towing pays. The skipper runs out
// past the ducks, opens the mouth, tows home and waits to unload.
import ./game { Game }
import ./job { Job }
import ./rig { Hand }
import ./staging { order_notches }
import ./tide { Strength }

type Leg = outward | opening | homeward | unloading

// How a skipper tows home: along this line of the bay, with this mouth, until the harbor is near.
data Plan { course: F64 = 23.0, mouth: F64 = 21.0, notches: Int = 2 }

fn follow_lanes(edit game: Game, east: Int, middle: F64, mouth: F64) {
  for hand, lane in Map.of_pairs([
    (Hand.left, middle - mouth / 2.0),
    (Hand.right, middle + mouth / 2.0),
  ]) {
    error = lane - game.rig.tug(hand).position.y
    order_notches(
      edit game,
      hand,
      east,
      if error.abs() < 1.5 {
        0
      } else {
        error.sign().to_int_clamped() * if east == 0 { 2 } else { 1 }
      },
    )
  }
}

fn penned_by_towing(strength: Strength, seed: Int, job: Job, plan: Plan) -> Int {
  var game = Game.new(strength, seed, job), leg = Leg.unloading, waited = 0
  while not game.is_over() {
    x = game.rig.tug(:left).position.x
    waited += 1
    next: Leg = match leg {
      :outward if x > 68.0 => :opening
      :opening if waited > 4 => :homeward
      :homeward if x < 11.0 => :unloading
      :unloading if waited > 10 => :outward
      else => leg
    }

    if next != leg { (leg, waited) = (next, 0) }
    match leg {
      :outward => follow_lanes(edit game, 3, 22.0, 6.0)
      :opening => follow_lanes(edit game, 0, plan.course, plan.mouth + 1.0)
      :homeward if x > 34.0 => follow_lanes(edit game, -plan.notches, plan.course, plan.mouth)
      :homeward => follow_lanes(edit game, -plan.notches, 23.0, 14.0)
      :unloading => follow_lanes(edit game, 0, 22.0, 14.0)
    }

    for _ in 0..10 { game.step() }  // It takes half a second to react.
  }

  game.flock.tally().penned
}

pub fn penned_by_idling(strength: Strength, seed: Int, job: Job) -> Int {
  var game = Game.new(strength, seed, job)
  while not game.is_over() { game.step() }
  game.flock.tally().penned
}

// Over eight seeds.
fn average(penned: fn(Int) -> Int) -> F64 {
  F64(List.filled_by(8, seed => penned(seed + 1)).sum()) / 8.0
}

test "careful towing pens many ducks, and beats both racing and dawdling" {
  set_time_limit(120s)
  strength = each(Strength.all)
  careful = penned_by_towing(strength, 1, :first_spill, Plan { notches: 2 })
  expect careful >= 80
  expect penned_by_towing(strength, 1, :first_spill, Plan { notches: 1 }) < careful
  expect penned_by_towing(strength, 1, :first_spill, Plan { notches: 3 }) < careful / 4
}

test "the skipper averages about 144, 140 and 90 ducks on the three tides" {
  set_time_limit(120s)
  (strength, usual) = each((Strength.neap, 144.0), (Strength.mean, 140.0), (Strength.spring, 90.0))
  expect (average(seed => penned_by_towing(strength, seed, :first_spill, Plan {})) - usual).abs()
    <= 10.0
}

test "with its plan for First spill, the skipper averages under 110 on each of the other jobs" {
  set_time_limit(120s)
  job = each(Job.north_wind, Job.worn_boom, Job.night_shift)
  expect average(seed => penned_by_towing(:neap, seed, job, Plan {})) < 110.0
}

test "a skipper who suits the job averages 110 or more, and beats racing and doing nothing" {
  set_time_limit(240s)
  (job, plan) = each(
    (Job.north_wind, Plan { course: 29.0 }),
    (Job.worn_boom, Plan { mouth: 25.0 }),  // The drag keeps two notches near the limit.
    (Job.night_shift, Plan { course: 19.0 }),
  )
  suited = average(seed => penned_by_towing(:neap, seed, job, plan))
  expect suited >= 110.0
  expect average(seed => penned_by_towing(:neap, seed, job, Plan { ..plan, notches: 3 })) < suited
  expect average(seed => penned_by_idling(:neap, seed, job)) < suited
}
