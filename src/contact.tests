import ./bay
import ./flock { Flock }
import ./game { Game, move_unbraked, staged }
import ./helm { Command }
import ./sweep { moving }

const high_water = Tide { strength: :mean, eddy_phase: 0.0, tick: 1100 }

// Thirty ducks in the pocket, which opens to the east.
fn loaded() -> Game {
  var flock = Flock.new()
  for index in 0..30 {
    position = vec(26.0 + F64(index % 5), 19.5 + F64(index / 5))
    flock.spill(Motion { position, velocity: vec(0.0, 0.0) })
  }

  staged(high_water, Rig.new(), flock)
}

// These tows are of the physics alone, since safe towing's brake would hide its faults.
fn tow(edit game: Game, left: [Command], right: [Command], seconds: Int) {
  for command in left { game.steer(:left, command) }
  for command in right { game.steer(:right, command) }
  for _ in 0..seconds * tide.ticks_per_second { move_unbraked(edit game) }
}

fn kept(game: Game) -> Int {
  game.flock.ducks.count(
    duck => duck.motion.position.x > game.rig.joints[link_count / 2].position.x
  )
}

test "a load that's towed at two notches is all kept" {
  var game = loaded()
  tow(edit game, [:east, :east], [:east, :east], 10)
  expect game.rig.tug(:left).position.x > 55.0 and kept(game) == 30
}

test "a load that's towed at full speed slips under" {
  var game = loaded()
  tow(edit game, [:east, :east, :east], [:east, :east, :east], 7)
  expect kept(game) <= 5
}

test "crossed tugs are held back by their load, and can steer out again" {
  var game = loaded()
  tow(edit game, [:east], [:east, :east], 2)
  tow(edit game, [:south], [:west, :north], 16)
  expect game.rig.mouth() < 15.0

  before = game.rig

  // They have to pass each other.
  tow(edit game, [:stop, :north, :east], [:stop, :south, :west], 4)
  expect game.rig.tug(:left).position.y < before.tug(:left).position.y - 2.0
  expect game.rig.tug(:right).position.y > before.tug(:right).position.y + 2.0
}

// Pushes a straight boom for two seconds at a row of 70 idle ducks, and returns how many go under.
fn slipped_at(tenths: Int, limit: Tenths = 20) -> Int {
  var x = 40.0
  var ducks = List.filled_by(70, index => {
    position = vec(41.0, 14.0 + F64(index) * 0.25)
    Duck { motion: Motion { position, velocity: vec(0.0, 0.0) }, fate: :afloat }
  })

  stride = F64(tenths) / 10.0 * tide.knot * tick_seconds
  for _ in 0..40 {
    push = moving(x, x + stride, tenths, limit, north: 10.0, spacing: 1.3)
    motions = place_all(push, ducks, ducks.map(duck => duck.motion))
    for index, edit duck in ducks { duck.motion = motions[index] }
    x += stride
  }

  ducks.count(duck => duck.motion.position.x < x)
}

test slipped_at {
  10 => 0
  20 => 0
  21 => 10
  22 => 20
  23 => 30
  24 => 40
  25 => 50
  26 => 60
  27 => 70
  40 => 70
}

test "a worn boom holds every duck at 1.5 knots, loses a few at 1.6, and loses them all at 2.2" {
  (tenths, slipped) = each((10, 0), (15, 0), (16, 10), (19, 40), (21, 60), (22, 70), (40, 70))
  expect slipped_at(tenths, limit: 15) == slipped
}

test "a duck that's shoved into any corner of the coast stays on the water" {
  corner = each(
    vec(19.0, 8.0),
    vec(19.0, 36.0),
    vec(45.0, 5.0),
    vec(51.0, 4.5),
    vec(8.0, 11.0),
    vec(8.0, 33.0),
  )
  far_away = moving(70.0, 70.0)
  var shoves = 0
  for spot in 0..400 {
    from = corner + vec(F64(spot % 20 - 10), F64(spot / 20 - 10)) * 0.2
    if not 0.0 < bay.clearance(from) < 0.6 { continue }
    for turn in 0..16 {
      wish = from + vec(F64(turn).cos(), F64(turn).sin()) * (0.1 * F64(turn + 1))
      expect place(far_away, from, wish, 20) is some(to) and bay.clearance(to) > 0.0
      shoves += 1
    }
  }

  expect shoves > 200
}
