import ./app { skip_to }
import ./flock { Motion }
import ./game { Game, at_tick, staged, with_speeds }
import ./geometry { vec }
import ./pace { tick_duration }
import ./player { Player }
import ./rig { link_count }
import ./screens { screen_of }
import ./staging { order_notches, settled }
import ./tide { Strength }
import ./view { frame_of }

test "each fate has its own count, and each tug its own orders" {
  var game = staged(Tide { strength: :neap, eddy_phase: 0.0 }, Rig.new(), settled(101, 20, 3))
  order_notches(edit game, :left, -3, 1)
  order_notches(edit game, :right, 1, -2)
  screen = screen_of(game)
  expect screen[0].starts_with("Afloat 3    Penned 101  Gone to sea 20   To spill 76 ")
  expect screen[23].starts_with("L wasd ←←←↓     R ijkl →↑↑ ")
}

test "the tide and its clock are shown" {
  var player = Player.new()
  expect player.screen().contains("Flood ← 0.3 kn  3:00")
  expect player.wait(2s).contains("2:58")
}

test "the clock turns red at 0:30" {
  (ticks_played, time, color) = each(
    (2980, "0:31", Color.usual),
    (2999, "0:31", Color.usual),
    (3000, "0:30", Color.red),
    (3600, "0:00", Color.red),
  )
  game = at_tick(Game.new(:neap, 1), Size(ticks_played), Flock.new())
  top_line = frame_of(game, (80, 24)).runs()[0]
  expect top_line.first_where(run => run.text.contains(time))?.style.color == color
}

test "the limit is shown, and the gauge and the boom both warn when it's passed" {
  var player = Player.new()
  _ = player.press("dl")
  gentle = player.wait(2s)
  expect gentle.contains("Limit 2.0 kn")
    and not gentle.contains("TOO FAST")
    and not gentle.contains("≈")
  _ = player.press("ddll")
  eager = player.wait(2s)
  expect eager.contains("┃■") and eager.contains("TOO FAST") and eager.contains("≈")
  speed = player.app.game.sweep.top_speed()
  expect eager.contains("Boom  {(F64(speed) / 10.0).to_fixed(1)} kn")
}

// One link is going at this speed, and the rest are slower.
fn with_fastest(link: Int, tenths: Int, job: Job = :first_spill) -> Game {
  var speeds = [min(tenths, 5); link_count]
  speeds[link] = tenths
  with_speeds(Game.new(:neap, 1, job), speeds)
}

test "the gauge shows the fastest link, and passes its mark at 2.1 knots and not at 2.0" {
  (tenths, gauge) = each(
    (0, " 0.0 kn ··········┃····· Limit 2.0 kn           "),
    (18, " 1.8 kn ■■■■■■■■■·┃····· Limit 2.0 kn           "),
    (19, " 1.9 kn ■■■■■■■■■■┃····· Limit 2.0 kn easy now  "),
    (20, " 2.0 kn ■■■■■■■■■■┃····· Limit 2.0 kn easy now  "),
    (21, " 2.1 kn ■■■■■■■■■■┃■···· Limit 2.0 kn TOO FAST  "),
    (107, "10.7 kn ■■■■■■■■■■┃■■■■■ Limit 2.0 kn TOO FAST  "),
  )
  expect screen_of(with_fastest(each(0, 7, 19), tenths))[1] == "Boom {gauge}Mouth 16/26 m"
}

test "on Worn boom, the gauge passes its mark at 1.6 knots and not at 1.5" {
  (tenths, gauge) = each(
    (0, " 0.0 kn ·······┃········ Limit 1.5 kn           "),
    (13, " 1.3 kn ■■■■■■·┃········ Limit 1.5 kn           "),
    (14, " 1.4 kn ■■■■■■■┃········ Limit 1.5 kn easy now  "),
    (15, " 1.5 kn ■■■■■■■┃········ Limit 1.5 kn easy now  "),
    (16, " 1.6 kn ■■■■■■■┃■······· Limit 1.5 kn TOO FAST  "),
    (22, " 2.2 kn ■■■■■■■┃■■■■···· Limit 1.5 kn TOO FAST  "),
  )
  game = with_fastest(each(0, 7, 19), tenths, :worn_boom)
  expect screen_of(game)[1] == "Boom {gauge}Mouth 16/26 m"
}

test "two notches on a diagonal doesn't trip the gauge" {
  var player = Player.new()
  _ = player.press(each("ddllsskk", "ddllwwii"))
  for _ in 0..60 { expect not player.wait(tick_duration).contains("TOO FAST") }
}

test "no round starts with a false alarm" {
  set_time_limit(120s)
  (job, strength) = (each(Job.all), each(Strength.all))
  for seed in 1..=4 {
    var game = Game.new(strength, seed, job)
    for _ in 0..=40 {
      screen = screen_of(game)
      expect screen[1].words().get(1)?.to_float() is some(knots) and knots <= 1.0
      expect screen.all(line => not line.contains("TOO FAST") and not line.contains("≈"))
      game.step()
    }
  }
}

test "the wind is shown on the jobs that have one" {
  (job, ending) = each(
    (Job.first_spill, "Mouth 16/26 m"),
    (Job.north_wind, "Mouth 16/26 m Wind ↓ 0.2 kn"),
    (Job.worn_boom, "Mouth 16/26 m"),
    (Job.night_shift, "Mouth 16/26 m Wind ↑ 0.3 kn"),
  )
  expect screen_of(Game.new(:neap, 1, job))[1].ends_with(ending)
}

// Returns a flock that has been just outside the net for this many ticks.
fn waiting_at_net(ducks: Size, ticks: Int) -> Flock {
  var flock = settled(0, 0, ducks)
  motions = List.filled(ducks, Motion { position: vec(12.9, 22.0), velocity: vec(0.0, 0.0) })
  for _ in 0..ticks { flock.move_to(motions) }
  flock
}

test "a pause doesn't count toward a duck's being held" {
  var player = Player.new()
  skip_to(edit player.app, 200, waiting_at_net(1, 99))
  _ = player.press("p")
  expect not player.wait(1s).contains("held")
  _ = player.press("p")
  expect player.wait(tick_duration).contains(" 1 duck held: drive the tugs apart")
}

test "held ducks are told of whole, beside the longest orders and behind any panel" {
  var player = Player.new()
  skip_to(edit player.app, 3599, waiting_at_net(200, 100))
  row = "L wasd ←←←↑↑↑   R ijkl ←←←↑↑↑     200 ducks held: drive the tugs apart"
  for keys in ["aaawwwjjjiii", "p", "p"] { expect player.press(keys).lines()[23] == row }
  score = player.wait(tick_duration)
  expect score.contains("Low water")
    and score.lines()[23].contains(" {player.app.game.flock.held()} ducks held")
  expect not player.press("\r").contains("held")
}

test "telling of held ducks doesn't move the bay, at any width" {
  water = Tide { strength: :neap, eddy_phase: 0.0 }
  (free, held) = (waiting_at_net(13, 99), waiting_at_net(13, 100))
  size = (each(40..=82), 24)
  expect screen_of(staged(water, Rig.new(), free), size)[..22]
    == screen_of(staged(water, Rig.new(), held), size)[..22]
}
