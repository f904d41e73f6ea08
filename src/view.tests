import ./app { skip_to, take_over }
import ./flock { Flock, Motion }
import ./game { run_over, staged, with_speeds }
import ./geometry { vec }
import ./job { Job }
import ./player { Player }
import ./rig { Rig, laid_out, link_count }
import ./screens { foam_cells, held_shown, screen_of, unwrapped }
import ./staging { order_notches, settled }
import ./tide { Strength, Tide }

// The notches east and south of the left tug, and then of the right.
fn orders_after(keys: Str) -> [Int; 4] {
  var player = Player.new()
  _ = player.press(keys)
  (left, right) = (player.app.game.rig.left, player.app.game.rig.right)
  [left.east, left.south, right.east, right.south]
}

test "each hand's keys steer only its own tug" {
  expect orders_after("ddw") == [2, -1, 0, 0] and orders_after("ass") == [-1, 2, 0, 0]
  expect orders_after("lli") == [0, 0, 2, -1] and orders_after("jkk") == [0, 0, -1, 2]
  expect orders_after("\x1b[C\x1b[C\x1b[A") == [0, 0, 2, -1]
  expect orders_after("\x1b[D\x1b[B\x1b[B") == [0, 0, -1, 2]
  expect orders_after("DLWK") == [1, -1, 1, 1]
}

test "e and u stop one tug each, and Space stops both" {
  expect orders_after("dsjie") == [0, 0, -1, -1] and orders_after("dsjiu") == [1, 1, 0, 0]
  expect orders_after("dsji ") == [0, 0, 0, 0]
}

test "whatever one hand types, and however long it goes on, the other tug's orders stand" (
  choices: List<u8>,
) {
  (hand, keys, other) = each(
    (Hand.left, ["w", "a", "s", "d", "e", "W", "A", "S", "D", "E"], Hand.right),
    (Hand.right, ["i", "j", "k", "l", "u", "U", "\x1b[A", "\x1b[B", "\x1b[C", "\x1b[D"], Hand.left),
  )
  var player = Player.new((20, 8))  // A small screen is quicker to draw.
  _ = player.press("ddwllk")
  standing = player.app.game.rig.helm(other)
  for choice in choices.first_items(30) {
    _ = player.press(keys[choice % keys.size])
    given = player.app.game.rig.helm(hand)
    _ = player.wait(tick)
    expect player.app.game.rig.helm(hand) == given and player.app.game.rig.helm(other) == standing
  }
}

test "an order stands after its key, and is shown" {
  var player = Player.new()
  start = player.app.game.rig.tug(:left).position
  expect player.press("ddw").contains("L wasd →→↑")
  expect player.wait(2s).contains("R ijkl stopped")
  moved = player.app.game.rig.tug(:left).position - start
  expect moved.x > 3.0 and moved.y < -1.0
}

test "spilled ducks are drawn and counted" {
  var player = Player.new()
  screen = player.wait(6s)
  expect screen.contains("Afloat 25   Penned 0    Gone to sea 0    To spill 175")
  expect screen.lines()[2..23].sum(line => line.count("2")) >= 15
}

test "the limit is shown, and the gauge and the boom both warn when it's passed" {
  var player = Player.new()
  _ = player.press("dl")
  gentle = player.wait(2s)
  expect gentle.contains("Limit 2.0 kn")
    and not gentle.contains("TOO FAST")
    and not gentle.contains("≈")
  _ = player.press("ddll")
  eager = player.wait(2s)
  expect eager.contains("┃■") and eager.contains("TOO FAST") and eager.contains("≈")
  speed = player.app.game.sweep.top_speed()
  expect eager.contains("Boom  {(F64(speed) / 10.0).to_fixed(1)} kn")
}

pub fn frame_of(game: Game, size: (Int, Int)) -> Frame {
  var backdrop = Backdrop()
  frame_over(edit backdrop, game, size)
}

fn frame_over(edit backdrop: Backdrop, game: Game, size: (Int, Int)) -> Frame {
  var session = ui.Session.new(size)
  session.render((edit provider) => with ui.View = edit provider {
    show_round(game, edit backdrop)
  })
}

test "each fate has its own count, and each tug its own orders" {
  var game = staged(Tide { strength: :neap, eddy_phase: 0.0 }, Rig.new(), settled(101, 20, 3))
  order_notches(edit game, :left, -3, 1)
  order_notches(edit game, :right, 1, -2)
  screen = screen_of(game)
  expect screen[0].starts_with("Afloat 3    Penned 101  Gone to sea 20   To spill 76 ")
  expect screen[23].starts_with("L wasd ←←←↓     R ijkl →↑↑ ")
}

// One link is going at this speed, and the rest are slower.
fn with_fastest(link: Int, tenths: Int, job: Job = :first_spill) -> Game {
  var speeds = [min(tenths, 5); link_count]
  speeds[link] = tenths
  with_speeds(Game.new(:neap, 1, job), speeds)
}

test "the gauge shows the fastest link, and passes its mark at 2.1 knots and not at 2.0" {
  (tenths, gauge) = each(
    (0, " 0.0 kn ··········┃····· Limit 2.0 kn           "),
    (18, " 1.8 kn ■■■■■■■■■·┃····· Limit 2.0 kn           "),
    (19, " 1.9 kn ■■■■■■■■■■┃····· Limit 2.0 kn easy now  "),
    (20, " 2.0 kn ■■■■■■■■■■┃····· Limit 2.0 kn easy now  "),
    (21, " 2.1 kn ■■■■■■■■■■┃■···· Limit 2.0 kn TOO FAST  "),
    (107, "10.7 kn ■■■■■■■■■■┃■■■■■ Limit 2.0 kn TOO FAST  "),
  )
  expect screen_of(with_fastest(each(0, 7, 19), tenths))[1] == "Boom {gauge}Mouth 16/26 m"
}

test "on Worn boom, the gauge passes its mark at 1.6 knots and not at 1.5" {
  (tenths, gauge) = each(
    (0, " 0.0 kn ·······┃········ Limit 1.5 kn           "),
    (13, " 1.3 kn ■■■■■■·┃········ Limit 1.5 kn           "),
    (14, " 1.4 kn ■■■■■■■┃········ Limit 1.5 kn easy now  "),
    (15, " 1.5 kn ■■■■■■■┃········ Limit 1.5 kn easy now  "),
    (16, " 1.6 kn ■■■■■■■┃■······· Limit 1.5 kn TOO FAST  "),
    (22, " 2.2 kn ■■■■■■■┃■■■■···· Limit 1.5 kn TOO FAST  "),
  )
  game = with_fastest(each(0, 7, 19), tenths, :worn_boom)
  expect screen_of(game)[1] == "Boom {gauge}Mouth 16/26 m"
}

// The cells that a link passes through, when the bay fills `scale` columns to the meter.
fn cells_under(game: Game, link: Int, scale: F64) -> Set<(Int, Int)> {
  (from, to) = (game.rig.joints[link].position, game.rig.joints[link + 1].position)
  Set.of(List.filled_by(361, step => {
    point = from.mix(to, F64(step) / 360.0) * scale
    (point.x.floor().to_int_clamped(), (point.y / 2.0).floor().to_int_clamped())
  }))
}

test "foam is drawn on every link that's a tenth over the job's limit, and on none that's at it" {
  set_time_limit(120s)
  (job, limit) = each((Job.first_spill, 20), (Job.worn_boom, 15), (Job.night_shift, 20))
  (size, scale) = each(((80, 24), 1.0), ((160, 45), 2.0))
  facing = each(vec(1.0, 0.0), vec(0.0, -1.0), vec(-0.6, 0.8))
  water = Tide { strength: :neap, eddy_phase: 0.0 }
  adrift = staged(water, laid_out(vec(50.3, 23.1), facing, 18.0, water), Flock.new(), job)
  expect foam_cells(screen_of(with_speeds(adrift, [limit; link_count]), size)).is_empty()

  // The tugs are drawn over the boom, so their hulls can hide the three links at each end.
  for link in 0..link_count {
    var speeds = [limit; link_count]
    speeds[link] = limit + 1
    foam = foam_cells(screen_of(with_speeds(adrift, speeds), size))
    expect cells_under(adrift, link, scale).has_all(foam)
    if 3 <= link < link_count - 3 { expect not foam.is_empty() }
  }
}

test "an arrow stands off each bow for each notch of speed, on every heading" {
  (east, south) = (each(-3..=3), each(-3..=3))
  water = Tide { strength: :neap, eddy_phase: 0.0 }
  for middle in [vec(50.0, 22.0), vec(50.4, 22.7), vec(50.9, 23.9)] {
    var game = staged(water, laid_out(middle, vec(1.0, 0.0), 16.0, water), Flock.new())
    for hand in Hand.all { order_notches(edit game, hand, east, south) }
    arrows = screen_of(game)[2..23].sum(line => line.char_list().count(glyph => glyph is '←'..='↙'))
    expect arrows == 2 * max(east.abs(), south.abs())
  }
}

test "two notches on a diagonal doesn't trip the gauge" {
  var player = Player.new()
  _ = player.press(each("ddllsskk", "ddllwwii"))
  for _ in 0..60 { expect not player.wait(tick).contains("TOO FAST") }
}

test "no round starts with a false alarm" {
  set_time_limit(120s)
  (job, strength) = (each(Job.all), each(Strength.all))
  for seed in 1..=4 {
    var game = Game.new(strength, seed, job)
    for _ in 0..=40 {
      screen = screen_of(game)
      expect screen[1].words().get(1)?.to_float() is some(knots) and knots <= 1.0
      expect screen.all(line => not line.contains("TOO FAST") and not line.contains("≈"))
      game.step()
    }
  }
}

test "the tide and its clock are shown" {
  var player = Player.new()
  expect player.screen().contains("Flood ← 0.3 kn  3:00")
  expect player.wait(2s).contains("2:58")
}

type FrameMs = Int where 0 <= it <= 900

test "the round keeps time, however long each frame takes and whatever keys come between" (
  frames: List<(FrameMs, Bool)>,
) {
  var player = Player.new((20, 8)), played = 0s
  for (ms, has_key) in frames.first_items(12) {
    played += Duration.from_ms(ms)
    player.session.advance(Duration.from_ms(ms))
    _ = player.press(if has_key { "d" } else { "" })

    // A tick is never early, and is late by less than one beat.
    expect played / tick - 1 <= player.app.game.tide.tick <= played / tick
  }
}

test "a slow frame that runs past low water ends the round there" {
  var player = Player.new()
  skip_to(edit player.app, 3598, settled(60, 139, 1))
  player.session.advance(500ms)
  expect player.screen().contains("New best") and player.app.game.tide.tick == 3600
}

test "time that's spent paused, or suspended by Ctrl-Z, isn't played afterward" {
  var player = Player.new((20, 8))
  _ = player.wait(1s)
  _ = player.press("p")
  player.session.advance(each(500ms, 1h))
  _ = player.press("p")
  _ = player.wait(1s)
  expect player.app.game.tide.tick == 40

  player.session.advance(each(2s, 1h))
  _ = player.screen()
  _ = player.wait(1s)
  expect player.app.game.tide.tick == 61
}

test "the wind is shown on the jobs that have one" {
  (job, ending) = each(
    (Job.first_spill, "Mouth 16/26 m"),
    (Job.north_wind, "Mouth 16/26 m Wind ↓ 0.2 kn"),
    (Job.worn_boom, "Mouth 16/26 m"),
    (Job.night_shift, "Mouth 16/26 m Wind ↑ 0.3 kn"),
  )
  expect screen_of(Game.new(:neap, 1, job))[1].ends_with(ending)
}

test "the whole bay is shown, from the pen to the sea" {
  var player = Player.new(each((80, 24), (60, 40), (200, 30)))
  screen = player.screen()
  expect screen.contains("PEN") and screen.contains("SEA")
}

test "a frame is the same whatever was drawn before it, at another size or on another job" {
  var backdrop = Backdrop()
  for size in [(80, 24), (120, 24), (120, 40), (119, 40), (0, 0), (7, 9), (80, 24)] {
    for job in [Job.night_shift, Job.first_spill] {
      game = Game.new(:neap, 1, job)
      expect frame_over(edit backdrop, game, size).runs() == frame_of(game, size).runs()
    }
  }
}

test "a terminal of any size can be drawn on" {
  size = (each(0, 1, 7, 300), each(0, 1, 5, 90))
  var player = Player.arriving(size)
  for keys in ["", "\rddl", "p"] { expect player.press(keys).lines().size <= size.1 }
}

fn is_same(a: Game, b: Game) -> Bool { (a.tide, a.rig, a.flock) == (b.tide, b.rig, b.flock) }

test "the briefing explains the keys, and the round waits for Enter" {
  var player = Player.arriving()
  _ = player.press("dl3")
  screen = player.wait(1s)
  expect ["w a s d", "i j k l", "slip underneath", "[3 Spring tide]", "cast off", "3:00"].all(
    words => screen.contains(words)
  )
  expect unwrapped(screen).contains("open water, with the boom trailing behind.")
  expect screen.contains("Two is safe") and screen.contains("Ease off to turn")
  expect not player.press("\r1").contains("cast off")
  expect is_same(player.app.game, Game.new(:spring, 1))
}

test "nothing moves during a pause, and the round then carries on" {
  var player = Player.new()
  _ = player.press("dl")
  _ = player.wait(1s)
  before = player.app.game
  expect player.press(each("p", "q", "\x1b")).contains("Paused")
  _ = player.press("wi 2")
  _ = player.wait(1s)
  expect is_same(player.app.game, before)
  _ = player.press(each("p", "\r", "\x1b"))
  _ = player.wait(1s)
  expect player.app.game.tide.tick == before.tide.tick + 20
}

test "one stray key can't quit or restart a round" {
  var player = Player.new()
  _ = player.wait(1s)
  _ = player.press("rq")
  expect not player.session.has_quit() and player.app.game.tide.tick == 20
  expect player.press("r").contains("cast off") and player.app.game.tide.tick == 0
  _ = player.press("q")
  expect player.session.has_quit()
}

// Returns a flock that has been just outside the net for this many ticks.
fn waiting_at_net(ducks: Size, ticks: Int) -> Flock {
  var flock = settled(0, 0, ducks)
  motions = List.filled(ducks, Motion { position: vec(12.9, 22.0), velocity: vec(0.0, 0.0) })
  for _ in 0..ticks { flock.move_to(motions) }
  flock
}

test "a pause doesn't count toward a duck's being held" {
  var player = Player.new()
  skip_to(edit player.app, 200, waiting_at_net(1, 99))
  _ = player.press("p")
  expect not player.wait(1s).contains("held")
  _ = player.press("p")
  expect player.wait(tick).contains(" 1 duck held: drive the tugs apart")
}

test "held ducks are told of whole, beside the longest orders and behind any panel" {
  var player = Player.new()
  skip_to(edit player.app, 3599, waiting_at_net(200, 100))
  row = "L wasd ←←←↑↑↑   R ijkl ←←←↑↑↑     200 ducks held: drive the tugs apart"
  for keys in ["aaawwwjjjiii", "p", "p"] { expect player.press(keys).lines()[23] == row }
  score = player.wait(tick)
  expect score.contains("Low water")
    and score.lines()[23].contains(" {player.app.game.flock.held()} ducks held")
  expect not player.press("\r").contains("held")
}

test "telling of held ducks doesn't move the bay, at any width" {
  water = Tide { strength: :neap, eddy_phase: 0.0 }
  (free, held) = (waiting_at_net(13, 99), waiting_at_net(13, 100))
  size = (each(40..=82), 24)
  expect screen_of(staged(water, Rig.new(), free), size)[..22]
    == screen_of(staged(water, Rig.new(), held), size)[..22]
}

test "a round ends with its score, which steering keys don't dismiss" {
  set_time_limit(120s)
  var player = Player.new()
  for _ in 0..3600 { player.app.tick() }
  tally = player.app.game.flock.tally()
  screen = player.press("wasd ijkl")
  expect screen.contains("{tally.penned} of 200 penned")
    and screen.contains("neap tide: {tally.penned}")
  expect screen.contains("{tally.at_sea} gone to sea, {tally.afloat} still afloat")
  expect player.press("\r").contains("To spill 200")
    and player.app.bests.get(:first_spill, :neap) == tally.penned
}

test "60, 110 and 160 ducks earn one, two and three stars" {
  (penned, stars) = each(
    (0, "☆☆☆"),
    (59, "☆☆☆"),
    (60, "★☆☆"),
    (109, "★☆☆"),
    (110, "★★☆"),
    (159, "★★☆"),
    (160, "★★★"),
    (199, "★★★"),
  )
  var player = Player.arriving()
  screen = player.finish("1", Size(penned))
  expect screen.contains(stars) and screen.contains(" {penned} of 200 penned")
  expect screen.contains("Low water")
    and screen.contains(" {199 - penned} gone to sea, 1 still afloat")
}

test "the score says how many ducks slipped under, and the next round starts from none" {
  var player = Player.arriving()
  take_over(edit player.app, run_over(3))
  skip_to(edit player.app, 3599, settled(0, 199, 1))
  expect player.wait(tick).contains(" 1 slipped under")
  _ = player.press("\r")
  expect player.finish("1", 0).contains(" 0 slipped under")
}

test "each tide keeps its own best score, through worse rounds and abandoned ones" {
  var player = Player.arriving()
  for (key, penned, best) in [
    ("1", 90, "neap tide: 90 "),
    ("1", 40, "neap tide: 90 "),
    ("3", 12, "spring tide: 12 "),
    ("2", 150, "mean tide: 150 "),
    ("1", 91, "neap tide: 91 "),
    ("3", 0, "spring tide: 12 "),
    ("2", 149, "mean tide: 150 "),
  ] {
    expect player.finish(key, Size(penned)).contains("Your best on a {best}")

    // This starts First spill on the same tide again, which would have scored 199.
    _ = player.press("\rww\r")
    skip_to(edit player.app, 3000, settled(199, 0, 1))
    _ = player.wait(tick)
    _ = player.press("pr")
  }
}

test "a round ends early when its last duck is penned or lost, and that duck is counted" {
  (x, penned, stars) = each((8.2, 110, "★★☆"), (79.8, 109, "★☆☆"))
  var player = Player.new(), flock = settled(109, 90, 0)
  flock.spill(Motion { position: vec(x, 22.0), velocity: vec(0.0, 0.0) })
  skip_to(edit player.app, 3000, flock)
  screen = player.wait(2s)
  expect screen.contains("The bay is clear") and not screen.contains("Low water")
  expect screen.contains("{penned} of 200 penned") and screen.contains(stars)
  expect screen.contains("{200 - penned} gone to sea, 0 still afloat")
  expect screen.contains("Your best on a neap tide: {penned} ") and screen.contains("0:30")
  expect player.press("\r").contains("cast off")
}

test "Esc pauses even while the other hand is steering" {
  var player = Player.new()
  expect player.press("\x1bj").contains("Paused")
}

const steering_keys = [
  "w", "a", "s", "d", "e", "i", "j", "k", "l", "u", "D", "K", " ", "\x1b[A", "\x1b[B", "\x1b[C",
  "\x1b[D",
]

test "a key that pauses or carries on, and one that steers, do the same together as apart" {
  (opening, pause_key) = (each("ddll", "ddllp"), each("p", "\x1b", "\r"))
  for key in steering_keys {
    for (first, second) in [(pause_key, key), (key, pause_key)] {
      var together = Player.new((20, 8)), apart = Player.new((20, 8))
      _ = together.press(opening + first + second)
      for keys in [opening, first, second] { _ = apart.press(keys) }
      expect together.app.phase == apart.app.phase and is_same(together.app.game, apart.app.game)
    }
  }
}

test "Alt and a key can't quit or restart a round" {
  var player = Player.new()
  _ = player.wait(1s)
  _ = player.press(each("", "p") + each("\x1bq", "\x1br", "\x1bQ", "\x1bR"))
  expect not player.session.has_quit() and player.app.game.tide.tick == 20
}
