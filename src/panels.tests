// What the briefing, the pause and the score say, as a player finishes rounds.
import ./app { skip_to, take_over }
import ./flock { Motion }
import ./game { Game, run_over }
import ./geometry { vec }
import ./pace { tick_duration }
import ./player { Player }
import ./screens { replay_row, row, unwrapped }
import ./staging { is_same, settled }

const up = "\x1b[A"
const down = "\x1b[B"

test "the briefing explains the keys, and the round waits for Enter" {
  var player = Player.arriving()
  _ = player.press("dl3")
  screen = player.wait(1s)
  expect ["w a s d", "i j k l", "slip underneath", "[3 Spring tide]", "cast off", "3:00"].all(
    words => screen.contains(words)
  )
  expect unwrapped(screen).contains("open water, with the boom trailing behind.")
  expect screen.contains("Two is safe") and screen.contains("Ease off to turn")
  expect not player.press("\r1").contains("cast off")
  expect is_same(player.app.game, Game.new(:spring, 1))
}

test "a new player has no stars, and can play only First spill" {
  var player = Player.arriving()
  screen = player.screen()
  expect row(screen, " 0 of") == "0 of 36 stars [1 Neap tide] 2 Mean tide 3 Spring tide"
  expect row(screen, "[First spill]") == "[First spill] - - -"
  expect row(screen, "North wind") == "North wind Locked: needs 1 star"
  expect row(screen, "Worn boom") == "Worn boom Locked: needs 3 stars"
  expect row(screen, "Night shift") == "Night shift Locked: needs 6 stars"
  _ = player.press("{down}s\r")
  expect player.app.phase is :playing and player.app.game.job is :first_spill
}

test "a round ends with its score, which steering keys don't dismiss" {
  set_time_limit(120s)
  var player = Player.new()
  for _ in 0..3600 { player.app.tick() }
  tally = player.app.game.flock.tally()
  screen = player.press("wasd ijkl")
  expect screen.contains("{tally.penned} of 200 penned")
    and screen.contains("neap tide: {tally.penned}")
  expect screen.contains("{tally.at_sea} gone to sea, {tally.afloat} still afloat")
  expect player.press("\r").contains("To spill 200")
    and player.app.bests.get(:first_spill, :neap) == tally.penned
}

test "60, 110 and 160 ducks earn one, two and three stars" {
  (penned, stars) = each(
    (0, "☆☆☆"),
    (59, "☆☆☆"),
    (60, "★☆☆"),
    (109, "★☆☆"),
    (110, "★★☆"),
    (159, "★★☆"),
    (160, "★★★"),
    (199, "★★★"),
  )
  var player = Player.arriving()
  screen = player.finish("1", Size(penned))
  expect screen.contains(stars) and screen.contains(" {penned} of 200 penned")
  expect screen.contains("Low water")
    and screen.contains(" {199 - penned} gone to sea, 1 still afloat")
}

test "the score's remark changes at 20, 60, 110 and 160 ducks" {
  (scores, words) = each(
    ([0, 19], "The sea thanks you for the ducks."),
    ([20, 59], "Enough for a bath."),
    ([60, 109], "A fair day's towing."),
    ([110, 159], "The harbor master is impressed."),
    ([160, 199], "All your ducks in a row!"),
  )
  for penned in scores {
    var player = Player.arriving()
    expect player.finish("1", Size(penned)).contains(words)
  }
}

test "the score says how many ducks slipped under, and the next round starts from none" {
  var player = Player.arriving()
  take_over(edit player.app, run_over(3))
  skip_to(edit player.app, 3599, settled(0, 199, 1))
  expect player.wait(tick_duration).contains(" 1 slipped under")
  _ = player.press("\r")
  expect player.finish("1", 0).contains(" 0 slipped under")
}

test "each tide keeps its own best score, through worse rounds and abandoned ones" {
  var player = Player.arriving()
  for (key, penned, best) in [
    ("1", 90, "neap tide: 90 "),
    ("1", 40, "neap tide: 90 "),
    ("3", 12, "spring tide: 12 "),
    ("2", 150, "mean tide: 150 "),
    ("1", 91, "neap tide: 91 "),
    ("3", 0, "spring tide: 12 "),
    ("2", 149, "mean tide: 150 "),
  ] {
    expect player.finish(key, Size(penned)).contains("Your best on a {best}")

    // This starts First spill on the same tide again, which would have scored 199.
    _ = player.press("\rww\r")
    skip_to(edit player.app, 3000, settled(199, 0, 1))
    _ = player.wait(tick_duration)
    _ = player.press("pr")
  }
}

test "a round ends early when its last duck is penned or lost, and that duck is counted" {
  (x, penned, stars) = each((8.2, 110, "★★☆"), (79.8, 109, "★☆☆"))
  var player = Player.new(), flock = settled(109, 90, 0)
  flock.spill(Motion { position: vec(x, 22.0), velocity: vec(0.0, 0.0) })
  skip_to(edit player.app, 3000, flock)
  screen = player.wait(2s)
  expect screen.contains("The bay is clear") and not screen.contains("Low water")
  expect screen.contains("{penned} of 200 penned") and screen.contains(stars)
  expect screen.contains("{200 - penned} gone to sea, 0 still afloat")
  expect screen.contains("Your best on a neap tide: {penned} ") and screen.contains("0:30")
  expect player.press("\r").contains("cast off")
}

test "a first or higher score is a new best, and a job is announced only as it opens" {
  var player = Player.arriving()
  for (penned, stars, is_new_best, opens) in [
    (59, 0, true, false),
    (60, 1, true, true),
    (60, 1, false, false),
    (110, 2, true, false),
    (109, 2, false, false),
  ] {
    score = player.finish("1", Size(penned))
    expect score.contains("First spill, neap tide") and score.contains("Enter carry on")
    expect score.contains("New best") == is_new_best
    expect score.contains("North wind has opened") == opens and score.count("opened") <= 1
    briefing = player.press("\r")
    expect briefing.contains(" {stars} of 36 stars")
    expect briefing.contains(if opens { "[North wind]" } else { "[First spill]" })
    _ = player.press(up)
  }
}

test "even no ducks is a new best the first time" {
  var player = Player.arriving()
  expect player.finish("1", 0).contains("New best")
  expect row(player.press("\r"), "[First spill]") == "[First spill] 0 ☆☆☆ - -"
  expect not player.finish("1", 0).contains("New best")
}

test "a round can open two jobs, and Enter chooses the first of them on the same tide" {
  var player = Player.arriving()
  score = player.finish("2", 160)
  expect score.contains("North wind has opened") and score.contains("Worn boom has opened")
  expect not score.contains("Night shift") and not score.contains("…")
  briefing = player.press("\r")
  expect briefing.contains("[North wind]") and briefing.contains("[2 Mean tide]")
  expect player.press(down + down).contains("[Worn boom]")

  // A round that opens nothing leads back to its own job.
  expect player.finish("3", 159).contains("Worn boom, spring tide")
  again = player.press("\r")
  expect again.contains("[Worn boom]") and again.contains("[3 Spring tide]")
  expect player.finish("3", 160).contains("Night shift has opened")
  expect player.press("\r").contains("[Night shift]")
}

// A player at the briefing who has opened every job, and has First spill chosen.
fn veteran() -> Player {
  var player = Player.arriving()
  for (tide_key, penned) in [("1", 160), ("3", 7), ("2", 199)] {
    _ = player.finish(tide_key, Size(penned))
    _ = player.press("\rwww")
  }

  player
}

test "an open job shows its bests and their stars, each under its tide" {
  var player = veteran()
  _ = player.press("s")
  _ = player.finish("2", 110)
  screen = player.press("\r")
  expect screen.contains("8 of 36 stars     1 Neap tide     [2 Mean tide]     3 Spring tide")
  expect screen.contains(" First spill      160 ★★★          199 ★★★            7 ☆☆☆")
  expect screen.contains("[North wind]        -              110 ★★☆            -")
}

test "Up and Down, or w and s, choose the job, and a sentence says what's different" {
  (back, forth) = each((up, down), ("w", "s"), ("W", "S"))
  var player = veteran()
  for (keys, title, sentence) in [
    (back, "[First spill]", "A calm day"),
    (forth, "[North wind]", "A wind carries the ducks south"),
    ("ikadjl", "[North wind]", "A wind carries the ducks south"),
    (forth, "[Worn boom]", "1.5 knots"),
    (forth, "[Night shift]", "only 15 m from each tug, and a wind carries the ducks north."),
    (forth, "[Night shift]", "only 15 m"),
    (back, "[Worn boom]", "1.5 knots"),
  ] {
    screen = player.press(keys)
    expect screen.contains(title) and screen.contains(sentence) and screen.count("[") == 2

    // It all fits.
    expect not screen.contains("…") and screen.contains("q quit")
    expect screen.lines()[0].contains("3:00") and screen.lines()[23].starts_with("L wasd")
  }
}

test "Worn boom has its own limit and advice, and First spill then has the usual ones again" {
  var player = veteran()
  for (keys, advice, limit) in [("ss", "One is safe", "1.5"), ("ww", "Two is safe", "2.0")] {
    expect player.press(keys).contains(advice)
    _ = player.press("\r")
    expect player.wait(1s).contains("Limit {limit} kn")
    paused = player.press("p")
    expect paused.contains(advice) and paused.count("is safe") == 1
    _ = player.press("r")
  }
}

test "each score of a sitting names its own round, and not the one that Enter leads to" {
  var player = Player.arriving()
  for (keys, penned, options) in [
    ("2", 160, "--job first-spill --tide mean --seed 1"),
    ("", 0, "--job north-wind --tide mean --seed 2"),
    ("s3", 160, "--job worn-boom --tide spring --seed 3"),
    ("\rpr\rpr1", 7, "--job night-shift --tide neap --seed 6"),
  ] {
    expect replay_row(player.finish(keys, Size(penned))) == options
    expect replay_row(player.press("123wsrp ")) == options
    _ = player.press("\r")
  }
}

test "the fullest score fits at 80 by 24" {
  var player = Player.arriving()
  player.app = App.new(Int.min_value())
  score = player.finish("3", 160)
  expect replay_row(score) == "--job first-spill --tide spring --seed -9223372036854775808"
  expect [
    "Low water",
    "First spill, spring tide",
    "★★★ All your ducks in a row!",
    "160 of 200 penned",
    "39 gone to sea, 1 still afloat",
    "0 slipped under the boom",
    "Your best on a spring tide: 160  New best",
    "North wind has opened",
    "Worn boom has opened",
    "Scores aren't being saved",
    "Enter carry on   q quit",
  ].all(words => score.contains(words))
  expect score.lines()[1].starts_with("Boom") and score.lines()[23].starts_with("L wasd")
}

test "in a narrow terminal the options wrap, so the seed isn't cut short" {
  var player = Player.arriving((50, 30))
  player.app = App.new(Int.min_value())
  score = player.finish("3", 0)
  expect score.contains("--job first-spill --tide spring")
    and score.contains("-9223372036854775808")
}
