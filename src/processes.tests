// This runs the real main as several processes on one simulated disk.
import server/scenarios { HostProcess, becomes_true, start_command, wait }
import ./main
import ./screens { replay_row, row, terminal_after }
import ./skipper { penned_by_idling }
import ./tide { Strength }

fn screen(game: HostProcess) -> Text { terminal_after(game.terminal_output().bytes) }

fn start_game(options: Str = "--seed 1 --logbook logbook") -> HostProcess {
  game = start_command(options, has_terminal: true)
  expect becomes_true(1s, () => screen(game).contains("cast off"))
  game
}

test "two games that finish together, and are killed at the score, are both saved" with scenarios {
  set_time_limit(240s)
  scenarios.run(main.main, autostart: false, () => {
    games = [start_game(), start_game()]
    for game in games { game.resize(10, 4) }  // A small screen is quicker to draw.
    games[0].type_text("1\r")
    games[1].type_text("2\r")
    wait(181s)
    for game in games {
      game.resize(80, 24)
      expect becomes_true(1s, () => screen(game).contains("New best"))
      expect not screen(game).contains("aren't being saved")
      game.signal(:kill)
    }

    bests =
      [Strength.neap, Strength.mean].map(strength => penned_by_idling(strength, 1, :first_spill))
    expect row(screen(start_game()), "[First") == "[First spill] {bests[0]} ☆☆☆ {bests[1]} ☆☆☆ -"
  })
}

// Starts a game, types these keys, and returns the score of a round with no orders.
fn idle_score(options: Str, keys: Str) -> Text {
  game = start_game(options)
  game.resize(10, 4)
  game.type_text(keys)
  wait(181s)
  game.resize(80, 24)
  expect becomes_true(1s, () => screen(game).contains("q quit"))
  score = screen(game)
  game.signal(:kill)
  score
}

test "a new start with a score's options ends on the very same screen" with scenarios {
  set_time_limit(240s)
  has_seed = each(true, false)
  scenarios.run(main.main, autostart: false, () => {
    first = idle_score(if has_seed { "--seed 7" } else { "" }, "\rpr2\r")
    options = replay_row(first)
    expect options.starts_with("--job first-spill --tide mean --seed ")
    if has_seed { expect options == "--job first-spill --tide mean --seed 8" }
    expect idle_score(options, "\r") == first
  })
}
