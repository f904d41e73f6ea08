// These tests run the real main on a fake terminal. Time is simulated, so waiting takes no time.
import sockets { FakeSignals }
import system { FakeDisk, FakeEnv, FakeLog, FakeStdin, FakeStdout }
import unix { FakeTerminal }
import ./bests { Score, bests_of }
import ./flock { Flock }
import ./game { Game }
import ./job { Job }
import ./light { Light }
import ./pace { tick_duration }
import ./player { Player }
import ./screens { chosen, replay_row, saving_warning, terminal_after, tide_shown }
import ./tide { Tide }

with Env = FakeEnv.new(),
  Fs, Disk, FileInfo, FileControl = FakeDisk.new(),
  Log = FakeLog.new(),
  Signals = FakeSignals.new(),
  Stdin = FakeStdin { input: [], stays_open: true },
  Stdout, Console = FakeStdout.new(),
  Terminal = FakeTerminal.new()

test "q quits, and the terminal is put back" {
  // If the q were lost, the program would rightly keep running.
  run_as_written()
  Stdin.after(1s, "\rddll")
  Stdin.after(2s, "qq")
  expect main() == 0 and Terminal.mode is :normal
  expect Stdout.out.contains("PEN")
}

test "Ctrl-C isn't a success" {
  run_as_written()
  Stdin.after(1s, "\x03")
  expect main() == 130
}

test "the terminal is put back after SIGTERM" {
  run_as_written()  // If the signal were lost, the program would rightly keep running.
  Signals.after(1s, :term)
  _ = main()
  expect Terminal.mode is :normal and Signals.exit_signal == :term
}

test "with no terminal, the game says so and exits with 1" {
  Terminal.attached = false
  expect main() == 1 and Log.lines.any(line => line.contains("can't use the terminal"))
}

// What the terminal showed just before the program put it back.
fn last_screen() -> Text { terminal_after(Stdout.out.cut_bytes("\x1b[?1049l").0) }

// The screen when a round on the mean tide is paused after two seconds.
fn paused_screen(seed: Int) -> Text {
  var player = Player.arriving()
  player.app = App.new(seed)
  player.app.choose(:mean)
  player.app.proceed()
  for _ in 0..40 { player.app.tick() }
  player.app.pause()
  player.screen()
}

test "--seed chooses the round" {
  run_as_written()
  seed = each(7, 8, -3, Int.max_value())
  Env.arguments = ["--seed", "{seed}"]
  Stdin.after(1s, "2\r")
  Stdin.after(3025ms, "p")
  Stdin.after(4s, "q")
  expect main() == 0
  expect last_screen() == paused_screen(seed) and last_screen() != paused_screen(seed - 1)
}

test "a seed that isn't a number is refused" {
  Env.arguments = ["--seed", "seven"]
  expect main() == 2 and not Terminal.has_set_mode
}

test "the logbook is in the home folder, unless --logbook names another" {
  run_as_written()
  io.make_folders("/home/pat")
  expect logbook.save("/home/pat/.two-tugs-logbook", bests_of([(:first_spill, :neap, 60)]))
    is not none
  expect logbook.save("other", bests_of([(:first_spill, :neap, 110)])) is not none
  (has_home, names_other) = (each(true, false), each(true, false))
  if has_home { Env.vars["HOME"] = "/home/pat" }
  if names_other { Env.arguments = ["--logbook", "other"] }
  Stdin.after(1s, "q")
  expect main() == 0
  stars = if names_other { 2 } else if has_home { 1 } else { 0 }
  expect last_screen().contains(" {stars} of 36 stars")
  expect last_screen().contains(saving_warning) == (stars == 0)
}

// Puts a logbook in the home folder, with these bests for First spill.
fn save_bests(neap: Int, mean: Int) {
  Env.vars["HOME"] = "/home/pat"
  io.make_folders("/home/pat")
  bests = bests_of([(:first_spill, :neap, Score(neap)), (:first_spill, :mean, Score(mean))])
  expect logbook.save("/home/pat/.two-tugs-logbook", bests) is not none
}

fn set_arguments(line: Str) { Env.arguments = line.words().map(word => Text(word)) }

// Starts the game with these options, types these keys, and returns the screen that they lead to.
fn screen_after(options: Str, keys: Str = "") -> Text {
  set_arguments(options)
  Stdout.out.clear()
  Stdin.after(1s, keys)
  Stdin.after(1025ms, "\x03")
  expect main() == 130
  last_screen()
}

test "Caps Lock doesn't matter for the pause's keys" {
  run_as_written()
  expect screen_after("", "\rP").contains("Paused")
  playing = screen_after("", "\rPP")
  expect not playing.contains("Paused") and not playing.contains("cast off")
  expect screen_after("", "\rPPQ").contains("Paused")
  expect screen_after("", "\rPPQR").contains("cast off")
  Stdin.after(1s, "\rPPQRQ")
  expect main() == 0
}

test "pasted text, and keys that the game has no use for, neither steer nor pause" {
  run_as_written()
  (paste, f5, ctrl_up, ctrl_w) = ("\x1b[200~wwq\x1b[201~", "\x1b[15~", "\x1b[1;5A", "\x17")
  screen = screen_after("", "\rdl{paste}{f5}{ctrl_up}{ctrl_w}é")
  expect not screen.contains("Paused")
  expect screen.lines()[23].starts_with("L wasd →        R ijkl →        ")
}

test "--job and --tide each choose theirs, alone or together" {
  run_as_written()
  save_bests(160, 160)
  (job_option, job) = each(
    ("", "First spill"),
    ("--job first-spill", "First spill"),
    ("--job north-wind", "North wind"),
    ("--job worn-boom", "Worn boom"),
    ("--job night-shift", "Night shift"),
  )
  (tide_option, strength) = each(
    ("", "1 Neap tide"),
    ("--tide neap", "1 Neap tide"),
    ("--tide mean", "2 Mean tide"),
    ("--tide spring", "3 Spring tide"),
  )
  expect chosen(screen_after("{job_option} {tide_option}")) == [strength, job]
}

test "the four options go in any order" {
  run_as_written()
  expect logbook.save("other", bests_of([(:first_spill, :neap, 60)])) is not none
  var line = ""
  var left: List<Text> = ["--job north-wind", "--tide mean", "--seed 7", "--logbook other"]
  for place in [each(0..4), each(0..3), each(0..2), 0] { line.add(" {left.remove(place)}") }
  expect screen_after(line) == screen_after("--seed 7 --logbook other", "s2")
}

test "the keys still change a tide that --tide chose" {
  run_as_written()
  expect chosen(screen_after("--tide spring")) == ["3 Spring tide", "First spill"]
  expect screen_after("--tide spring --seed 7", "2\r") == screen_after("--seed 7", "2\r")
  expect chosen(screen_after("--tide spring", "2\rpr")) == ["2 Mean tide", "First spill"]
}

test "the keys still change a job that --job chose, and later briefings don't go back to it" {
  run_as_written()
  save_bests(160, 160)
  expect chosen(screen_after("--job worn-boom")) == ["1 Neap tide", "Worn boom"]
  playing = screen_after("--job worn-boom", "\x1b[A\r")
  expect playing.contains("Wind ↓ 0.2 kn") and not playing.contains("cast off")
  expect chosen(screen_after("--job worn-boom", "\x1b[A\rpr")) == ["1 Neap tide", "North wind"]
}

test "--job can't choose a job that's a star short, and the other options still count" {
  run_as_written()
  (name, neap, mean) =
    each(("north-wind", 59, 59), ("worn-boom", 60, 60), ("night-shift", 160, 159))
  save_bests(neap, mean)
  expect chosen(screen_after("--job {name} --tide mean")) == ["2 Mean tide", "First spill"]
  expect screen_after("--job {name} --tide mean --seed 7", "\r") == screen_after("--seed 7", "2\r")
}

test "only the first briefing says why a locked job wasn't chosen" {
  run_as_written()
  save_bests(160, 159)
  expect screen_after("--job night-shift")
    .contains("can't start on Night shift until you have 6 stars")
  expect not screen_after("--job night-shift", "\rpr").contains("can't start")
  expect not screen_after("--job worn-boom").contains("can't start")
}

test "a logbook that can't be read opens no job for --job, and both are explained" {
  run_as_written()
  save_bests(160, 160)
  Fs.denied = ["/home/pat/.two-tugs-logbook"]
  briefing = screen_after("--job north-wind")
  expect chosen(briefing) == ["1 Neap tide", "First spill"] and briefing.contains(saving_warning)
  expect briefing.contains("can't start on North wind until you have 1 star ")
  expect not briefing.contains("…") and briefing.contains("q quit")
  expect briefing.lines()[0].contains("3:00") and briefing.lines()[23].starts_with("L wasd")
}

test "a wrong or missing name for a job or a tide is refused" {
  (line, option) = each(
    ("--job fog", "--job"),
    ("--job north_wind", "--job"),
    ("--job North-Wind", "--job"),
    ("--job north", "--job"),
    ("--job=", "--job"),
    ("--job", "--job"),
    ("--job --tide mean", "--job"),
    ("--tide 2", "--tide"),
    ("--tide Mean", "--tide"),
    ("--job first-spill --tide", "--tide"),
    ("--tide", "--tide"),
  )
  set_arguments(line)
  expect main() == 2 and not Terminal.has_set_mode and Stdout.out.is_empty()
  expect Log.lines.any(message => message.starts_with("tugs: {option} "))
}

test "a wrong name for a job is answered with the right ones" {
  set_arguments("--job fog")
  expect main() == 2
  names = "first-spill, north-wind, worn-boom, night-shift"
  expect Log.lines.any(message => message.contains("--job has to be one of {names} (see --help)"))
}

test "--help gives --job and --tide, and all their names" {
  set_arguments("--help")
  _ = cli.read<Options>("tugs", prints_help: false) catch e { _ = cli.report(e) }
  help = Stdout.out.utf8_lossy()
  expect help.contains("--job NAME") and help.contains("--tide NAME")
  expect help.contains(Job.all.map(job => "{JobName { job }}").join(", "))
  expect help.contains("neap, mean, spring")
}

test "starting, with any options, leaves the logbook as it was" {
  run_as_written()
  save_bests(160, 0)
  Fs.files["shopping"] = copy "eggs\nmilk\n".bytes
  (files, changes) = (copy Fs.files, Fs.changes_tried)
  choice = each("", "--job worn-boom --tide spring --seed 7", "--job night-shift")
  _ = screen_after("{choice} {each("", "--logbook shopping", "--logbook missing")}", "\r")
  expect Fs.files == files and Fs.changes_tried == changes
}

// A player who starts as main would, but whose rounds can be skipped through.
fn player_with(line: Str) -> Player {
  set_arguments(line)
  options = cli.read<Options>("tugs")
  var player = Player.opening(find_logbook(options))
  player.app = start(options, find_logbook(options))
  player
}

test "with no orders, seed 1 shows the tide turn and ends at low water with its usual score" {
  set_time_limit(120s)
  (options, ebb_time, (penned, at_sea, afloat, slipped)) = each(
    ("--seed 1", "1:41", (4, 168, 28, 0)),
    ("--seed 1 --tide mean", "1:48", (4, 170, 26, 0)),
    ("--seed 1 --tide spring", "1:53", (3, 196, 1, 23)),
  )
  var player = player_with(options)
  var screen = player.press("\r")
  var readings: List<(Text, Text)> = [tide_shown(screen)]
  while player.app.phase is :playing {
    screen = player.wait(tick_duration)
    readings.push(tide_shown(screen))
  }

  expect readings.has(("Flood ←", "2:20"))  // The slack starts partway through that second.
  readings.dedup_by(((stage, _)) => stage)
  expect readings == [("Flood ←", "3:00"), ("Slack ·", "2:20"), ("Ebb →", ebb_time)]
  expect screen.contains("Low water") and screen.contains(" {penned} of 200 penned")
  expect screen.contains(" {at_sea} gone to sea, {afloat} still afloat")
  expect screen.contains(" {slipped} slipped under the boom")
}

test "a start on Night shift casts off in the dark, and its score gives the options back" {
  save_bests(160, 160)
  var player = player_with("--seed 7 --tide mean --job night-shift")
  expect chosen(player.screen()) == ["2 Mean tide", "Night shift"]
  _ = player.press("\r")
  expect player.app.phase is :playing and Light.of(player.app.game) is :lamps(_, _, _)
  expect replay_row(player.finish("", 0)) == "--job night-shift --tide mean --seed 7"
}

test "the longest options show on one row, along with New best and the keys" {
  save_bests(160, 160)
  options = "--job night-shift --tide spring --seed -9223372036854775808"
  var player = player_with(options)
  score = player.finish("", 0)
  expect replay_row(score) == options
  expect score.contains("New best") and score.contains("Enter carry on   q quit")
}

// The tide and the ducks after the round's first second.
fn opening_of(take game: Game) -> (Job, Tide, Flock) {
  for _ in 0..20 { game.step() }
  (game.job, game.tide, game.flock)
}

test "whatever was chosen and abandoned first, a score's options start the round that it's for" (
  seed: Int,
  choices: List<u8>,
) {
  save_bests(160, 160)
  keys = ["w", "s", "1", "2", "3", "\rpr"]
  var player = player_with("--seed {seed}")
  _ = player.press(choices.first_items(12).map(choice => keys[choice % keys.size]).join(""))
  played = player.app.game
  friend = player_with(replay_row(player.finish("", 0)))
  expect opening_of(friend.app.game) == opening_of(played)
}

test "the round after the largest seed can be played again too" {
  var player = player_with("--seed {Int.max_value()}")
  _ = player.press("\rpr")
  played = player.app.game
  options = replay_row(player.finish("", 0))
  expect options == "--job first-spill --tide neap --seed -9223372036854775808"
  expect opening_of(player_with(options).app.game) == opening_of(played)
}
