// These tests run the real main on a fake terminal. Time is simulated, so waiting takes no time.
import sockets { FakeSignals }
import system { FakeDisk, FakeEnv, FakeLog, FakeStdin, FakeStdout }
import unix { FakeTerminal }
import extra/tui
import ./bests { bests_of }

with Env = FakeEnv.new(),
  Fs, Disk, FileInfo, FileControl = FakeDisk.new(),
  Log = FakeLog.new(),
  Signals = FakeSignals.new(),
  Stdin = FakeStdin { input: [], stays_open: true },
  Stdout, Console = FakeStdout.new(),
  Terminal = FakeTerminal.new()

test "q quits, and the terminal is put back" {
  // If the q were lost, the program would rightly keep running.
  run_as_written()
  Stdin.after(1s, "\rddll")
  Stdin.after(2s, "qq")
  expect main() == 0 and Terminal.mode is :normal
  expect Stdout.out.contains("PEN")
}

test "Ctrl-C isn't a success" {
  run_as_written()
  Stdin.after(1s, "\x03")
  expect main() == 130
}

test "the terminal is put back after SIGTERM" {
  run_as_written()  // If the signal were lost, the program would rightly keep running.
  Signals.after(1s, :term)
  _ = main()
  expect Terminal.mode is :normal and Signals.exit_signal == :term
}

test "it says so if there's no terminal" {
  Terminal.attached = false
  expect main() == 1 and Log.lines.any(line => line.contains("can't use the terminal"))
}

// What the terminal showed just before the program put it back.
fn last_screen() -> Text {
  var terminal = tui.Pane.new(80, 24, 0)
  _ = terminal.push(Stdout.out.cut_bytes("\x1b[?1049l").0)
  terminal.frame(0).text()
}

// The screen when a round on the mean tide is paused after two seconds.
fn paused_screen(seed: Int) -> Text {
  var app = App.new(seed), session = ui.Session.new((80, 24))
  app.choose(:mean)
  app.proceed()
  for _ in 0..40 { app.tick() }
  app.pause()
  session
    .render((edit provider) => with ui.View = edit provider { view.show(edit app, none) })
    .text()
}

test "--seed chooses the round" {
  run_as_written()
  seed = each(7, 8, -3, Int.max_value())
  Env.arguments = ["--seed", "{seed}"]
  Stdin.after(1s, "2\r")
  Stdin.after(3025ms, "p")
  Stdin.after(4s, "q")
  expect main() == 0
  expect last_screen() == paused_screen(seed) and last_screen() != paused_screen(seed - 1)
}

test "a seed that isn't a number is refused" {
  Env.arguments = ["--seed", "seven"]
  expect main() == 2 and not Terminal.has_set_mode
}

const warning = "Scores aren't being saved"

test "the logbook is in the home folder, unless --logbook names another" {
  run_as_written()
  io.make_folders("/home/pat")
  expect logbook.save("/home/pat/.two-tugs-logbook", bests_of([(:first_spill, :neap, 60)]))
    is not none
  expect logbook.save("other", bests_of([(:first_spill, :neap, 110)])) is not none
  (has_home, names_other) = (each(true, false), each(true, false))
  if has_home { Env.vars["HOME"] = "/home/pat" }
  if names_other { Env.arguments = ["--logbook", "other"] }
  Stdin.after(1s, "q")
  expect main() == 0
  stars = if names_other { 2 } else if has_home { 1 } else { 0 }
  expect last_screen().contains(" {stars} of 36 stars")
  expect last_screen().contains(warning) == (stars == 0)
}
