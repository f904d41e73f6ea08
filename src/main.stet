// tugs
//
// Two Tugs, Many Ducks: a game for the terminal.
import cli
import io
import screen_io { ScreenIo }
import settings
import terminal
import extra/term_ui as ui
import ./app { App }
import ./bests { has_earned }
import ./job { JobName }
import ./logbook
import ./pace { Pace }
import ./scenery { Backdrop }
import ./tide { Strength }
import ./view

// The only way that a file is changed is by an update, which takes turns and is all or nothing.
claim never uses files except [files.read, io.update]

// Steer two tugs and the boom between them, to gather rubber ducks before the ebb takes them.
data Options {
  // start with this job chosen, if your stars have opened it
  // (one of first-spill, north-wind, worn-boom, night-shift)
  job: JobName?,
  tide: Strength?,     // start with this tide chosen
  seed: Int?,          // start with the same currents each time
  logbook: cli.File?,  // keep the best scores here, and not in ~/.two-tugs-logbook
}

Options is cli.Cli {
  job as "--job NAME", tide as "--tide NAME", seed as "--seed N", logbook as "--logbook PATH"
}

// How long the program has to finish after a signal such as SIGTERM.
const time_to_stop = 5s

// Returns none if there's nowhere to put the logbook.
fn find_logbook(options: Options) -> Path? {
  if options.logbook is some(file) { return file.path() }
  settings.path("HOME/.two-tugs-logbook") catch _ { none }
}

// Sets up the first briefing. The logbook comes first, since its stars say which jobs are open.
fn start(options: Options, logbook_path: Path?) -> App {
  // The options choose their job if it's open, and their tide. The rest starts as usual.
  claim result.phase is :briefing and result.game.tide.strength == (options.tide else :neap)
  claim result.game.job
    == if options.job is some(name) and has_earned(result.bests, name.job) {
      name.job
    } else {
      :first_spill
    }

  var app = App.new(options.seed else Random.below(1_000_000))
  app.catch_up(logbook.load(logbook_path))
  if options.job is some(name) { app.ask_for(name.job) }
  if options.tide is some(strength) { app.choose(strength) }
  app
}

// What lasts from one frame to the next: the game itself, how far it has kept up with the clock,
// and the coast as it was last drawn.
type State { app: App, pace: Pace = Pace(), backdrop: Backdrop = Backdrop() }

// Takes over the terminal, runs the view until it ends, and then puts the terminal back.
fn run_on_screen(app: App, logbook_path: Path?) -> ui.Ending {
  var state = State { app }
  (ending, received) = terminal.full_screen(time_to_stop, screen => with ScreenIo = screen.io() {
    ui.run(edit state, (edit draft, edit provider) => with ui.View = edit provider {
      view.show(edit draft.app, edit draft.pace, edit draft.backdrop, logbook_path)
    })
  })

  // If a signal stopped the program, it exits by that signal once main has returned.
  if received is some(signal) { Signals.exit_with_signal(signal) }
  ending
}

fn main() -> u8 {
  // Starting only reads the logbook, whatever the options.
  claim never uses files except [files.read, view.show]

  options = cli.read<Options>("tugs") catch e { return cli.report(e) }
  logbook_path = find_logbook(options)
  app = start(options, logbook_path)
  ending = run_on_screen(app, logbook_path) catch e {
    return io.report(1, "tugs: can't use the terminal: {e}")
  }

  match ending {
    :quit => 0
    :interrupted => 130  // as a shell reports Ctrl-C
  }
}
