// What the screen shows, and what each key does.
import extra/term_ui as ui
import extra/tui { Frame, Key }
import ./app { App, Phase }
import ./game { Game }
import ./gauges
import ./helm { Command }
import ./light { Light }
import ./logbook
import ./pace { Pace }
import ./panels
import ./picture { Picture }
import ./rig { Hand, has_same_orders }
import ./scenery { Backdrop }
import ./sprites

table order_for(key: Key) -> (Hand, Command)? {
  :char('w')           => (:left, :north)
  :char('a')           => (:left, :west)
  :char('s')           => (:left, :south)
  :char('d')           => (:left, :east)
  :char('e')           => (:left, :stop)
  :char('i') or :up    => (:right, :north)
  :char('j') or :left  => (:right, :west)
  :char('k') or :down  => (:right, :south)
  :char('l') or :right => (:right, :east)
  :char('u')           => (:right, :stop)
  else                 => none
}

// This runs again after every key or timer, so change the app only inside a handler.
pub fn show(edit app: App, edit pace: Pace, edit backdrop: Backdrop, logbook_path: Path?) {
  // No key, and no drawing, touches the logbook.
  claim never uses files except [play_tick]

  ui.intercept_keys(event => {
    match event {
      :key(key, :plain | :shift) => press(edit app, ignoring_case(key))
      :key(key, :alt | :alt_shift) => press_escape_and(edit app, ignoring_case(key))
      else => return false
    }

    true
  })

  for _ in 0..pace.ticks_due(is_playing: app.phase is :playing) {
    if app.phase is :playing { play_tick(edit app, logbook_path) }
  }

  show_round(app.game, edit backdrop)
  match app.phase {
    :briefing => panels.briefing(app)
    :playing => {}
    :paused => panels.pause(app.game.job)
    :finished => panels.score(app)
  }
}

// A round is saved in the tick that ends it, before its score is drawn or a key is read.
fn play_tick(edit app: App, logbook_path: Path?) {
  proved require app.phase is :playing
  claim logbook.save.calls.size == if app.game.is_over() { 1 } else { 0 }

  app.tick()
  if app.phase is :finished { app.catch_up(logbook.save(logbook_path, app.bests)) }
}

fn show_round(game: Game, edit backdrop: Backdrop) {
  ui.styled_text(gauges.duck_gauge(game.flock) + gauges.tide_gauge(game.tide))
  ui.styled_text(
    gauges.speed_gauge(game.sweep) + gauges.mouth_gauge(game.rig) + gauges.wind_gauge(game.job)
  )
  ui.canvas((edit frame) => draw_scene(edit frame, game, edit backdrop))
  helms = Hand.all.flat_map(hand => gauges.helm_gauge(hand, game.rig.helm(hand)))
  ui.styled_text(helms + gauges.hints_or_held_ducks(game.flock))
}

// Caps Lock is beside the left hand's keys.
fn ignoring_case(key: Key) -> Key {
  if key is :char(letter) { :char(letter.lower_ascii()) } else { key }
}

spec fn is_left_key(key: Key) -> Bool { key is :char('w' | 'a' | 's' | 'd' | 'e') }

spec fn is_right_key(key: Key) -> Bool {
  key is :char('i' | 'j' | 'k' | 'l' | 'u') | :up | :left | :down | :right
}

fn press(edit app: App, key: Key) {
  // During a round, a tug's orders change only by its own hand's keys, or by Space.
  claim if old app.phase is :playing and key is not :char(' ') {
    (is_left_key(key) or identical(app.game.rig.left, old app.game.rig.left))
      and (is_right_key(key) or identical(app.game.rig.right, old app.game.rig.right))
  }

  // Pausing and carrying on leave them standing.
  claim if old app.phase is :paused and key is not :char('r') {
    has_same_orders(app.game.rig, old app.game.rig)
  }

  if app.phase is :playing and order_for(key) is some((hand, command)) {
    return app.steer(hand, command)
  }

  match (app.phase, key) {
    (:briefing, :up | :char('w')) => app.choose_job(-1)
    (:briefing, :down | :char('s')) => app.choose_job(1)
    (:playing, :char(' ')) => for hand in Hand.all { app.steer(hand, :stop) }
    // q is beside the left hand's keys, so one slip of a finger mustn't end the round.
    (:playing, :char('p') | :char('q') | :escape) => app.pause()
    (:paused, :char('p') | :escape) | (_, :enter) => app.proceed()
    (:paused, :char('r')) => app.leave_round()
    (_, :char('1')) => app.choose(:neap)
    (_, :char('2')) => app.choose(:mean)
    (_, :char('3')) => app.choose(:spring)
    (_, :char('q')) => ui.quit()
    else => {}
  }
}

// Esc and a key that comes just after it look the same as Alt and that key. The second counts only
// if it steers, so that a real Alt-q or Alt-r can't throw the round away.
fn press_escape_and(edit app: App, key: Key) {
  press(edit app, :escape)
  if order_for(key) is not none or key is :char(' ') { press(edit app, key) }
}

fn draw_scene(edit frame: Frame, game: Game, edit backdrop: Backdrop) {
  var picture = Picture.fitting(frame) else return
  light = Light.of(game)
  scenery.draw_bay(edit picture, edit backdrop, light)
  scenery.draw_ripples(edit picture, game.tide, light)
  sprites.draw_ducks(edit picture, game.flock.ducks, light)
  sprites.draw_splashes(edit picture, game.splashes, game.tide.tick, light)
  sprites.draw_boom(edit picture, game.sweep)
  for hand in Hand.all { sprites.draw_tug(edit picture, game.rig, hand) }
  picture.show(edit frame)
}
