import ./flock { Flock }
import ./game { at_tick }

// Skips to a later tick of the round that's being played.
pub fn skip_to(edit app: App, tick: Size, flock: Flock) {
  game = at_tick(app.game, tick, flock)
  expect app.phase is :playing and not game.is_over()
  app.game = game
}

// Starts the round from the briefing, as if it had been played this far.
pub fn take_over(edit app: App, game: Game) {
  app.game = game
  app.proceed()
}

test "the next round has new currents, even after the largest seed" {
  var app = App.new(each(7, Int.max_value()))
  first = app.game.tide
  app.leave_round()
  second = app.game.tide
  app.choose(:neap)
  expect second != first and app.game.tide == second
}
