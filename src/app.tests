import ./flock { Flock }
import ./game { staged }
import ./rig { Rig }
import ./tide { Tide }

// Skips to a later tick of the round that's being played.
pub fn skip_to(edit app: App, tick: Size, flock: Flock) {
  game = staged(Tide { ..app.game.tide, tick }, Rig.new(), flock)
  expect app.phase is :playing and not game.is_over()
  app.game = game
}

test "the next round has new currents, even after the largest seed" {
  var app = App.new(each(7, Int.max_value()))
  first = app.game.tide
  app.leave_round()
  second = app.game.tide
  app.choose(:neap)
  expect second != first and app.game.tide == second
}
