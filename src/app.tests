import ./flock { Flock }
import ./game { staged }
import ./rig { Rig }
import ./tide { Tide }

// Skips to a later tick of the round that's being played.
pub fn skip_to(edit app: App, tick: Size, flock: Flock) {
  game = staged(Tide { ..app.game.tide, tick }, Rig.new(), flock)
  expect app.phase is :playing and not game.is_over()
  app.game = game
}
