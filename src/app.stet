// The program's state. This module knows nothing about the screen.
import ./game { Game }

pub data App { game: Game }

pub fn App.new(seed: Int) -> App { App { game: Game.new(:mean, seed) } }
