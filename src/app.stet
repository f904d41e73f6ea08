// A sitting: one round after another, and the best of them. This module knows nothing about the
// screen.
import ./game { Game }
import ./helm { Command }
import ./rig { Hand, has_same_orders, only_one_obeyed }
import ./tide { Strength }

pub type Phase = briefing | playing | paused | finished

pub type App {
  pub readonly phase: Phase = :briefing,
  pub readonly game: Game,
  pub readonly best: Map<Strength, Int> = Map(),  // the most ducks penned on each tide
  seed: Int,
}
  // The score is shown when the round is over and no sooner, and it has been recorded by then.
  claim (@phase is :finished) == @game.is_over()
  claim if @phase is :finished { @best.has(@game.tide.strength) }

  // Only the end of a round changes a best score.
  claim every method except [tick] { identical(@best, old @best) }

pub fn App.new(seed: Int) -> App {
  claim result.best.is_empty()

  App { game: Game.new(:neap, seed), seed }
}

pub fn App.choose(edit self, strength: Strength) {
  if @phase is :briefing { @game = Game.new(strength, @seed) }
}

// Moves on from whichever panel is showing.
pub fn App.proceed(edit self) {
  match @phase {
    :briefing | :paused | :playing => @phase = :playing
    :finished => @leave_round()
  }
}

pub fn App.pause(edit self) {
  if @phase is :playing { @phase = :paused }
}

// Goes back to the briefing, with new currents.
pub fn App.leave_round(edit self) {
  @seed = @seed +% 1
  @game = Game.new(@game.tide.strength, @seed)
  @phase = :briefing
}

pub fn App.steer(edit self, hand: Hand, command: Command) {
  claim if old @phase is :playing {
    only_one_obeyed(old @game.rig, @game.rig, hand, command)
  } else {
    identical(self, old self)
  }

  if @phase is :playing { @game.steer(hand, command) }
}

pub fn App.tick(edit self) {
  claim has_same_orders(@game.rig, old @game.rig)
  claim if old @phase is :playing {
    @game.tide.tick == old @game.tide.tick + 1
  } else {
    identical(self, old self)
  }

  // A round that ends can raise the best score on its own tide, and that's all.
  claim every strength: Strength {
    if old @phase is :playing and @phase is :finished and strength == old @game.tide.strength {
      @best.get(strength) == max(
        (old @best).get(strength) else 0,
        @game.flock.ducks.count(duck => duck.fate is :penned),
      )
    } else {
      @best.get(strength) == (old @best).get(strength)
    }
  }

  if @phase is not :playing { return }
  @game.step()
  if @game.is_over() {
    @phase = :finished
    edit best = @best.get_or_insert(@game.tide.strength, 0)
    best = max(best, @game.flock.tally().penned)
  }
}
