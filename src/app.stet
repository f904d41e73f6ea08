// A sitting: one round after another, and the best of them. This module knows nothing about the
// screen.
import ./bests { Bests, has_earned, is_merger, keeps, stays_open }
import ./game { Game }
import ./helm { Command }
import ./job { Job, JobName }
import ./rig { Hand, has_same_orders, only_one_obeyed }
import ./tide { Strength }

pub type Phase = briefing | playing | paused | finished

pub type App {
  pub readonly phase: Phase = :briefing,
  pub readonly game: Game,
  pub readonly bests: Bests = Bests.new(),
  pub readonly has_logbook_trouble: Bool = false,
  pub readonly refused_job: Job? = none,  // one that was asked for at the start, but is locked
  earlier_bests: Bests = Bests.new(),     // without the round whose score is showing
  seed: Int,
}
  // The score is shown when the round is over and no sooner, and it has been recorded by then.
  claim (@phase is :finished) == @game.is_over()
  claim if @phase is :finished { @bests.get(@game.job, @game.tide.strength) is not none }

  // A job can be played only once its stars are earned.
  claim has_earned(@bests, @game.job)

  // The round at a briefing is the one that its job, tide and seed make. Casting off keeps that
  // round, and those three then stand until the next briefing, so they're right for its score.
  claim if @phase is :briefing {
    identical(@game, Game.new(@game.tide.strength, @seed, @game.job))
  }
  claim every method {
    if old @phase is :briefing and @phase is not :briefing { identical(@game, old @game) }
  }

  claim every method {
    if @phase is not :briefing {
      @game.job == old @game.job
        and @game.tide.strength == old @game.tide.strength
        and identical(@game.tide.eddy_phase, old @game.tide.eddy_phase)
        and @seed == old @seed
    }
  }

  // No best is ever lost or lowered.
  claim every method { keeps(@bests, old @bests) }

  // Only the end of a round, or the logbook, changes a best score.
  claim every method except [tick, catch_up] { identical(@bests, old @bests) }

pub fn App.new(seed: Int) -> App {
  claim every job: Job, strength: Strength { result.bests.get(job, strength) is none }

  App { game: Game.new(:neap, seed), seed }
}

// Takes in the bests that a load or a save found in the logbook, which are none if it failed. They
// came before the round that was just saved, so that round is judged against them too.
pub fn App.catch_up(edit self, found: Bests?) {
  claim if found is some(saved) {
    is_merger(@bests, old @bests, saved)
  } else {
    identical(@bests, old @bests)
  }

  @has_logbook_trouble = found is none
  saved = found else return
  @bests.merge(saved)
  @earlier_bests.merge(saved)
  proof stays_open(@bests, old @bests, @game.job)
}

pub fn App.choose(edit self, strength: Strength) {
  if @phase is :briefing { @game = Game.new(strength, @seed, @game.job) }
}

// Chooses the job that's this many places down the list, if there's one there and it's open.
pub fn App.choose_job(edit self, places: Int) {
  if @phase is :briefing
      and Job.all.get(Int(@game.job) + places) is some(job)
      and @bests.has_opened(job) {
    @game = Game.new(@game.tide.strength, @seed, job)
  }
}

// Chooses this job if it's open, and otherwise has the briefing say why not.
pub fn App.ask_for(edit self, job: Job) {
  @choose_job(Int(job) - Int(@game.job))
  if not @bests.has_opened(job) { @refused_job = job }
}

// Moves on from whichever panel is showing.
pub fn App.proceed(edit self) {
  match @phase {
    :briefing | :paused | :playing => @phase = :playing
    :finished => @return_to_briefing(@opened_jobs().first() else @game.job)
  }
}

pub fn App.pause(edit self) {
  if @phase is :playing { @phase = :paused }
}

pub fn App.leave_round(edit self) { @return_to_briefing(@game.job) }

// The next round has the same tide, with new currents.
fn App.return_to_briefing(edit self, job: Job) {
  proved require has_earned(@bests, job)

  @seed = @seed +% 1
  @game = Game.new(@game.tide.strength, @seed, job)
  @phase = :briefing
  @refused_job = none
}

pub fn App.steer(edit self, hand: Hand, command: Command) {
  claim if old @phase is :playing {
    only_one_obeyed(old @game.rig, @game.rig, hand, command)
  } else {
    identical(self, old self)
  }

  if @phase is :playing { @game.steer(hand, command) }
}

pub fn App.tick(edit self) {
  claim has_same_orders(@game.rig, old @game.rig)
  claim if old @phase is :playing {
    @game.tide.tick == old @game.tide.tick + 1
  } else {
    identical(self, old self)
  }

  // A round that ends can raise the best score for its own job and tide, and that's all.
  claim every job: Job, strength: Strength {
    if old @phase is :playing
        and @phase is :finished
        and job == old @game.job
        and strength == old @game.tide.strength {
      @bests.get(job, strength) == max(
        (old @bests).get(job, strength) else 0,
        @game.flock.ducks.count(duck => duck.fate is :penned),
      )
    } else {
      @bests.get(job, strength) == (old @bests).get(job, strength)
    }
  }

  if @phase is not :playing { return }
  @game.step()
  if @game.is_over() {
    @phase = :finished
    @earlier_bests = @bests
    @bests.record(@game.job, @game.tide.strength, @game.score())
    proof stays_open(@bests, old @bests, @game.job)
  }
}

// The options that start the game on this round.
pub fn App.replay_options(self) -> Text {
  "--job {JobName { job: @game.job }} --tide {@game.tide.strength.name} --seed {@seed}"
}

// Whether the finished round's score is the first for its job and tide, or the highest.
pub fn App.is_new_best(self) -> Bool {
  @earlier_bests.is_beaten_by(@game.job, @game.tide.strength, @game.score())
}

// The jobs that the finished round opened.
pub fn App.opened_jobs(self) -> List<Job> {
  Job.all.filter(job => @bests.has_opened(job) and not @earlier_bests.has_opened(job))
}
