import ./flock { Flock }
import ./game { at_tick }
import ./staging { settled }

// Skips to a later tick of the round that's being played.
pub fn skip_to(edit app: App, tick: Size, flock: Flock) {
  game = at_tick(app.game, tick, flock)
  expect app.phase is :playing and not game.is_over()
  app.game = game
}

// Starts the round from the briefing, as if it had been played this far.
pub fn take_over(edit app: App, game: Game) {
  app.game = game
  app.proceed()
}

test "the next round has new currents, even after the largest seed" {
  var app = App.new(each(7, Int.max_value()))
  first = app.game.tide
  app.leave_round()
  second = app.game.tide
  app.choose(:neap)
  expect second != first and app.game.tide == second
}

// From the briefing, plays a round to low water with this score, and returns to the briefing.
fn App.play(edit self, penned: Size) {
  @proceed()
  skip_to(edit self, 3599, settled(penned, 199 - penned, 1))
  @tick()
  @proceed()
}

test "only open jobs can be chosen, and the choice stops at each end" {
  (neap, mean, last) = each(
    (59, 59, Job.first_spill),
    (60, 0, Job.north_wind),
    (160, 110, Job.worn_boom),
    (160, 160, Job.night_shift),
  )
  var app = App.new(1)
  app.play(Size(neap))
  app.choose(:mean)
  app.play(Size(mean))
  for _ in 0..5 { app.choose_job(1) }
  expect (app.game.job, app.game.tide.strength) == (last, :mean)
  app.choose(:spring)
  expect (app.game.job, app.game.tide.strength) == (last, :spring)
  for _ in 0..5 { app.choose_job(-1) }
  expect app.game.job is :first_spill
}

test "a round keeps its job, and its score counts only for that job" {
  var app = App.new(1)
  app.play(60)
  app.proceed()
  app.choose_job(-1)
  app.leave_round()
  app.play(100)
  expect app.game.job is :north_wind
  expect Job.all.map(job => app.bests.get(job, :neap)) == [some(60), some(100), none, none]
}
