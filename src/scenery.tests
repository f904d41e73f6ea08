import ./game { Game }
import ./job { Job }
import ./player { Player }
import ./view { frame_of, frame_over }

test "the whole bay is shown, from the pen to the sea" {
  var player = Player.new(each((80, 24), (60, 40), (200, 30)))
  screen = player.screen()
  expect screen.contains("PEN") and screen.contains("SEA")
}

test "a frame is the same whatever was drawn before it, at another size or on another job" {
  var backdrop = Backdrop()
  for size in [(80, 24), (120, 24), (120, 40), (119, 40), (0, 0), (7, 9), (80, 24)] {
    for job in [Job.night_shift, Job.first_spill] {
      game = Game.new(:neap, 1, job)
      expect frame_over(edit backdrop, game, size).runs() == frame_of(game, size).runs()
    }
  }
}
