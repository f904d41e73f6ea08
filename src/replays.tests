// Rounds on the neap tide that a player can repeat, key for key, with `--seed`.
import ./app { App }
import ./game { Game }
import ./staging { cells_of, encloses, measured, slips }
import ./view { duck_cells, type_keys }

data Replay { game: Game, slips: Int, top_speed: Int, longest_boom: F64 }

fn clock(game: Game) -> Text {
  left = game.tide.seconds_left()
  "{left / 60}:{(left % 60).zero_pad(2)}"
}

// Types each run of keys as the clock first shows its time.
fn replay(seed: Int, script: [(Str, Str)], until: Str) -> Replay {
  var app = App.new(seed), typed = 0, slipped = 0, top_speed = 0, longest_boom = 0.0
  type_keys(edit app, "\r")
  while clock(app.game) != until {
    if script.get(typed) is some((time, keys)) and clock(app.game) == time {
      type_keys(edit app, keys)
      typed += 1
    }

    app.tick()
    slipped += slips(app.game)
    top_speed = max(top_speed, app.game.sweep.top_speed())
    longest_boom = max(longest_boom, measured(app.game.rig))
  }

  expect typed == script.size
  Replay { game: app.game, slips: slipped, top_speed, longest_boom }
}

test "circling a raft at one notch loses no duck" {
  expect replay(4, [("3:00", "dl"), ("2:40", "si")], until: "2:25").slips == 0
}

const one_tug_circles = [("3:00", "dl"), ("2:40", " i")]

test "one tug can circle a raft at one notch, and it still shows as a raft" {
  Replay { game, slips: slipped, .. } = replay(4, one_tug_circles, until: "2:25")
  expect slipped == 0

  load = game.flock.ducks.map(duck => duck.motion.position).filter(at => encloses(game.rig, at))
  expect load.size >= 15 and cells_of(load).size >= 7

  // The tug's hull hides some of them.
  expect cells_of(load).intersection(duck_cells(game)).size >= 5
}

test "closing the mouth and turning for home at one notch loses no duck" {
  script = [("3:00", "dl"), ("2:40", " si"), ("2:35", " aj")]
  expect replay(3, script, until: "2:20").slips == 0
}

test "a tug can steer back out of a full loop" {
  looped = replay(4, one_tug_circles, until: "2:25").game
  freed = replay(4, one_tug_circles + [("2:25", " kk")], until: "2:22").game
  expect freed.rig.tug(:right).position.y - looped.rig.tug(:right).position.y >= 3.0
}

test "turning a tangle for home at two notches doesn't whip the boom" {
  script = [("3:00", "dl"), ("2:40", " si"), ("2:37", " aajj")]
  expect replay(1, script, until: "2:20").top_speed <= 100
}

test "a tangle at two notches neither stretches the boom nor whips it" {
  script = [("3:00", "ddll"), ("2:50", " assjjkk"), ("2:41", " ssli"), ("2:34", " ddwlkk")]
  played = replay(2, script, until: "2:24")
  expect played.longest_boom <= 28.0
  expect played.top_speed <= 100
}
