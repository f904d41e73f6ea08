// Rounds that a player can repeat, key for key. They're on First spill and the neap tide, unless
// they say otherwise.
import ./app { App }
import ./bests { bests_of }
import ./game { Game }
import ./player { type_keys }
import ./screens { duck_cells, held_shown }
import ./staging { cells_of, encloses, is_in_open_water, measured, slips }

data Replay { game: Game, slips: Int, slips_in_open_water: Int, top_speed: Int, longest_boom: F64 }

fn clock(game: Game) -> Text {
  left = game.tide.seconds_left()
  "{left / 60}:{(left % 60).zero_pad(2)}"
}

// Casts off, and types each run of keys as the clock first shows its time. A script is written as
// "3:00=dl 2:54=_s", where _ is Space. What happens before `since` isn't counted.
fn replay(take app: App, script: Str, until: Str, since: Str = "3:00") -> Replay {
  steps = script.words().map(word => (word[..4], word[5..]))
  var typed = 0, slipped = 0, slips_in_open_water = 0, top_speed = 0, longest_boom = 0.0
  type_keys(edit app, "\r")
  while clock(app.game) != until {
    if steps.get(typed) is some((time, keys)) and clock(app.game) == time {
      type_keys(edit app, keys.replace("_", " "))
      typed += 1
    }

    app.tick()
    if clock(app.game) > since { continue }
    slipped += slips(app.game)
    if is_in_open_water(app.game) { slips_in_open_water += slips(app.game) }
    top_speed = max(top_speed, app.game.sweep.top_speed())
    longest_boom = max(longest_boom, measured(app.game.rig))
  }

  expect typed == steps.size
  Replay { game: app.game, slips: slipped, slips_in_open_water, top_speed, longest_boom }
}

test "README.md's first load is penned, even if each run of keys is a second late" {
  set_time_limit(120s)
  (out, wait) = (each("3:00", "2:59"), each("2:48", "2:47"))
  (home, unload) = (each("2:38", "2:37"), each("2:17", "2:16"))
  played = replay(App.new(2), "{out}=ddll {wait}=_ {home}=aajj {unload}=_", until: "2:10")
  expect 22 <= played.game.flock.tally().penned <= 25
}

test "circling a raft at one notch loses no duck" {
  expect replay(App.new(4), "3:00=dl 2:40=si", until: "2:25").slips == 0
}

const one_tug_circles = "3:00=dl 2:40=_i"

test "one tug can circle a raft at one notch, and it still shows as a raft" {
  Replay { game, slips: slipped, .. } = replay(App.new(4), one_tug_circles, until: "2:25")
  expect slipped == 0

  load = game.flock.ducks.map(duck => duck.motion.position).filter(at => encloses(game.rig, at))
  expect load.size >= 15 and cells_of(load).size >= 7

  // The tug's hull hides some of them.
  expect cells_of(load).intersection(duck_cells(game)).size >= 5
}

test "closing the mouth and turning for home at one notch loses no duck" {
  script = "3:00=dl 2:40=_si 2:35=_aj"
  expect replay(App.new(3), script, until: "2:20").slips == 0
}

test "a tug can steer back out of a full loop" {
  looped = replay(App.new(4), one_tug_circles, until: "2:25").game
  freed = replay(App.new(4), one_tug_circles + " 2:25=_kk", until: "2:22").game
  expect freed.rig.tug(:right).position.y - looped.rig.tug(:right).position.y >= 3.0
}

test "turning a tangle for home at two notches doesn't whip the boom" {
  script = "3:00=dl 2:40=_si 2:37=_aajj"
  expect replay(App.new(1), script, until: "2:20").top_speed <= 100
}

test "a tangle at two notches neither stretches the boom nor whips it" {
  script = "3:00=ddll 2:50=_assjjkk 2:41=_ssli 2:34=_ddwlkk"
  played = replay(App.new(2), script, until: "2:24")
  expect played.longest_boom <= 28.0
  expect played.top_speed <= 100
}

test "steering out of a tight loop at one notch loses no duck, in a north wind" {
  var app = App.new(545)
  app.catch_up(bests_of([(:first_spill, :neap, 60)]))
  app.ask_for(:north_wind)
  app.choose(:mean)
  script = """
    3:00=dl 2:54=s 2:53=w 2:52=e 2:49=w 2:48=e 2:45=i 2:36=d 2:35=e 2:31=wk 2:30=ei 2:27=k
    2:26=i 2:25=k 2:24=u 2:23=wi 2:22=eu 2:21=d 2:20=el 2:19=u 2:18=w 2:17=e 2:13=l 2:12=u
    2:11=i 2:10=du 2:09=e 2:08=l 2:07=u 2:05=i 2:04=u 2:00=i 1:59=lk 1:58=u 1:57=i 1:56=wu
    1:55=e 1:48=a 1:47=dwj 1:46=au 1:45=ei 1:44=u 1:42=a 1:41=dwj 1:40=asu 1:39=e 1:38=w
    1:37=as 1:36=j 1:35=eu 1:32=wj 1:31=as 1:30=dd 1:14=aa 1:11=ddll 1:10=jj 1:09=aa
    1:08=ddli 1:06=jk 1:05=i 1:04=llkk 1:00=aaw
    """
  expect replay(app, script, until: "0:57").slips_in_open_water == 0
}

test "steering out of a tight loop at one notch loses no duck, on a new player's first job" {
  script = """
    3:00=dl 2:53=s 2:52=w 2:51=e 2:47=d 2:46=aw 2:45=ei 2:44=d 2:43=e 2:41=w 2:40=e 2:37=d
    2:36=aw 2:35=e 2:28=j 2:27=l 2:26=j 2:25=u 2:23=l 2:22=u 2:19=i 2:18=u 2:14=i 2:13=u
    2:06=ali 2:05=eu 2:02=w 2:01=e 1:55=w 1:54=e 1:48=i 1:47=u 1:43=l 1:42=ji 1:41=u 1:39=a
    1:38=e 1:37=i 1:36=u 1:31=w 1:30=dsi 1:27=aasjkk 1:24=ddwwlii 1:15=aassjkk 1:06=wi
    1:03=wllk 0:55=jjii 0:54=sk 0:53=ddwli 0:52=ajk 0:51=i 0:50=all 0:49=d 0:48=asu
    """
  expect replay(App.new(300), script, until: "0:44").slips_in_open_water == 0
}

test "a full pocket with crossed ends can be towed straight at two notches" {
  script = """
    3:00=ddll 2:56=e 2:52=jii 2:49=dk 2:47=j 2:45=el 2:41=u 2:35=w 2:33=e 2:21=i 2:19=u
    2:13=li 2:11=u 1:59=dw 1:57=ei 1:55=u 1:49=w 1:47=e 1:39=dj 1:36=eu 1:31=asj 1:28=eu
    1:23=li 1:22=u 1:19=wwii 1:13=eu
    """
  played = replay(App.new(465), script, until: "1:12", since: "1:19")
  expect played.top_speed <= 20 and played.slips == 0
}

test "a very full pocket can be towed straight at two notches, on a slanting course" {
  script = """
    3:00=ddll 2:56=w 2:55=as 2:54=e 2:52=w 2:51=e 2:50=jii 2:49=dw 2:48=l 2:47=e 2:45=jk
    2:44=dwu 2:42=e 2:39=w 2:38=e 2:35=si 2:34=e 2:32=u 2:26=i 2:25=du 2:24=e 2:21=li 2:20=u
    2:16=wli 2:15=eu 2:09=w 2:08=e 2:03=dw 2:02=e 1:59=wli 1:58=eu 1:54=i 1:53=u 1:49=i
    1:48=u 1:43=i 1:42=au 1:41=e 1:39=w 1:38=e 1:36=aw 1:35=e 1:32=aw 1:31=j 1:30=eu
    1:19=dwj 1:16=a 1:15=a 1:14=ei 1:13=u 1:12=sjk 1:10=i 1:09=a 1:08=i 1:06=eu 1:05=asj
    1:01=w 1:00=eu 0:58=aawwjjii 0:52=eu
    """
  played = replay(App.new(224), script, until: "0:51", since: "0:58")
  expect played.top_speed <= 20 and played.slips == 0
}

const narrow_mouth_at_the_net = "3:00=ddll 2:48=eu 2:38=aajj 2:30=dsli 2:25=wk 2:17=eu"

test "a load that's caught at the net is counted on the screen, until the last of it is in" {
  set_time_limit(120s)
  apart = narrow_mouth_at_the_net + " 1:47=wk 1:42=eu"
  games = [
    replay(App.new(2), narrow_mouth_at_the_net, until: "1:47").game,
    replay(App.new(2), apart, until: "1:30").game,
    replay(App.new(2), apart + " 1:30=wk", until: "1:15").game,
  ]

  // All 24 that were towed in are accounted for.
  shown = games.map(game => held_shown(game))
  for index, game in games {
    expect game.flock.tally().penned + (shown[index] else 0) == 24
  }

  expect shown is [some(at_first), some(later), none] and at_first > later
}

test "a load behind a wide mouth is all penned, and nothing is said of held ducks" {
  game = replay(App.new(2), "3:00=ddll 2:48=eu 2:38=aajj 2:17=eu", until: "2:10").game
  expect game.flock.tally().penned == 24 and held_shown(game) is none
}
