// What players see as games come and go on one logbook.
import system { FakeDisk }
import ./app { skip_to }
import ./logbook { book }
import ./player { Player }
import ./screens { row, saving_warning }
import ./staging { settled }

with Fs, Disk, FileInfo, FileControl = FakeDisk.new()

fn new_start() -> Text {
  var player = Player.opening(book)
  player.screen()
}

test "a round that's abandoned saves nothing" {
  var player = Player.opening(book)
  _ = player.press("\r")
  skip_to(edit player.app, 2000, settled(70, 0, 130))
  expect player.wait(1s).contains("Penned 70")
  _ = player.press(each("pq", "prq"))
  expect Fs.files.is_empty() and not new_start().contains(saving_warning)
  expect new_start().contains(" 0 of 36 stars")
    and row(new_start(), "[First") == "[First spill] - - -"
}

test "a round is saved before any key is pressed, and a new start has the first choices" {
  var player = Player.opening(book)
  score = player.finish("2", 160)
  expect score.contains("New best") and score.contains("Worn boom has opened")
  expect not score.contains(saving_warning)
  expect row(new_start(), " 3 of") == "3 of 36 stars [1 Neap tide] 2 Mean tide 3 Spring tide"
  expect row(new_start(), "[First") == "[First spill] - 160 ★★★ -"
}

test "a game that saves gets the other game's bests, and is judged against them" {
  var first = Player.opening(book), second = Player.opening(book)
  _ = first.finish("1", 150)
  _ = first.press("\rw")
  _ = first.finish("3", 90)
  score = second.finish("1", 120)
  expect not score.contains("New best") and not score.contains("opened")
  expect score.contains("120 of 200 penned") and score.contains("neap tide: 150")
  for briefing in [second.press("\r"), new_start()] {
    expect briefing.contains(" 3 of 36 stars")
    expect row(briefing, "[First") == "[First spill] 150 ★★☆ - 90 ★☆☆"
  }
}

test "stars from two games add up to open a job" {
  var first = Player.opening(book), second = Player.opening(book)
  _ = first.finish("1", 110)
  score = second.finish("2", 60)
  expect score.contains("Worn boom has opened") and not score.contains("North wind")
  expect second.press("\r").contains("[Worn boom]")
}

test "play goes on if the logbook is damaged or isn't one, and the file keeps every byte" {
  var earlier = Player.opening(book)
  _ = earlier.finish("1", 160)
  good = copy Fs.files["logbook"]
  contents = each(copy "eggs\nmilk\n".bytes, copy good[..good.size / 2])
  Fs.files["logbook"] = contents

  var player = Player.opening(book)
  expect player.screen().contains(" 0 of 36 stars") and player.screen().contains(saving_warning)
  expect not player.screen().contains("…") and player.screen().contains("q quit")
  score = player.finish("1", 60)
  expect score.contains("North wind has opened") and score.contains(saving_warning)
  briefing = player.press("\r")
  expect briefing.contains("[North wind]") and briefing.contains(saving_warning)
  expect Fs.files["logbook"] == contents
}

test "with nowhere to put a logbook, bests last until quitting" {
  var player = Player.opening(none)
  expect player.screen().contains(saving_warning)
    and player.finish("1", 60).contains(saving_warning)
  expect player.press("\r").contains(" 1 of 36 stars") and Fs.files.is_empty()
}

test "the warning lasts from a failed save until one succeeds, which makes up for it" {
  var player = Player.opening(book)
  Fs.free_bytes = 0
  expect not player.screen().contains(saving_warning)
  expect player.finish("1", 59).contains(saving_warning)
  Fs.free_bytes = 1_000_000
  expect player.press("\r").contains(saving_warning)
    and player.press("\rpr").contains(saving_warning)
  expect not player.finish("2", 10).contains(saving_warning)
    and not player.press("\r").contains(saving_warning)
  expect row(new_start(), "[First") == "[First spill] 59 ☆☆☆ 10 ☆☆☆ -"
}

test "a logbook that couldn't be read at the start isn't lowered once it can be" {
  var earlier = Player.opening(book)
  _ = earlier.finish("1", 160)
  Fs.denied = ["logbook"]
  var player = Player.opening(book)
  expect player.screen().contains(" 0 of 36 stars") and player.screen().contains(saving_warning)
  Fs.denied = []
  score = player.finish("1", 60)
  expect not score.contains("New best") and not score.contains(saving_warning)
  expect row(new_start(), "[First") == "[First spill] 160 ★★★ - -"
}
