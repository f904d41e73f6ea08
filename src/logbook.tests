import codec
import sim
import system { FakeDisk }
import tasks
import ./bests { Round, bests_of }
import ./job { Job }
import ./tide { Strength }

with Fs, Disk, FileInfo, FileControl = FakeDisk.new()

pub const book: Path = "logbook"

const first_game: List<Round> = [(:first_spill, :neap, 150), (:first_spill, :spring, 90)]
const second_game: List<Round> = [(:first_spill, :neap, 120), (:north_wind, :mean, 0)]

test "a missing logbook means a new player, and loading doesn't make one" {
  expect load(book) == Bests.new() and Fs.files.is_empty()
}

test "each save keeps the higher scores, and returns the ones that it found" (
  ours: List<Round>,
  theirs: List<Round>,
) {
  expect save(book, bests_of(theirs)) == Bests.new()
  expect save(book, bests_of(ours)) == bests_of(theirs)
  expect load(book) == bests_of(ours + theirs)
}

test "a logbook from the first version still opens" {
  body = codec.from_hex(
    "f4f3b42581f3dc6862c0a7f4c0c60c18a562c0a7f4c08ab718aa62c0dd2bc09d50183d62c0e2b6c0c60c00"
  ) else panic("it's hex")
  Fs.files["logbook"] = concat(["Two Tugs, Many Ducks: a logbook\n", body])
  expect load(book) == bests_of([
    (:first_spill, :neap, 165),
    (:first_spill, :mean, 170),
    (:worn_boom, :spring, 61),
    (:night_shift, :neap, 0),
  ])
}

fn expect_untouched(contents: [u8]) {
  Fs.files["logbook"] = copy contents
  expect load(book) is none and save(book, bests_of(second_game)) is none
  expect Fs.files["logbook"] == contents
}

test "a file that isn't a logbook is never overwritten" {
  expect_untouched(each("eggs\nmilk\n", "", "\{}", heading, "x".repeat(100_000)))
}

test "a file of random bytes is never overwritten, even if it has a logbook's heading" (
  contents: List<u8>,
) {
  expect_untouched(contents)
  expect_untouched(concat([heading, contents]))
}

test "a logbook that's cut short, has grown or has any bit changed is never overwritten" {
  good = encode(bests_of(first_game))
  expect_untouched(concat([good, "\n"]))
  for at in 0..good.size {
    expect_untouched(good[..at])
    for bit in 0..8 {
      var damaged = copy good
      damaged[at] ^= u8(1 << bit)
      expect_untouched(damaged)
    }
  }
}

test "a full logbook is far under the size that's read" {
  full = Job.all.flat_map(job => Strength.all.map(strength => Round((job, strength, 200))))
  expect encode(bests_of(full)).size < 1000
}

test "a load or a save fails if there's nowhere for a logbook, or it can't be read or written" {
  bests = bests_of(first_game)
  expect load(none) is none and save(none, bests) is none
  expect save("no/such/logbook", bests) is none
  io.make_folders("folder")
  expect load("folder") is none and save("folder", bests) is none

  expect save(book, bests) is not none
  Fs.free_bytes = 0
  expect save(book, bests_of(second_game)) is none and load(book) == bests
  Fs.denied = ["logbook"]
  expect load(book) is none and save(book, bests_of(second_game)) is none
}

test "a power cut at any step of a save leaves the old bests or the new" {
  expect save(book, bests_of(first_game)) is not none
  Disk.power_loss_after = each(0..12)
  is_saved = save(book, bests_of(second_game)) is not none
  Disk.restart(each(0..10))
  both = bests_of(first_game + second_game)
  expect load(book) == both or (not is_saved and load(book) == bests_of(first_game))

  // Nothing that it left behind gets in the way.
  expect save(book, bests_of(second_game)) is not none and load(book) == both
}

const rivals: List<Round> = [
  (:first_spill, :neap, 160),
  (:first_spill, :neap, 155),
  (:worn_boom, :mean, 70),
]

fn save_together() -> List<Bests?> {
  tasks.map_index(3, game => save(book, bests_of([rivals[game]])))
}

fn expect_kept(rounds: [Round]) {
  kept = load(book) else panic("the logbook was damaged")
  expect rounds.all(((job, strength, penned)) => not kept.is_beaten_by(job, strength, penned))
}

test "games that save together are all kept, even in a new logbook" {
  sim.set_max_delay(10ms)  // Longer pauses would add up to more than a save waits.
  found = simulate(only: [], () => save_together())
  expect found.all(bests => bests is not none) and load(book) == bests_of(rivals)
}

test "whatever fails while games save together, no saved best is lost or lowered" {
  expect save(book, bests_of(first_game)) is not none
  found = simulate(() => save_together())
  Disk.restart(Sim.below(9))
  expect_kept(first_game)
  for game, round in rivals {
    if found[game] is not none { expect_kept([round]) }
  }
}

test "no saved best is lost or lowered if games are killed while saving" {
  expect save(book, bests_of(first_game)) is not none
  simulate(() => sim.with_crashes(() => { _ = save_together() }))
  expect_kept(first_game)
}
