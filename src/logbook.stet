// The file that the bests are saved in. This is the only module that uses files.
import bytes
import crc
import io
import ./bests { Bests, is_merger, keeps }

// A logbook is this heading, a checksum of the rest, and the bests. The checksum keeps damage from
// passing for other scores.
const heading = "Two Tugs, Many Ducks: a logbook\n"

// Twelve scores take far less, so a file that's larger isn't a logbook, and needn't be read.
const max_bytes = 65_536

// The screen stands still during a save, so it can't wait for good on a game that's been suspended.
const turn_wait = 3s

type NotALogbook {}

// Whether these are the bytes of a logbook with these bests.
spec fn records(contents: [u8], bests: Bests) -> Bool {
  contents.strip_prefix(heading) is some(rest)
    and rest.size >= 4
    and rest.le32(0) == crc.crc32_of(0, rest[4..])
    and bytes.spells(rest[4..], bests)
}

fn encode(bests: Bests) -> List<u8> {
  claim records(result, bests)

  body = bytes.encode(bests)
  var contents = copy heading.bytes
  contents.put_le32(crc.crc32(0, body))
  contents.extend(body)
  contents
}

fn decode(contents: [u8]) -> Bests? {
  claim every bests: Bests {
    if records(contents, bests) { identical(result, bests) }
  }

  proof maps_go_by_entries()
  rest = try contents.strip_prefix(heading)
  checksum = try rest.le32(0)
  if checksum != crc.crc32(0, rest[4..]) { return none }
  bytes.try_decode<Bests>(rest[4..])
}

data Amendment { found: Bests, contents: List<u8> }

// Works out what a save writes, from what the file holds, which is none if it's missing.
fn amend(contents: [u8]?, bests: Bests) -> Amendment {
  // Nothing is written over a file that doesn't read as a logbook.
  claim fails == (contents is some(saved) and decode(saved) is none)

  // What's written has the higher score for every job and tide, so no saved best is lost or
  // lowered.
  claim every was: Bests {
    if contents is some(saved) and records(saved, was) {
      succeeds and any now: Bests {
        records(result.contents, now) and is_merger(now, was, bests) and keeps(now, was)
      }
    }
  }

  found = if contents is some(saved) { decode(saved) else fail NotALogbook {} } else { Bests.new() }
  var merged = copy found
  merged.merge(bests)
  Amendment { found, contents: encode(merged) }
}

// Returns the path if it names a plain file, or nothing yet. Reading a pipe or a terminal would
// wait for good.
fn plain_file(path: Path?) -> Path? {
  stat = io.stat(try path) catch _ { return none }
  if stat is some(found) and found.kind is not :file { none } else { path }
}

// Returns the saved bests, or none if there's trouble. A missing logbook means a new player.
pub fn load(path: Path?) -> Bests? {
  contents = io.read(try plain_file(path), max_bytes) catch e {
    return if e.reason is :missing { Bests.new() } else { none }
  }

  decode(contents)
}

// Adds these bests to the saved ones. Returns the ones that it found there, or none if it failed.
pub fn save(path: Path?, bests: Bests) -> Bests? {
  file = try plain_file(path)
  var found = Bests.new()

  // As cleanup, it finishes even if the terminal is closed just then.
  as_cleanup(() => io.update(file, max_bytes, turn_wait, contents => {
    amendment = amend(contents, bests)
    found = amendment.found
    amendment.contents
  })) catch _ {
    return none
  }

  found
}
