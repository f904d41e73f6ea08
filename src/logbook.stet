// The file that the bests are saved in. This is the only module that uses files.
import bytes
import crc
import io
import ./bests { Bests }

// A logbook is this heading, a checksum of the rest, and the bests. The checksum keeps damage from
// passing for other scores.
const heading = "Two Tugs, Many Ducks: a logbook\n"

// Twelve scores take far less, so a file that's larger isn't a logbook, and needn't be read.
const max_bytes = 65_536

// The screen stands still during a save, so it can't wait for good on a game that's been suspended.
const turn_wait = 3s

type NotALogbook {}

fn encode(bests: Bests) -> List<u8> {
  body = bytes.encode(bests)
  concat([heading, crc.crc32(0, body).le_bytes(), body])
}

fn decode(contents: [u8]) -> Bests? {
  rest = try contents.strip_prefix(heading)
  checksum = try rest.le32(0)
  if checksum != crc.crc32(0, rest[4..]) { return none }
  bytes.try_decode<Bests>(rest[4..])
}

// Returns the path if it names a plain file, or nothing yet. Reading a pipe or a terminal would
// wait for good.
fn plain_file(path: Path?) -> Path? {
  stat = io.stat(try path) catch _ { return none }
  if stat is some(found) and found.kind is not :file { none } else { path }
}

// Returns the saved bests, or none if there's trouble. A missing logbook means a new player.
pub fn load(path: Path?) -> Bests? {
  contents = io.read(try plain_file(path), max_bytes) catch e {
    return if e.reason is :missing { Bests.new() } else { none }
  }

  decode(contents)
}

// Adds these bests to the saved ones. Returns the ones that it found there, or none if it failed.
pub fn save(path: Path?, bests: Bests) -> Bests? {
  file = try plain_file(path)
  var found = Bests.new()

  // As cleanup, it finishes even if the terminal is closed just then.
  as_cleanup(() => io.update(file, max_bytes, turn_wait, contents => {
    found = if contents is some(saved) {
      decode(saved) else fail NotALogbook {}
    } else {
      Bests.new()
    }

    var merged = copy found
    merged.merge(bests)
    encode(merged)
  })) catch _ {
    return none
  }

  found
}
