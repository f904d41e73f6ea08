// The two rows above the bay, and the one below it. They keep a steady width, so that the bay
// doesn't jump about when they wrap on a narrow terminal.
import extra/tui { Color, Run, Style }
import ./flock { Flock }
import ./geometry { Vec }
import ./helm { Helm, Notch }
import ./job { Job }
import ./rig { Hand, Rig, boom_length }
import ./runs { bright, plain }
import ./sprites { duck_color, hull_color }
import ./sweep { Link, Sweep, Tenths }
import ./tide { Stage, Tide, knot }

table stage_label(stage: Stage) -> (Str, Color) {
  :flood => ("Flood ←", :green)
  :slack => ("Slack ·", :cyan)
  :ebb   => ("  Ebb →", :magenta)
}

pub fn duck_gauge(flock: Flock) -> List<Run> {
  tally = flock.tally()
  count("Afloat", tally.afloat, duck_color)
    + count("Penned", tally.penned, :green)
    + count("Gone to sea", tally.at_sea, :red)
    + count("To spill", flock.in_container, :usual)
}

fn count(title: Str, number: Int, color: Color) -> List<Run> {
  [plain("{title} "), bright("{number}".pad_end(3), color), plain("  ")]
}

pub fn tide_gauge(water: Tide) -> List<Run> {
  (label, color) = stage_label(water.stage())
  left = water.seconds_left()
  [
    bright(label, color),
    plain(" {(water.stream().abs() / knot).to_fixed(1)} kn  "),
    bright("{left / 60}:{(left % 60).zero_pad(2)}", if left <= 30 { :red } else { :usual }),
  ]
}

const bar_cells = 15
const tenths_per_cell = 2

// The speed of the water against the fastest part of the boom, on a bar that's marked at the limit.
pub fn speed_gauge(sweep: Sweep) -> List<Run> {
  speed = sweep.top_speed()
  (verdict, color) = speed_verdict(speed, sweep.limit)
  var bar = ""
  for cell in 0..bar_cells {
    // The cells are shifted so that one of them starts at the limit.
    start = cell * tenths_per_cell + sweep.limit % tenths_per_cell
    if start == sweep.limit { bar.add("┃") }
    bar.add(if speed > start { "■" } else { "·" })
  }

  [
    plain("Boom "),
    bright("{knots(speed).pad_start(4)} kn {bar}", color),
    plain(" Limit {knots(sweep.limit)} kn "),
    bright(verdict.pad_end(10), color),
  ]
}

fn speed_verdict(speed: Tenths, limit: Tenths) -> (Str, Color) {
  claim (result.0 == "TOO FAST") == (speed > limit)

  if speed > limit { return ("TOO FAST", :red) }
  if speed > limit - 2 { ("easy now", :yellow) } else { ("", :green) }
}

// No duck can get under the boom without the gauge's warning.
pub proof fn warns_of_every_slip(sweep: Sweep, link: Link, from: Vec, to: Vec) {
  require sweep.allows(from, to) and sweep.crosses(link, from, to)
  claim sweep.top_speed() > sweep.limit
    and speed_verdict(sweep.top_speed(), sweep.limit).0 == "TOO FAST"
}

pub fn knots(speed: Tenths) -> Text { "{speed / 10}.{speed % 10}" }

pub fn mouth_gauge(rig: Rig) -> List<Run> {
  [plain("Mouth {rig.mouth().to_fixed(0).pad_start(2)}/{boom_length} m")]
}

// The arrow points the way that the ducks are carried, as the tide's does.
pub fn wind_gauge(job: Job) -> List<Run> {
  if job.wind_knots == 0.0 { return [] }
  arrow = if job.wind_knots > 0.0 { "↓" } else { "↑" }
  [bright(" Wind {arrow}", :cyan), plain(" {job.wind_knots.abs().to_fixed(1)} kn")]
}

// A tug's keys, and the notches that it's ordered to.
pub fn helm_gauge(hand: Hand, orders: Helm) -> List<Run> {
  (title, keys) = match hand {
    :left => ("L", "wasd")
    :right => ("R", "ijkl")
  }

  notches = if orders.is_stopped() {
    "stopped"
  } else {
    notch_arrows(orders.east, "←", "→") + notch_arrows(orders.south, "↑", "↓")
  }

  [
    bright("{title} ", hull_color(hand)),
    plain("{keys} "),
    bright(notches.pad_end(9), hull_color(hand)),
  ]
}

fn notch_arrows(notch: Notch, backward: Str, forward: Str) -> Text {
  (if notch < 0 { backward } else { forward }).repeat(notch.abs())
}

const key_hints = "e u stop one  Space stop both  p pause"

// The boom and the hulls can hide held ducks, so they're told of in place of the keys' hints.
pub fn hints_or_held_ducks(flock: Flock) -> List<Run> {
  held = flock.held()
  if held == 0 { return [plain(key_hints)] }
  text = "{held.with_noun("duck", "ducks")} held: drive the tugs apart"
  style = Style { color: duck_color, bold: true, reverse: true }
  [plain(" ".repeat(key_hints.size - text.size)), Run { text, style }]
}
