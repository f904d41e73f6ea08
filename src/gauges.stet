// The lines of numbers above the bay. They keep a steady width, so that the bay doesn't jump about
// when they wrap on a narrow terminal.
import extra/tui { Color, Run, Style }
import ./tide { Stage, Tide, knot }

fn plain(text: Str) -> Run { Run { text } }

fn bright(text: Str, color: Color) -> Run { Run { text, style: Style { color, bold: true } } }

table stage_label(stage: Stage) -> (Str, Color) {
  :flood => ("Flood ←", :green)
  :slack => ("Slack ·", :cyan)
  :ebb   => ("  Ebb →", :magenta)
}

pub fn tide_gauge(water: Tide) -> List<Run> {
  (label, color) = stage_label(water.stage())
  left = water.seconds_left()
  [
    bright(label, color),
    plain(" {(water.stream().abs() / knot).to_fixed(1)} kn  "),
    bright("{left / 60}:{(left % 60).zero_pad(2)}", if left <= 30 { :red } else { :usual }),
  ]
}
