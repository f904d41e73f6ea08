// The two styles of text that the gauges and the panels are written in.
import extra/tui { Color, Run, Style }

pub fn plain(text: Str) -> Run { Run { text } }

pub fn bright(text: Str, color: Color) -> Run { Run { text, style: Style { color, bold: true } } }
