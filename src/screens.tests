// Helpers that read things off the screen. `frame_of`, which keeps the colors, is in view.tests,
// since it calls a private function.
import extra/tui
import ./game { Game }
import ./sprites
import ./view { frame_of }

pub const saving_warning = "Scores aren't being saved"

// What an 80 by 24 terminal shows after a program has written this to it.
pub fn terminal_after(output: [u8]) -> Text {
  var terminal = tui.Pane.new(80, 24, 0)
  _ = terminal.push(output)
  terminal.frame(0).text()
}

// The lines of a round's screen, with no panel over it.
pub fn screen_of(game: Game, size: (Int, Int) = (80, 24)) -> List<Text> {
  frame_of(game, size).text().lines().map(line => Text(line))
}

// The cells that show a duck or a heap of them, counted from the bay's corner.
pub fn duck_cells(game: Game) -> Set<(Int, Int)> {
  var cells = Set<(Int, Int)>()
  for row, runs in frame_of(game, (80, 24)).runs()[2..23] {
    var column = 0
    for run in runs {
      for glyph in run.text.chars {
        if glyph == '2' or run.style.background == sprites.duck_color { cells.add((column, row)) }
        column += 1
      }
    }
  }

  cells
}

// The arrows that stand off the tugs' bows on an 80 by 24 screen, in reading order.
pub fn bow_arrows(screen: Str) -> List<Char> {
  screen.lines()[2..23].flat_map(line => line.char_list().filter(glyph => glyph is '←'..='↙'))
}

// The columns and rows of the screen's foam, counted from the bay's corner.
pub fn foam_cells(screen: [Text]) -> Set<(Int, Int)> {
  var cells = Set<(Int, Int)>()
  for row, line in screen[2..] {
    for column, glyph in line.char_list() {
      if glyph == '≈' { cells.add((column, row)) }
    }
  }

  cells
}

// The tide's stage and the time on the clock, from the end of the top line.
pub fn tide_shown(screen: Str) -> (Text, Text) {
  [.., stage, arrow, _, "kn", time] =
    screen.lines()[0].words().list() else panic("no tide: {screen}")
  ("{stage} {arrow}", time)
}

// The number of held ducks that an 80 by 24 screen gives, read without its colors.
pub fn held_shown(game: Game) -> Int? {
  line = try screen_of(game).first_where(line => line.contains("held") or line.contains("apart"))
  [.., digits, noun, "held:", "drive", "the", "tugs", "apart"] =
    line.words().list() else panic("it isn't whole: {line}")
  expect noun == if digits == "1" { "duck" } else { "ducks" }
  digits.to_int() else panic("it has no number: {line}")
}

// The words inside a panel, on one line.
pub fn unwrapped(screen: Str) -> Text {
  screen.lines().filter_map(line => line.split_text("│").get(1)?.trim()).join(" ")
}

// The words in a panel from `start` to the end of its line, with one space between them.
pub fn row(screen: Str, start: Str) -> Text {
  rest = screen.cut_text(start).1 else panic("there's no {start} in\n{screen}")
  "{start}{rest.cut_text("│").0}".words().list().join(" ")
}

// The row that's under "Play this round again:".
pub fn replay_row(score: Str) -> Text {
  rest = score.cut_text("Play this round again:").1 else panic("there are no options in\n{score}")
  rest.lines()[1].split_text("│").list()[1].trim()
}

// What the briefing has in brackets.
pub fn chosen(briefing: Str) -> List<Text> {
  briefing.split('[').list()[1..].map(rest => Text(rest.cut(']').0))
}
