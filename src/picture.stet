// A grid of cells with the bay's coordinates. Unlike a Frame, it lets a glyph be drawn over the
// background that's already there.
import extra/tui { Color, Frame, Style }
import ./bay
import ./geometry { Vec, vec }

pub data Cell {
  glyph: Char = ' ',
  color: Color = :usual,
  background: Color = :usual,
  bold: Bool = false,
}

// A cell is taken to be twice as tall as it's wide. `scale` is in columns to the meter.
pub type Picture {
  pub readonly columns: Int,
  pub readonly rows: Int,
  pub readonly scale: F64,
  cells: List<Cell>,
}

// Returns the largest picture of the whole bay that fits in a frame, or none if it has no cells.
pub fn Picture.fitting(frame: Frame) -> Picture? {
  if frame.columns == 0 or frame.rows == 0 { return none }
  scale = min(F64(frame.columns) / bay.width, F64(frame.rows) * 2.0 / bay.height)
  columns = whole((bay.width * scale).round())
  rows = whole((bay.height * scale / 2.0).round())
  Picture { columns, rows, scale, cells: List.filled(columns * rows, Cell {}) }
}

fn whole(number: F64) -> Int {
  number.floor().to_int() else panic("a position isn't finite")
}

// Returns the column and the row that a point is in, which may be outside the picture.
pub fn Picture.locate(self, point: Vec) -> (Int, Int) {
  (whole(point.x * @scale), whole(point.y * @scale / 2.0))
}

// Returns the middles of a cell's upper and lower halves.
pub fn Picture.halves(self, column: Int, row: Int) -> (Vec, Vec) {
  upper = vec(F64(column) + 0.5, F64(row) * 2.0 + 0.5)
  (upper / @scale, (upper + vec(0.0, 1.0)) / @scale)
}

pub fn Picture.cell(self, column: Int, row: Int) -> edit Cell? {
  if not (0 <= column < @columns and 0 <= row < @rows) { return none }
  @cells[row * @columns + column]
}

// Draws a glyph, and keeps the cell's background.
pub fn Picture.mark(
  edit self,
  column: Int,
  row: Int,
  glyph: Char,
  color: Color,
  bold: Bool = false,
) {
  edit cell = @cell(column, row) else return
  cell = Cell { glyph, color, background: cell.background, bold }
}

const braille_blank = 0x2800
const braille_dots = [[0x01, 0x02, 0x04, 0x40], [0x08, 0x10, 0x20, 0x80]]  // by column, then row

// Adds a braille dot, of which a cell has two columns and four rows.
pub fn Picture.dot(edit self, point: Vec, color: Color) {
  (column, row) = @locate(point)
  glyph = @cell(column, row)?.glyph else return
  drawn = if glyph is '\u{2800}'..='⣿' { Int(glyph) } else { braille_blank }
  fine = point * @scale * 2.0
  code = drawn | braille_dots[whole(fine.x).floor_mod(2)][whole(fine.y).floor_mod(4)]
  @mark(column, row, Char.of(u32(code)) else panic("braille is valid"), color, bold: true)
}

// Each glyph's position has a bit for each quarter that it fills, in reading order.
const quadrants = " ▘▝▀▖▌▞▛▗▚▐▜▄▙▟█".char_list()
const quarter_middles = [vec(0.25, 0.5), vec(0.75, 0.5), vec(0.25, 1.5), vec(0.75, 1.5)]

// Fills a shape that lies within `reach` of `center`, a quarter of a cell at a time.
pub fn Picture.fill(edit self, center: Vec, reach: F64, color: Color, covers: fn(Vec) -> Bool) {
  (left, top) = @locate(center - vec(reach, reach))
  (right, bottom) = @locate(center + vec(reach, reach))
  for row in max(top, 0)..min(bottom + 1, @rows) {
    for column in max(left, 0)..min(right + 1, @columns) {
      corner = vec(F64(column), F64(row) * 2.0)
      var quarters = 0
      for bit, middle in quarter_middles {
        if covers((corner + middle) / @scale) { quarters |= 1 << bit }
      }

      if quarters != 0 { @mark(column, row, quadrants[quarters], color) }
    }
  }
}

// Writes a word with its middle at a point.
pub fn Picture.label(edit self, point: Vec, word: Str, color: Color) {
  (column, row) = @locate(point)
  for index, letter in word.char_list() {
    @mark(column - word.char_count() / 2 + index, row, letter, color, bold: true)
  }
}

// Copies the picture to the middle of a frame.
pub fn Picture.show(self, edit frame: Frame) {
  (left, top) = ((frame.columns - @columns) / 2, (frame.rows - @rows) / 2)
  for index, cell in @cells {
    style = Style { color: cell.color, background: cell.background, bold: cell.bold }
    frame.put(left + index % @columns, top + index / @columns, "{cell.glyph}", style)
  }
}
