// Draws the bay itself. Everything has a glyph of its own, so that it can be read without color.
import random
import extra/tui { Color }
import ./bay { Ground }
import ./geometry { Vec, vec }
import ./light { Light }
import ./picture { Cell, Picture }
import ./tide { Tide, knot }

const net_color: Color = :numbered(152)
const dark_water: Color = :numbered(233)

fn is_beach(point: Vec) -> Bool { point.x > bay.harbor_mouth_x and bay.clearance(point) > -1.6 }

fn ground_color(point: Vec, ground: Ground) -> Color {
  match ground {
    :shore => if is_beach(point) { :numbered(186) } else { :numbered(65) }
    :quay => :numbered(245)
    :container => :numbered(130)
  }
}

table ground_texture(ground: Ground) -> (Char, Color) {
  :shore     => ('░', :numbered(101))
  :quay      => ('▒', :numbered(242))
  :container => ('║', :numbered(52))
}

// The water pales in the shallows and the harbor, and darkens toward the sea. The open water has
// hues that become blue on a terminal with 16 colors, since ducks are hard to see on cyan.
fn water_color(point: Vec) -> Color {
  if bay.is_in_pen(point) { return :numbered(30) }
  shallow = max(1.0 - bay.clearance(point) / 4.0, (bay.harbor_mouth_x + 2.0 - point.x) / 8.0)
  deep = (point.x - bay.width + 16.0) / 16.0
  pallor = shallow.clamp(0.0, 1.0) * 8.0 - deep.clamp(0.0, 1.0) * 20.0
  :rgb(
    0,
    u8((62.0 + pallor).to_int_clamped(0, 255)),
    u8((140.0 + pallor * 2.5).to_int_clamped(0, 255)),
  )
}

// A cell as it looks by day. `water` is the spot that its background shows, if that can be dark.
data Tile { cell: Cell, water: Vec? = none }

fn on_water(point: Vec, glyph: Char = ' ', color: Color = :usual) -> Tile {
  cell = Cell { glyph, color, background: water_color(point) }
  Tile { cell, water: if bay.is_in_pen(point) { none } else { point } }
}

// A cell on the coast has the water as its background, so that things can float on it.
fn terrain(upper: Vec, lower: Vec) -> Tile {
  middle = upper.mix(lower, 0.5)
  match (bay.ground_at(upper), bay.ground_at(lower)) {
    (none, none) => on_water(middle)
    (some(ground), none) => on_water(lower, '▀', ground_color(upper, ground))
    (none, some(ground)) => on_water(upper, '▄', ground_color(lower, ground))
    (some(ground), some(_)) => {
      (glyph, color) = ground_texture(ground)
      Tile { cell: Cell { glyph, color, background: ground_color(middle, ground) } }
    }
  }
}

// The land and the water, at the scale that they were last drawn. Finding the coast takes much
// longer than the rest of a frame, so it's done again only when the terminal is resized.
pub type Backdrop { scale: F64 = 0.0, tiles: Frozen<List<Tile>> = Frozen.of([]) }

pub fn Backdrop.new() -> Backdrop { Backdrop {} }

fn Backdrop.fitting(picture: Picture) -> Backdrop {
  tiles = List.filled_by(picture.columns * picture.rows, index => {
    (upper, lower) = picture.halves(index % picture.columns, index / picture.columns)
    terrain(upper, lower)
  })

  Backdrop { scale: picture.scale, tiles: Frozen.of(tiles) }
}

pub fn draw_bay(edit picture: Picture, edit backdrop: Backdrop, light: Light) {
  if backdrop.scale != picture.scale { backdrop = Backdrop.fitting(picture) }
  (net_column, _) = picture.locate(vec(bay.net_x, 0.0))
  for row in 0..picture.rows {
    for column in 0..picture.columns {
      tile = backdrop.tiles.value[row * picture.columns + column]
      edit cell = picture.cell(column, row) else panic("the loop stays inside the picture")
      cell = tile.cell
      if tile.water is some(point) and not light.reaches(point) { cell.background = dark_water }
      if column == net_column and cell.glyph == ' ' { (cell.glyph, cell.color) = ('┊', net_color) }
    }
  }

  picture.label(vec(bay.net_x / 2.0, bay.harbor_north - 2.0), "PEN", :numbered(231))
  picture.label(vec(bay.width - 2.0, bay.height / 2.0), "SEA", net_color)
}

const ripple_count = 70
const ripple_seconds = 4.0

// Ripples ride on the current for a few seconds each, to show where it's going.
pub fn draw_ripples(edit picture: Picture, water: Tide, light: Light) {
  for index in 0..ripple_count {
    lives = water.seconds() / ripple_seconds + F64(index) / F64(ripple_count)
    var rng = random.stream(lives.to_int_clamped(), index)
    start = vec(rng.float() * bay.width, rng.float() * bay.height)
    current = water.current(start)
    point = start + current * (lives - lives.floor()) * ripple_seconds
    (column, row) = picture.locate(point)
    if point.x > bay.net_x and light.reaches(point) and picture.cell(column, row)?.glyph == ' ' {
      picture.mark(column, row, ripple_glyph(current), :numbered(74))
    }
  }
}

fn ripple_glyph(current: Vec) -> Char {
  if current.x.abs() < 0.5 * knot { '~' } else if current.x < 0.0 { '‹' } else { '›' }
}
