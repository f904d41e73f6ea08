// Draws the bay itself. Everything has a glyph of its own, so that it can be read without color.
import random
import extra/tui { Color }
import ./bay { Ground }
import ./geometry { Vec, vec }
import ./light { Light }
import ./picture { Cell, Picture }
import ./tide { Tide, knot }

const net_color: Color = :numbered(152)
const dark_water: Color = :numbered(233)

fn is_beach(point: Vec) -> Bool { point.x > bay.harbor_mouth_x and bay.clearance(point) > -1.6 }

fn ground_color(point: Vec, ground: Ground) -> Color {
  match ground {
    :shore => if is_beach(point) { :numbered(186) } else { :numbered(65) }
    :quay => :numbered(245)
    :container => :numbered(130)
  }
}

table ground_texture(ground: Ground) -> (Char, Color) {
  :shore     => ('░', :numbered(101))
  :quay      => ('▒', :numbered(242))
  :container => ('║', :numbered(52))
}

// The water pales in the shallows and the harbor, and darkens toward the sea. The open water has
// hues that become blue on a terminal with 16 colors, since ducks are hard to see on cyan.
fn water_color(point: Vec, light: Light) -> Color {
  if bay.is_in_pen(point) { return :numbered(30) }
  if not light.reaches(point) { return dark_water }
  shallow = max(1.0 - bay.clearance(point) / 4.0, (bay.harbor_mouth_x + 2.0 - point.x) / 8.0)
  deep = (point.x - bay.width + 16.0) / 16.0
  pallor = shallow.clamp(0.0, 1.0) * 8.0 - deep.clamp(0.0, 1.0) * 20.0
  :rgb(
    0,
    u8((62.0 + pallor).to_int_clamped(0, 255)),
    u8((140.0 + pallor * 2.5).to_int_clamped(0, 255)),
  )
}

// A cell on the coast has the water as its background, so that things can float on it.
fn terrain(upper: Vec, lower: Vec, light: Light) -> Cell {
  middle = upper.mix(lower, 0.5)
  match (bay.ground_at(upper), bay.ground_at(lower)) {
    (none, none) => Cell { background: water_color(middle, light) }
    (some(ground), none) => Cell {
      glyph: '▀',
      color: ground_color(upper, ground),
      background: water_color(lower, light),
    }
    (none, some(ground)) => Cell {
      glyph: '▄',
      color: ground_color(lower, ground),
      background: water_color(upper, light),
    }
    (some(ground), some(_)) => {
      (glyph, color) = ground_texture(ground)
      Cell { glyph, color, background: ground_color(middle, ground) }
    }
  }
}

pub fn draw_bay(edit picture: Picture, light: Light) {
  (net_column, _) = picture.locate(vec(bay.net_x, 0.0))
  for row in 0..picture.rows {
    for column in 0..picture.columns {
      (upper, lower) = picture.halves(column, row)
      edit cell = picture.cell(column, row) else panic("the loop stays inside the picture")
      cell = terrain(upper, lower, light)
      if column == net_column and cell.glyph == ' ' { (cell.glyph, cell.color) = ('┊', net_color) }
    }
  }

  picture.label(vec(bay.net_x / 2.0, bay.harbor_north - 2.0), "PEN", :numbered(231))
  picture.label(vec(bay.width - 2.0, bay.height / 2.0), "SEA", net_color)
}

const ripple_count = 70
const ripple_seconds = 4.0

// Ripples ride on the current for a few seconds each, to show where it's going.
pub fn draw_ripples(edit picture: Picture, water: Tide, light: Light) {
  for index in 0..ripple_count {
    lives = water.seconds() / ripple_seconds + F64(index) / F64(ripple_count)
    var rng = random.stream(lives.to_int_clamped(), index)
    start = vec(rng.float() * bay.width, rng.float() * bay.height)
    current = water.current(start)
    point = start + current * (lives - lives.floor()) * ripple_seconds
    (column, row) = picture.locate(point)
    if point.x > bay.net_x and light.reaches(point) and picture.cell(column, row)?.glyph == ' ' {
      picture.mark(column, row, ripple_glyph(current), :numbered(74))
    }
  }
}

fn ripple_glyph(current: Vec) -> Char {
  if current.x.abs() < 0.5 * knot { '~' } else if current.x < 0.0 { '‹' } else { '›' }
}
