// Draws what floats on the bay.
import math { tau }
import extra/tui { Color }
import ./flock { Duck }
import ./game { Splash, splash_ticks }
import ./geometry { Vec, vec }
import ./helm { Helm }
import ./light { Light }
import ./picture { Cell, Picture }
import ./rig { Hand, Rig, link_count }
import ./sweep { Link, Sweep, point_on }

const duck_glyph = '2'
pub const duck_color: Color = :numbered(226)
const foam_color: Color = :numbered(231)
const alarm_color: Color = :numbered(160)
const boom_color: Color = :numbered(209)

pub table hull_color(hand: Hand) -> Color {
  :left  => :numbered(210)
  :right => :numbered(120)
}

table hull_letter(hand: Hand) -> Char {
  :left  => 'L'
  :right => 'R'
}

fn is_seen(duck: Duck, light: Light) -> Bool {
  match duck.fate {
    :afloat => light.reaches(duck.motion.position)
    :penned => true
    :at_sea => false
  }
}

// A 2 is the nearest thing that a font has to a duck. Where several share a cell, it turns yellow.
pub fn draw_ducks(edit picture: Picture, ducks: [Duck], light: Light) {
  for duck in ducks {
    if not is_seen(duck, light) { continue }
    (column, row) = picture.locate(duck.motion.position)
    edit cell = picture.cell(column, row) else continue
    cell = if cell.glyph == duck_glyph {
      Cell { glyph: duck_glyph, color: :numbered(88), background: duck_color, bold: true }
    } else {
      Cell { glyph: duck_glyph, color: duck_color, background: cell.background, bold: true }
    }
  }
}

// The boom breaks into foam wherever it's over the limit. The foam goes on last, since a link can
// share all of its cells with its neighbors.
pub fn draw_boom(edit picture: Picture, sweep: Sweep) {
  for link in 0..link_count {
    if not sweep.is_too_fast(link) { draw_link(edit picture, sweep, link) }
  }

  for link in 0..link_count {
    if sweep.is_too_fast(link) { draw_link(edit picture, sweep, link) }
  }
}

fn draw_link(edit picture: Picture, sweep: Sweep, link: Link) {
  dots = (picture.scale * 6.0).ceil().to_int_clamped()
  for dot in 0..dots {
    point = point_on(sweep.after, link, F64(dot) / F64(dots))
    (column, row) = picture.locate(point)
    is_on_ducks = picture.cell(column, row)?.background == duck_color
    if sweep.is_too_fast(link) {
      picture.mark(column, row, '≈', if is_on_ducks { alarm_color } else { foam_color }, bold: true)
    } else {
      picture.dot(point, if is_on_ducks { alarm_color } else { boom_color })
    }
  }
}

const bubbles = ['O', 'o', '°']

pub fn draw_splashes(edit picture: Picture, splashes: [Splash], tick: Int, light: Light) {
  for splash in splashes {
    if not light.reaches(splash.position) { continue }
    (column, row) = picture.locate(splash.position)
    picture.mark(
      column,
      row,
      bubbles[(tick - splash.tick) * bubbles.size / splash_ticks],
      foam_color,
    )
  }
}

pub fn draw_tug(edit picture: Picture, rig: Rig, hand: Hand) {
  (middle, orders) = (rig.tug(hand).position, rig.helm(hand))
  color = hull_color(hand)

  // The hull is centered on its letter's cell, so that it keeps its shape as it moves.
  (column, row) = picture.locate(middle)
  (upper, lower) = picture.halves(column, row)
  center = upper.mix(lower, 0.5)
  picture.fill(center, 3.0, color, point => is_on_hull(point - center, orders))

  // One arrow stands off the bow for each notch of speed. They go on after the hull, whose tip
  // can reach the first one's cell.
  for notch in 0..orders.notches() {
    cell_span = 1.0 / max(orders.heading.x.abs(), orders.heading.y.abs() / 2.0) / picture.scale
    (x, y) = picture.locate(middle + orders.heading * (3.2 + F64(notch) * cell_span))
    picture.mark(x, y, arrow(orders.heading), color)
  }

  edit cell = picture.cell(column, row) else return
  cell = Cell { glyph: hull_letter(hand), color: :numbered(16), background: color, bold: true }
}

// The hull is square at the stern, and tapers to the bow.
fn is_on_hull(offset: Vec, orders: Helm) -> Bool {
  (ahead, abeam) = (offset.dot(orders.heading), offset.cross(orders.heading).abs())
  -1.7 < ahead and abeam < min(1.6, (3.3 - ahead) * 0.7)
}

const arrows = ['→', '↘', '↓', '↙', '←', '↖', '↑', '↗']

fn arrow(direction: Vec) -> Char {
  arrows[(direction.y.atan2(direction.x) / tau * 8.0).round().to_int_clamped().floor_mod(8)]
}
