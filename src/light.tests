import extra/tui { Color }
import ./bay
import ./flock { Flock, Motion }
import ./game { staged, with_splash }
import ./geometry { vec }
import ./job { Job }
import ./rig { Rig }
import ./screens { duck_cells, screen_of }
import ./staging { cells_of, settled, with_duck }
import ./tide { Tide }
import ./view { frame_of }

const slack = Tide { strength: :neap, eddy_phase: 0.0, tick: 1100 }

test "at night a duck or a splash shows only within 15 m of a tug, and is counted anyway" {
  // The tugs are at (32, 14) and (32, 30).
  (position, is_lit) = each(
    (vec(44.0, 14.0), true),
    (vec(44.0, 30.0), true),
    (vec(47.0, 14.0), true),
    (vec(47.1, 14.0), false),
    (vec(43.0, 38.0), true),
    (vec(45.0, 38.0), false),
    (vec(48.2, 22.0), false),  // 18 m from both
    (vec(12.0, 22.0), false),  // in the harbor, but not yet penned
  )
  job = each(Job.all)
  is_shown = is_lit or job is not :night_shift
  game = with_duck(slack, Rig.new(), Motion { position, velocity: vec(0.0, 0.0) }, job)
  expect duck_cells(game) == if is_shown { cells_of([position]) } else { Set() }
  expect screen_of(game)[0].starts_with("Afloat 1 ")
  expect screen_of(with_splash(game, position))[2..23].any(line => line.contains("O")) == is_shown
}

test "penned ducks are drawn at night, however far away the tugs are" {
  game = staged(slack, Rig.new(), settled(3, 0, 0), :night_shift)
  expect duck_cells(game) == cells_of([vec(4.0, 22.0)])
}

// The glyph and the background of each of the bay's cells, in reading order.
fn cells_on(job: Job) -> List<(Char, Color)> {
  var cells = List<(Char, Color)>()
  for runs in frame_of(staged(slack, Rig.new(), Flock.new(), job), (80, 24)).runs()[2..23] {
    for run in runs {
      for glyph in run.text.chars { cells.push((glyph, run.style.background)) }
    }
  }

  cells
}

test "night darkens the water beyond the lamps, and leaves the land, pen, tugs and boom" {
  (day, night) = (cells_on(:first_spill), cells_on(:night_shift))
  expect day.size == 80 * 21 and night.size == day.size
  for index, (glyph, background) in day {
    middle = vec(F64(index % 80) + 0.5, F64(index / 80) * 2.0 + 1.0)
    range = min(distance(middle, vec(32.0, 14.0)), distance(middle, vec(32.0, 30.0)))
    if range < 13.5 or bay.is_in_pen(middle) or bay.clearance(middle) < -1.0 {
      expect night[index] == (glyph, background)
    } else if range > 16.5 and bay.clearance(middle) > 1.0 {
      expect night[index] == (if glyph is '~' | '‹' | '›' { ' ' } else { glyph }, :numbered(233))
    }
  }
}
