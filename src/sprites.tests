import ./flock { Flock }
import ./game { Game, staged, with_speeds }
import ./job { Job }
import ./player { Player }
import ./rig { laid_out }
import ./screens { bow_arrows, foam_cells, screen_of }
import ./staging { order_notches }
import ./tide { Tide }

test "spilled ducks are drawn and counted" {
  var player = Player.new()
  screen = player.wait(6s)
  expect screen.contains("Afloat 25   Penned 0    Gone to sea 0    To spill 175")
  expect screen.lines()[2..23].sum(line => line.count("2")) >= 15
}

// The cells that a link passes through, when the bay fills `scale` columns to the meter.
fn cells_under(game: Game, link: Int, scale: F64) -> Set<(Int, Int)> {
  (from, to) = (game.rig.joints[link].position, game.rig.joints[link + 1].position)
  Set.of(List.filled_by(361, step => {
    point = from.mix(to, F64(step) / 360.0) * scale
    (point.x.floor().to_int_clamped(), (point.y / 2.0).floor().to_int_clamped())
  }))
}

test "foam is drawn on every link that's a tenth over the job's limit, and on none that's at it" {
  set_time_limit(120s)
  (job, limit) = each((Job.first_spill, 20), (Job.worn_boom, 15), (Job.night_shift, 20))
  (size, scale) = each(((80, 24), 1.0), ((160, 45), 2.0))
  facing = each(vec(1.0, 0.0), vec(0.0, -1.0), vec(-0.6, 0.8))
  water = Tide { strength: :neap, eddy_phase: 0.0 }
  adrift = staged(water, laid_out(vec(50.3, 23.1), facing, 18.0, water), Flock.new(), job)
  expect foam_cells(screen_of(with_speeds(adrift, [limit; link_count]), size)).is_empty()

  // The tugs are drawn over the boom, so their hulls can hide the three links at each end.
  for link in 0..link_count {
    var speeds = [limit; link_count]
    speeds[link] = limit + 1
    foam = foam_cells(screen_of(with_speeds(adrift, speeds), size))
    expect cells_under(adrift, link, scale).has_all(foam)
    if 3 <= link < link_count - 3 { expect not foam.is_empty() }
  }
}

test "an arrow stands off each bow for each notch of speed, on every heading" {
  (east, south) = (each(-3..=3), each(-3..=3))
  water = Tide { strength: :neap, eddy_phase: 0.0 }
  for middle in [vec(50.0, 22.0), vec(50.4, 22.7), vec(50.9, 23.9)] {
    var game = staged(water, laid_out(middle, vec(1.0, 0.0), 16.0, water), Flock.new())
    for hand in Hand.all { order_notches(edit game, hand, east, south) }
    arrows = bow_arrows(screen_of(game).join("\n"))
    expect arrows.size == 2 * max(east.abs(), south.abs())
  }
}

test "the arrow off a bow points the way that the tug is ordered" {
  var player = Player.new()
  for (keys, glyph) in [
    ("d", '→'),
    ("ds", '↘'),
    ("s", '↓'),
    ("as", '↙'),
    ("a", '←'),
    ("aw", '↖'),
    ("w", '↑'),
    ("dw", '↗'),
  ] {
    expect bow_arrows(player.press("e{keys}")) == [glyph]
  }
}
