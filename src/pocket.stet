// What the rule for crossing a link means to a player: a load can't leak from a slow boom. This is
// stated about the pocket as a whole, so it would fail if the links left a gap between them.
import ./geometry { Vec }
import ./rig { link_count }
import ./sweep { Line, Sweep, cuts_ray }

// Whether the first `links` links cut the ray from a point an odd number of times.
spec fn cuts_oddly(line: Line, point: Vec, links: Int) -> Bool {
  if not 0 < links <= link_count { return false }
  cuts_oddly(line, point, links - 1) != cuts_ray(line[links - 1] - point, line[links] - point)
}

// The pocket is the water that's enclosed by the boom and its mouth, the line between the tugs.
pub spec fn is_in_pocket(line: Line, point: Vec) -> Bool {
  cuts_oddly(line, point, link_count) != cuts_ray(line[0] - point, line[link_count] - point)
}

// While the boom is within the limit, the only way into or out of the pocket is through its mouth.
pub proof fn holds_its_load(sweep: Sweep, from: Vec, to: Vec) {
  require sweep.allows(from, to)
  require every link in 0..link_count { sweep.speeds[link] <= sweep.limit }
  claim (is_in_pocket(sweep.before, from) != is_in_pocket(sweep.after, to))
    == sweep.passes_between(0, link_count, from, to)

  only_the_ends_count(sweep, from, to, link_count)
}

// Along a run of links that the duck didn't cross, what the inner joints add cancels out.
proof fn only_the_ends_count(sweep: Sweep, from: Vec, to: Vec, links: Int) {
  require 0 <= links <= link_count
  require every link in 0..link_count { not sweep.crosses(link, from, to) }
  claim (cuts_oddly(sweep.before, from, links) != cuts_oddly(sweep.after, to, links))
    == (cuts_ray(sweep.before[0] - from, sweep.after[0] - to)
      != cuts_ray(sweep.before[links] - from, sweep.after[links] - to))

  if links > 0 { only_the_ends_count(sweep, from, to, links - 1) }
}
