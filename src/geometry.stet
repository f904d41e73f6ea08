// Points and vectors on the water, in meters. x runs east and y runs south, as on the screen.
import vectors

pub type Vec = vectors.Vec2<F64>

pub fn vec(x: F64, y: F64) -> Vec { vectors.vec2(x, y) }

pub fn distance(a: Vec, b: Vec) -> F64 { (a - b).length() }

// Returns where the segment comes closest to the point, from 0 at `from` to 1 at `to`.
pub fn nearest_fraction(point: Vec, from: Vec, to: Vec) -> F64 {
  span = to - from
  if span.length_squared() == 0.0 { return 0.0 }
  ((point - from).dot(span) / span.length_squared()).clamp(0.0, 1.0)
}

pub fn nearest_on_segment(point: Vec, from: Vec, to: Vec) -> Vec {
  from.mix(to, nearest_fraction(point, from, to))
}

// Whether the segment from `a` to `b` crosses the one from `c` to `d`.
pub fn segments_cross(a: Vec, b: Vec, c: Vec, d: Vec) -> Bool {
  ((b - a).cross(c - a) > 0.0) != ((b - a).cross(d - a) > 0.0)
    and ((d - c).cross(a - c) > 0.0) != ((d - c).cross(b - c) > 0.0)
}

test "the nearest point of a segment is beside the point, or at an end" {
  (from, to) = (vec(0.0, 0.0), vec(4.0, 0.0))
  expect nearest_on_segment(vec(1.0, 3.0), from, to) == vec(1.0, 0.0)
  expect nearest_on_segment(vec(9.0, 3.0), from, to) == to
  expect nearest_on_segment(vec(9.0, 3.0), from, from) == from
}

test "segments cross only if each reaches the other" {
  (from, to) = (vec(0.0, 0.0), vec(4.0, 0.0))
  expect segments_cross(from, to, vec(1.0, -1.0), vec(2.0, 1.0))
  expect not segments_cross(from, to, vec(1.0, 0.5), vec(2.0, 1.0))
  expect not segments_cross(from, to, vec(5.0, -1.0), vec(5.0, 1.0))
}
