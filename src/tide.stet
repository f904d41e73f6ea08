// The round's clock, and how the water moves.
import math { pi, tau }
import ./bay
import ./geometry { Vec, vec }

pub const ticks_per_second = 20
pub const tick_seconds = 1.0 / F64(ticks_per_second)

// A round runs from the last of the flood, through high water, to the end of the ebb.
const high_water = 55 * ticks_per_second
pub const low_water = 180 * ticks_per_second

// Speeds are in meters a second. The game runs faster than life, so a knot is too.
pub const knot = 2.0
const flood_speed = 0.5
const gyre_speed = 0.5
const eddy_speed = 0.18  // Much more would put a straight tow at two notches over the limit.
const sluice_speed = 2.4

pub table Strength | title: Str    | top_ebb_speed: F64 {
  neap             | "Neap tide"   | 2.4
  mean             | "Mean tide"   | 3.6
  spring           | "Spring tide" | 5.4
}

pub type Stage = flood | slack | ebb

// `eddy_phase` makes each round's eddies different.
pub data Tide { strength: Strength, eddy_phase: F64, tick: Size = 0 }

pub fn Tide.seconds(self) -> F64 { F64(@tick) * tick_seconds }

pub fn Tide.is_out(self) -> Bool { @tick >= low_water }

pub fn Tide.seconds_left(self) -> Int { (low_water - @tick).ceil_div(ticks_per_second) }

// The tidal stream in the open bay, which is positive toward the sea.
pub fn Tide.stream(self) -> F64 {
  if @tick < high_water {
    return -flood_speed * (F64(@tick) / F64(high_water) * pi / 2.0).cos()
  }

  progress = F64(@tick - high_water) / F64(low_water - high_water)
  @strength.top_ebb_speed * progress * (0.3 + 0.7 * progress)
}

pub fn Tide.stage(self) -> Stage {
  if @stream().abs() < 0.1 * knot { :slack } else if @stream() < 0.0 { :flood } else { :ebb }
}

// The water's velocity at a point. The harbor is sheltered from the tide, and a sluice behind the
// pen draws its water through the net.
pub fn Tide.current(self, point: Vec) -> Vec {
  exposure = ((point.x - bay.calm_x) / (bay.shelter_x - bay.calm_x)).clamp(0.0, 1.0)
  draw = ((bay.harbor_mouth_x - point.x) / 5.0).clamp(0.0, 1.0)
  open_water = vec(@stream(), 0.0) + gyres(point) + @eddies(point)
  open_water * exposure + vec(-sluice_speed * draw, 0.0)
}

// Two slow gyres meet off the container, and carry its ducks out into the middle of the bay.
fn gyres(point: Vec) -> Vec {
  across = (point.x - 50.0) / 30.0 * pi
  down = point.y / bay.height * pi
  vec(-0.7 * across.sin() * down.cos(), across.cos() * down.sin()) * gyre_speed
}

fn Tide.eddies(self, point: Vec) -> Vec {
  drift = @eddy_phase + @seconds() * tau / 70.0
  vec((point.y * 0.3 + drift).sin(), (point.x * 0.25 - drift * 2.0).cos()) * eddy_speed
}
