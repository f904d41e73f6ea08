// The jobs, in the order that they open, and what's different about each.
import ./bay
import ./geometry { Vec, vec }
import ./sweep { Tenths }
import ./tide { knot }

// `wind_knots` is how fast the wind carries a duck south, and is negative for north.
pub table Job | title: Str    | stars_needed: Int | wind_knots: F64 | speed_limit: Tenths {
  first_spill | "First spill" | 0                 | 0.0             | 20
  north_wind  | "North wind"  | 1                 | 0.2             | 20
  worn_boom   | "Worn boom"   | 3                 | 0.0             | 15
  night_shift | "Night shift" | 6                 | -0.3            | 20
}

// The velocity that the wind adds to a duck that's afloat at this point.
pub fn Job.wind(self, point: Vec) -> Vec {
  vec(0.0, if bay.is_in_harbor(point) { 0.0 } else { @wind_knots * knot })
}

// A job as `--job` spells it. As a plain choice, the option would take `north_wind` too.
pub data JobName { job: Job }

pub JobName is Shown {
  fn text(self) -> Text {
    match @job {
      :first_spill => "first-spill"
      :north_wind => "north-wind"
      :worn_boom => "worn-boom"
      :night_shift => "night-shift"
    }
  }
}

pub JobName is FromText {
  misfit = "has to be one of first-spill, north-wind, worn-boom, night-shift"

  fn read(text: Str) -> JobName? {
    JobName { job: try Job.all.first_where(job => "{JobName { job }}" == text) }
  }
}
