// The jobs, in the order that they open, and what's different about each.
import ./bay
import ./geometry { Vec, vec }
import ./sweep { Tenths }
import ./tide { knot }

// `wind_knots` is how fast the wind carries a duck south, and is negative for north. `lamp_reach`
// is how many meters can be seen from each tug, and is none by day.
pub table Job | title: Str    | stars_needed: Int | boom: Boom | wind_knots: F64 | lamp_reach: F64? {
  first_spill | "First spill" | 0                 | :sound     | 0.0             | none
  north_wind  | "North wind"  | 1                 | :sound     | 0.2             | none
  worn_boom   | "Worn boom"   | 3                 | :worn      | 0.0             | none
  night_shift | "Night shift" | 6                 | :sound     | -0.3            | 15.0
}

pub type SafeNotches = Int where 1 <= it <= 2

// In open water, a straight tow is safe at up to `tow_notches`. So are any orders of up to
// `tangle_notches`, however they tangle the boom, unless that's none.
pub table Boom | speed_limit: Tenths | tow_notches: SafeNotches | tangle_notches: SafeNotches? {
  sound        | 20                  | 2                        | 1
  worn         | 15                  | 1                        | none
}

// The velocity that the wind adds to a duck that's afloat at this point.
pub fn Job.wind(self, point: Vec) -> Vec {
  vec(0.0, if bay.is_in_harbor(point) { 0.0 } else { @wind_knots * knot })
}

// A job as `--job` spells it, with hyphens. As a plain choice, the option would take `north_wind`
// too.
pub data JobName { job: Job }

pub JobName is Shown {
  fn text(self) -> Text { @job.name.replace("_", "-") }
}

const all_names = Job.all.map(job => "{JobName { job }}").join(", ")

pub JobName is FromText {
  misfit = "has to be one of {all_names}"

  fn read(text: Str) -> JobName? {
    JobName { job: try Job.all.first_where(job => "{JobName { job }}" == text) }
  }
}
