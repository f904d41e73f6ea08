// The best score for each job and tide, and the stars and the jobs that they earn.
import bytes { Bytes }
import ./flock { cargo }
import ./job { Job }
import ./tide { Strength }

pub type Score = Int where 0 <= it <= cargo  // in penned ducks
pub type Stars = Int where 0 <= it <= 3

pub const most_stars = 3 * Job.all.size * Strength.all.size

pub table stars_for(penned: Score) -> Stars {
  0..=59    => 0
  60..=109  => 1
  110..=159 => 2
  else      => 3
}

pub type Bests { scores: Map<(Job, Strength), Score> }

pub Bests is Bytes { is_saved = true }

pub fn Bests.new() -> Bests { Bests { scores: Map() } }

// Returns none until a round of this job has been finished on this tide.
pub fn Bests.get(self, job: Job, strength: Strength) -> Score? { @scores.get((job, strength)) }

pub spec fn higher(a: Score?, b: Score?) -> Score? {
  match (a, b) {
    (some(x), some(y)) => if x >= y { a } else { b }
    (none, _) => b
    (_, none) => a
  }
}

// Whether no best has been lost or lowered.
pub spec fn keeps(after: Bests, before: Bests) -> Bool {
  every job: Job, strength: Strength {
    if before.get(job, strength) is some(was) {
      after.get(job, strength) is some(now) and now >= was
    }
  }
}

// Whether `merged` has the higher score for every job and tide.
pub spec fn is_merger(merged: Bests, a: Bests, b: Bests) -> Bool {
  every job: Job, strength: Strength {
    merged.get(job, strength) == higher(a.get(job, strength), b.get(job, strength))
  }
}

pub fn Bests.is_beaten_by(self, job: Job, strength: Strength, penned: Score) -> Bool {
  best = @get(job, strength) else return true
  penned > best
}

pub fn Bests.record(edit self, job: Job, strength: Strength, penned: Score) {
  claim every each_job: Job, each_tide: Strength {
    @get(each_job, each_tide)
      == if each_job == job and each_tide == strength {
        higher((old self).get(job, strength), penned)
      } else {
        (old self).get(each_job, each_tide)
      }
  }

  claim keeps(self, old self)

  if @is_beaten_by(job, strength, penned) { @scores[(job, strength)] = penned }
}

pub fn Bests.merge(edit self, other: Bests) {
  claim is_merger(self, old self, other)
  claim keeps(self, old self) and keeps(self, other)

  for (job, strength), penned in other.scores {
    invariant every each_job: Job, each_tide: Strength {
      @get(each_job, each_tide)
        == if _rest.has((each_job, each_tide)) {
          (old self).get(each_job, each_tide)
        } else {
          higher((old self).get(each_job, each_tide), other.get(each_job, each_tide))
        }
    }

    @record(job, strength, penned)
  }
}

spec fn earned(best: Score?) -> Int {
  penned = best else return 0
  if penned >= 160 { 3 } else if penned >= 110 { 2 } else if penned >= 60 { 1 } else { 0 }
}

spec fn earned_on(bests: Bests, job: Job) -> Int {
  earned(bests.get(job, :neap)) + earned(bests.get(job, :mean)) + earned(bests.get(job, :spring))
}

pub spec fn earned_in_all(bests: Bests) -> Int {
  earned_on(bests, :first_spill)
    + earned_on(bests, :north_wind)
    + earned_on(bests, :worn_boom)
    + earned_on(bests, :night_shift)
}

pub spec fn has_earned(bests: Bests, job: Job) -> Bool {
  earned_in_all(bests) >= match job {
    :first_spill => 0
    :north_wind => 1
    :worn_boom => 3
    :night_shift => 6
  }
}

// A job that has opened never locks again.
pub proof fn stays_open(after: Bests, before: Bests, job: Job) {
  require keeps(after, before)
  claim if has_earned(before, job) { has_earned(after, job) }
}

pub fn Bests.stars(self) -> Int {
  claim result == earned_in_all(self) and 0 <= result <= 36

  Job.all.sum(job => @stars_on(job))
}

fn Bests.stars_on(self, job: Job) -> Int {
  claim result == earned_on(self, job) and 0 <= result <= 9

  Strength.all.sum(strength => stars_for(@get(job, strength) else 0))
}

pub fn Bests.has_opened(self, job: Job) -> Bool {
  claim result == has_earned(self, job)

  @stars() >= job.stars_needed
}
