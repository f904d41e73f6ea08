// The best score for each job and tide, and the stars and the jobs that they earn.
import bytes { Bytes }
import ./flock { cargo }
import ./job { Job }
import ./tide { Strength }

pub type Score = Int where 0 <= it <= cargo  // in penned ducks
pub type Stars = Int where 0 <= it <= 3

pub const most_stars = 3 * Job.all.size * Strength.all.size

pub table stars_for(penned: Score) -> Stars {
  0..=59    => 0
  60..=109  => 1
  110..=159 => 2
  else      => 3
}

pub type Bests { scores: Map<(Job, Strength), Score> }

pub Bests is Bytes { is_saved = true }

pub fn Bests.new() -> Bests { Bests { scores: Map() } }

// Returns none until a round of this job has been finished on this tide.
pub fn Bests.get(self, job: Job, strength: Strength) -> Score? { @scores.get((job, strength)) }

pub fn Bests.is_beaten_by(self, job: Job, strength: Strength, penned: Score) -> Bool {
  best = @get(job, strength) else return true
  penned > best
}

pub fn Bests.record(edit self, job: Job, strength: Strength, penned: Score) {
  if @is_beaten_by(job, strength, penned) { @scores[(job, strength)] = penned }
}

// Keeps the higher score for every job and tide.
pub fn Bests.merge(edit self, other: Bests) {
  for (job, strength), penned in other.scores { @record(job, strength, penned) }
}

pub fn Bests.stars(self) -> Int {
  Job.all.sum(job => Strength.all.sum(strength => stars_for(@get(job, strength) else 0)))
}

pub fn Bests.has_opened(self, job: Job) -> Bool { @stars() >= job.stars_needed }
