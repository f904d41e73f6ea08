pub type Round = (Job, Strength, Score)

pub fn bests_of(rounds: [Round]) -> Bests {
  var bests = Bests.new()
  for (job, strength, penned) in rounds { bests.record(job, strength, penned) }
  bests
}

test "each job and tide keeps its highest score, whichever game played it" (
  ours: List<Round>,
  theirs: List<Round>,
) {
  var bests = bests_of(ours)
  bests.merge(bests_of(theirs))
  for job in Job.all {
    for strength in Strength.all {
      played = (ours + theirs).filter(round => (round.0, round.1) == (job, strength))
      expect bests.get(job, strength) == played.map(round => round.2).max()
    }
  }
}

test "the stars of all twelve bests add up, to 36 at most" {
  var bests = Bests.new(), stars = 0
  for penned in [60, 110, 160] {
    for job in Job.all {
      for strength in Strength.all {
        bests.record(job, strength, Score(penned - 1))
        expect bests.stars() == stars
        bests.record(job, strength, Score(penned))
        stars += 1
        expect bests.stars() == stars
      }
    }
  }

  expect stars == 36 and most_stars == 36
}

test "jobs open at 1, 3 and 6 stars" {
  (neap, mean, open) =
    each((59, 0, 1), (60, 0, 2), (60, 60, 2), (110, 60, 3), (160, 110, 3), (160, 160, 4))
  bests = bests_of([(:first_spill, :neap, Score(neap)), (:first_spill, :mean, Score(mean))])
  expect Job.all.filter(job => bests.has_opened(job)) == Job.all[..open]
}
