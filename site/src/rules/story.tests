import ./contest { Contest }
import ./judging

// The page's prose tells this story, so it has to be rewritten if these numbers change.
test "by raw score the first answer leads all day, and the best one ends third" {
  visits = Contest(setup).run(:raw).visits
  expect visits.all(visit => visit.position(0) == 0)
  expect visits[959].position(setup.earliest_best()) == 2
  expect visits[959].tallies.map(tally => (tally.up, tally.down))
    == [(322, 162), (27, 21), (122, 38), (55, 4), (2, 0)]
}

test "the trial wins the story's day" {
  contest = Contest(setup)
  expect contest.runs.map(run => run.shown) == [112, 521, 638]
  expect judging.winners(contest) == [:trial]
}

test "what chapter 2's narration says of Little Bao, Teacher Chen and Auntie Ding is true" {
  day = visits()
  expect day[40].position(1) == 1
  expect day[600..].all(visit => visit.position(3) == 2)
  gaps = [day[120], day[299]].map(visit => visit.tallies[0].score() - visit.tallies[2].score())
  expect gaps[1] > gaps[0]
}
