import ./contest { Contest }

// The page's prose tells this story, so it has to be rewritten if these numbers change.
test "by raw score the first answer leads all day, and the best one ends third" {
  visits = Contest(setup).run(:raw).visits
  expect visits.all(visit => visit.position(0) == 0)
  expect visits[959].position(setup.best()) == 2
  expect visits[959].tallies.map(tally => (tally.up, tally.down))
    == [(322, 162), (27, 21), (122, 38), (55, 4), (2, 0)]
}

test "the trial wins the story's day" {
  contest = Contest(setup)
  expect contest.runs.map(run => run.shown) == [112, 521, 638]
  expect contest.winners() == [:trial]
}
