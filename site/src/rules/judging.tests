import ./setups { Setup }
import ./story

test "everyone who comes after the best answer sees it, if nobody gives up" {
  contest = Contest(Setup { ..story.setup, patience: 100 })
  expect contest.runs.map(run => run.shown) == [660, 660, 660]
  expect winners(contest) == [:raw, :cautious, :trial]
}

test "if nobody reads past the top, only a trial shows a late answer" {
  contest = Contest(Setup { ..story.setup, patience: 0 })
  expect contest.run(:raw).shown == 0 and contest.run(:cautious).shown == 0
  expect winners(contest) == [:trial]
}

test "a trial of no readers ties with cautious approval" {
  expect winners(Contest(Setup { ..story.setup, trial_length: 0 })) == [:cautious, :trial]
}

test "no method wins if none showed the best answer, but one reader is enough" {
  var setup = Setup { ..story.setup, patience: 0 }
  setup.answers[3].posted = 960
  expect winners(Contest(setup)).is_empty()
  setup.answers[3].posted = 959
  expect Contest(setup).runs.map(run => run.shown) == [0, 0, 1]
  expect winners(Contest(setup)) == [:trial]
}
