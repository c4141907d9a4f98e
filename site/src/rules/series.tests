import ./story

fn series_of(setup: Setup, size: Int) -> Series {
  var series = Series(setup)
  for _ in 0..size { series.add_crowd() }
  series
}

expect Series(story.setup).average(:raw) is none

test "a series has the crowds that follow the setup's own" {
  series = series_of(story.setup, 2)
  first = Contest(Setup { ..story.setup, seed: 280 }).run(:cautious).shown
  second = Contest(Setup { ..story.setup, seed: 281 }).run(:cautious).shown
  expect series.counts(:cautious) == [first, second]
  expect series.average(:cautious) == (F64(first + second) / 2.0).round().to_int()
}

test "the story's next hundred crowds have the averages that README.md gives" {
  series = series_of(story.setup, 100)
  expect Method.all.map(method => series.average(method)) == [98, 482, 631]
}

test "a shared first place is a tie and not a win" {
  series = series_of(Setup { ..story.setup, trial_length: 0 }, 3)
  expect Method.all.map(method => series.wins(method)) == [0, 0, 0]
  expect Method.all.map(method => series.ties(method)) == [0, 3, 3]
}

test "a crowd in which nobody reached the best answer is neither a win nor a tie" {
  var too_late = story.setup
  too_late.answers[3].posted = 960
  buried = Setup { ..story.setup, patience: 0, trial_length: 0 }
  series = series_of(each(too_late, buried), 3)
  for method in Method.all {
    expect series.counts(method) == [0, 0, 0]
    expect series.wins(method) == 0 and series.ties(method) == 0
  }
}

// This is the only tie in the hundred crowds after the story's, with Auntie Ding at 72.
test "a method that's behind has no part in the others' tie" {
  series = series_of(Setup { ..story.setup.with_quality(3, 72), seed: 367 }, 1)
  expect Method.all.map(method => series.counts(method)[0]) == [326, 769, 769]
  expect Method.all.map(method => series.ties(method)) == [0, 1, 1]
}
