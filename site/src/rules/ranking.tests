const tallies = [
  Tally { answer: 0, posted: 0, readers: 900, up: 300, down: 200 },
  Tally { answer: 1, posted: 10, readers: 50, up: 8, down: 12 },
  Tally { answer: 2, posted: 20, readers: 30, up: 18, down: 2 },
  Tally { answer: 3, posted: 90, readers: 29, up: 3, down: 0 },
  Tally { answer: 4, posted: 80 },
]

fn order(method: Method, now: Int = 100, trial_length: TrialLength = 30) -> List<Int> {
  Ranking { method, trial_length }.page(tallies, now).map(tally => Int(tally.answer))
}

test "raw score puts the biggest pile first, and a newcomer above a negative score" {
  expect order(:raw) == [0, 2, 3, 4, 1]
}

test "cautious approval trusts 18 of 20, but not 3 of 3" {
  expect order(:cautious) == [2, 0, 3, 1, 4]
}

test "newcomers queue at the top until enough people have read them" {
  expect order(:trial) == [4, 3, 2, 0, 1]
  expect order(:trial, trial_length: 29) == [4, 2, 0, 3, 1]
  expect order(:trial, trial_length: 0) == order(:cautious)
}

test "an answer appears in the minute that it's posted" {
  expect order(:raw, now: 19) == [0, 1]
  expect order(:raw, now: 20) == [0, 2, 1]
}

test "a tie goes to the earlier answer" {
  tied = [Tally { answer: 0, posted: 9 }, Tally { answer: 1, posted: 3 }]
  page = Ranking { method: each(Method.raw, Method.cautious, Method.trial), trial_length: 0 }.page(
    tied,
    9,
  )
  expect page.map(tally => tally.answer) == [1, 0]
}

test "a tie between answers of the same minute goes to the earlier letter, on trial or off it" {
  ranking = Ranking {
    method: each(Method.raw, Method.cautious, Method.trial),
    trial_length: each(0, 30),
  }

  tied = [
    Tally { answer: 3, posted: 5 },
    Tally { answer: 0, posted: 6 },
    Tally { answer: 1, posted: 5 },
    Tally { answer: 4, posted: 5 },
  ]
  expect ranking.page(tied, 6).map(tally => tally.answer) == [1, 3, 4, 0]
}
