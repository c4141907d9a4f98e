fn voted(up: Int, down: Int) -> Tally {
  Tally { answer: 0, posted: 0, readers: up + down, up, down }
}

// These are the published lower ends of Wilson's interval, to a tenth of a percent.
test "cautious approval is the lower end of Wilson's interval" {
  tenths = [(3, 0), (10, 0), (18, 2), (50, 50), (0, 7), (0, 0)].map(
    ((up, down)) => (voted(up, down).cautious_approval() + 500) / 1000
  )
  expect tenths == [438, 722, 699, 404, 0, 0]
}

// Wilson's lower end is the rate p, below the one that was seen, at which
// votes * (seen - p)^2 = 1.96^2 * p * (1 - p). This checks that in whole numbers, with no square
// root, and takes p in half millionths.
fn is_implausibly_low(p: i128, up: i128, votes: i128) -> Bool {
  whole: i128 = 2_000_000
  gap = up * whole - p * votes
  gap > 0 and 10_000 * gap * gap > 196 * 196 * votes * p * (whole - p)
}

test "for all the votes that a day can bring, approval is right to the nearest millionth" {
  for votes in 1..=day_length {
    expect voted(0, votes).cautious_approval() == 0
    for up in 1..=votes {
      p = 2 * voted(up, votes - up).cautious_approval()
      expect is_implausibly_low(p - 1, up, votes) and not is_implausibly_low(p + 1, up, votes)
    }
  }
}

test "an upvote always helps, and a downvote never does" (up: u8, down: u8) {
  tally = voted(up, down)
  expect tally.after(:upvoted).cautious_approval() > tally.cautious_approval()
  expect tally.after(:downvoted).cautious_approval() <= tally.cautious_approval()
  expect tally.after(:read).cautious_approval() == tally.cautious_approval()
}

test "cautious approval is never above the plain rate" (up: u8, down: u8) {
  tally = voted(up, down)
  expect tally.cautious_approval() * tally.votes() <= tally.up * 1_000_000
}

test "the examples that the page gives of cautious approval" {
  expect [voted(2, 0), voted(55, 4)].map(tally => (tally.cautious_approval() + 5000) / 10_000)
    == [34, 84]
}
