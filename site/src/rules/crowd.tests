test "a seed always gives the same crowd, and another seed doesn't" {
  expect gather(7, 40) == gather(7, 40)
  expect gather(7, 40) != gather(8, 40)
}

test "more patience takes the same people further down" {
  (hasty, patient) = (gather(7, 30), gather(7, 70))
  for minute, visitor in hasty {
    expect visitor.standards == patient[minute].standards
    expect visitor.depth <= patient[minute].depth
  }
}

test "with no patience everyone reads one answer, and with full patience all five" {
  expect gather(7, 0).all(visitor => visitor.depth == 1)
  expect gather(7, 100).all(visitor => visitor.depth == 5)
}

fn percent_who(test: fn(Visitor) -> Bool) -> Int {
  var count = 0
  for seed in 0..100 { count += gather(seed, 40).count(test) }
  (count + day_length / 2) / day_length
}

test "four in ten go on after each answer" {
  expect percent_who(visitor => visitor.depth >= 2) == 40
  expect percent_who(visitor => visitor.depth >= 3) == 16
}

test "half of an answer's readers vote, and its quality is the share who vote up" {
  expect percent_who(visitor => visitor.opinion(2, 80) == :read) == 50
  expect percent_who(visitor => visitor.opinion(2, 80) == :upvoted) == 40
  expect not gather(7, 40).any(visitor => visitor.opinion(0, 0) == :upvoted)
  expect not gather(7, 40).any(visitor => visitor.opinion(0, 100) == :downvoted)
}

// With 96,000 visitors, half a percent is over three standard errors.
fn has_odds(visitors: [Visitor], percent: F64, test: fn(Visitor) -> Bool) -> Bool {
  (F64(visitors.count(test)) * 100.0 / F64(visitors.size) - percent).abs() < 0.5
}

fn hundred_crowds(patience: Patience) -> List<Visitor> {
  var visitors = List<Visitor>()
  for seed in 1..=100 { visitors.append(gather(seed, patience)) }
  visitors
}

test "the same share go on after every answer, all the way down the page" {
  patience = each(Patience(5), Patience(40), Patience(95))
  visitors = hundred_crowds(patience)
  var percent = 100.0
  for depth in 1..=answer_count {
    expect has_odds(visitors, percent, visitor => visitor.depth >= depth)
    percent *= F64(patience) / 100.0
  }
}

test "every answer has the same odds, whether its readers are patient or like another answer" {
  visitors = hundred_crowds(50)
  for answer in 0..answer_count {
    expect has_odds(visitors, 50.0, visitor => visitor.opinion(answer, 0) == :read)
    for quality in [10, 40, 65, 92] {
      upvoters = F64(quality) / 2.0
      expect has_odds(visitors, upvoters, visitor => visitor.opinion(answer, quality) == :upvoted)
    }

    // A quarter vote up a middling answer, and half go past the top.
    expect has_odds(visitors, 12.5, visitor => {
      visitor.opinion(answer, 50) == :upvoted and visitor.depth > 1
    })

    for other in 0..answer {
      expect has_odds(visitors, 6.25, visitor => {
        visitor.opinion(answer, 50) == :upvoted and visitor.opinion(other, 50) == :upvoted
      })
    }
  }
}

test "the moderator takes sixteen visitors' places, and only while she's asked to" (
  seed: u16,
  patience: Patience,
) {
  (usual, watched) = (gather(seed, patience), roster(seed, patience, true))
  expect roster(seed, patience, false) == usual and watched.size == 960
  hours = List.filled_by(16, hour => hour * 60)
  for minute, visitor in watched {
    expect visitor == if hours.has(minute) { moderator_at(minute) } else { usual[minute] }
  }
}

// Her last two visits are at 22:00 and 23:00, which are minutes 840 and 900.
test moderator_returns_from {
  0   => 15
  1   => 14
  840 => 1
  841 => 0
  900 => 0
  960 => 0
}

test "the moderator reads all five answers, and votes each up from a quality of 70" {
  moderator = moderator_at(each(0, 60, 900))
  expect moderator.depth == 5
  for answer in 0..answer_count {
    expect [0, 69, 70, 100].map(quality => moderator.opinion(answer, quality))
      == [:downvoted, :downvoted, :upvoted, :upvoted]
  }
}
