test "a seed always gives the same crowd, and another seed doesn't" {
  expect gather(7, 40) == gather(7, 40)
  expect gather(7, 40) != gather(8, 40)
}

test "more patience takes the same people further down" {
  (hasty, patient) = (gather(7, 30), gather(7, 70))
  for minute, visitor in hasty {
    expect visitor.standards == patient[minute].standards
    expect visitor.depth <= patient[minute].depth
  }
}

test "with no patience everyone reads one answer, and with full patience all five" {
  expect gather(7, 0).all(visitor => visitor.depth == 1)
  expect gather(7, 100).all(visitor => visitor.depth == 5)
}

fn percent_who(test: fn(Visitor) -> Bool) -> Int {
  var count = 0
  for seed in 0..100 { count += gather(seed, 40).count(test) }
  (count + day_length / 2) / day_length
}

test "four in ten go on after each answer" {
  expect percent_who(visitor => visitor.depth >= 2) == 40
  expect percent_who(visitor => visitor.depth >= 3) == 16
}

test "half of an answer's readers vote, and its quality is the share who vote up" {
  expect percent_who(visitor => visitor.opinion(2, 80) == :read) == 50
  expect percent_who(visitor => visitor.opinion(2, 80) == :upvoted) == 40
  expect not gather(7, 40).any(visitor => visitor.opinion(0, 0) == :upvoted)
  expect not gather(7, 40).any(visitor => visitor.opinion(0, 100) == :downvoted)
}
