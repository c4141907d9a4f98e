import random
import ./story
import ./tally { AnswerId }

fn mark(order: [AnswerId]) -> Int {
  pairs_right(order.map(answer => Tally { answer, posted: 0 }), story.setup.answers)
}

test "the true order gets every pair right, and its reverse gets none" {
  expect mark([3, 2, 0, 1, 4]) == pair_count
  expect mark([2, 3, 0, 1, 4]) == 9
  expect mark([4, 1, 0, 2, 3]) == 0
}

test "in any order, putting two neighbors the right way round gains exactly one mark" (seed: u16) {
  var order: List<AnswerId> = [0, 1, 2, 3, 4]
  var rng = random.new(seed)
  rng.shuffle(edit order)
  for at in 1..answer_count {
    var swapped = copy order
    swapped.swap(at - 1, at)
    is_better = story.setup.answers[order[at]].quality > story.setup.answers[order[at - 1]].quality
    expect mark(swapped) == mark(order) + if is_better { 1 } else { -1 }
  }
}
