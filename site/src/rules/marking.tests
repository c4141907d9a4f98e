import ./story
import ./tally { AnswerId }

fn mark(order: [AnswerId]) -> Int {
  pairs_right(order.map(answer => Tally { answer, posted: 0 }), story.setup.answers)
}

test "the true order gets every pair right, and its reverse gets none" {
  expect mark([3, 2, 0, 1, 4]) == pair_count
  expect mark([2, 3, 0, 1, 4]) == 9
  expect mark([4, 1, 0, 2, 3]) == 0
}
