// How close an order of the answers comes to their true one.
import ./day { Answers }
import ./tally { Tally, answer_count }

pub const pair_count = answer_count * (answer_count - 1) / 2

// Counts the pairs in which the better answer is above the worse.
pub fn pairs_right(order: [Tally], answers: Answers) -> Int {
  qualities = order.map(tally => answers[tally.answer].quality)
  var right = 0
  for at, above in qualities { right += qualities[at + 1..].count(below => above > below) }
  right
}
