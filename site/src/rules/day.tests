import ./crowd { Depth }
import ./ranking { Method }

const raw = Ranking { method: :raw, trial_length: 0 }

const two_answers: Answers = [
  Answer { posted: 0, quality: 50 },
  Answer { posted: 1, quality: 90 },
  Answer { posted: 960, quality: 0 },
  Answer { posted: 960, quality: 0 },
  Answer { posted: 960, quality: 0 },
]

fn voter(depth: Depth, standard: Quality) -> Visitor {
  Visitor { depth, standards: [standard; answer_count] }
}

fn counts(tally: Tally) -> (Int, Int, Int) { (tally.readers, tally.up, tally.down) }

test "a short day, worked out by hand" {
  visits =
    play(raw, two_answers, [voter(5, 10), voter(1, 10), voter(2, 70), voter(2, 70), voter(1, 95)])
  expect visits.map(visit => visit.position(1)) == [none, 1, 1, 1, 0]
  expect visits.map(visit => visit.reaction(1, two_answers))
    == [:unreached, :unreached, :upvoted, :upvoted, :downvoted]
  expect visits[4].tallies.map(counts) == [(4, 2, 2), (3, 2, 1), (0, 0, 0), (0, 0, 0), (0, 0, 0)]
}

test "the tallies are those of walking each visitor down the page" (
  ranking: Ranking,
  qualities: [Quality; 5],
  delays: [u8; 5],
  visitors: List<Visitor>,
) {
  var answers = two_answers
  for id in 0..answer_count {
    answers[id] = Answer { posted: delays[id] % 8, quality: qualities[id] }
  }

  var expected = List.filled(answer_count, (0, 0, 0))
  for minute, visit in play(ranking, answers, visitors) {
    expect visit.page.size == answers.count(answer => answer.posted <= minute)
    for position, tally in visit.page {
      if position == visitors[minute].depth { break }
      if visitors[minute].last_visit is some(last) and tally.posted <= last { continue }
      edit count = expected[tally.answer]
      count.0 += 1
      standard = visitors[minute].standards[tally.answer] else continue
      if standard > qualities[tally.answer] { count.2 += 1 } else { count.1 += 1 }
    }

    expect visit.tallies.map(counts) == expected
  }
}

test "if nobody votes, quality makes no difference to any page" (
  ranking: Ranking,
  quality: Quality,
  depths: List<Depth>,
) {
  silent = depths.map(depth => Visitor { depth, standards: [none; answer_count] })
  var others = two_answers
  others[0].quality = quality
  others[1].quality = 100 - quality
  expect play(ranking, others, silent) == play(ranking, two_answers, silent)
}
