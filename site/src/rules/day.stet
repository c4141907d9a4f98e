// One day under one ranking method: each visitor is shown a page, reads from the top and votes.
import ./crowd { Quality, Visitor }
import ./ranking { Ranking }
import ./tally { AnswerId, Minute, Reaction, Tally, answer_count }

pub data Answer { posted: Minute, quality: Quality }
pub type Answers = [Answer; answer_count]

pub data Visit {
  visitor: Visitor,
  // The page as the visitor found it, from the top down.
  page: List<Tally>,
  // Every answer's tally once they had left, by the answer's id.
  tallies: List<Tally>,
}

// Whether the visitor read as far down as this answer.
pub fn Visit.reached(self, answer: AnswerId) -> Bool {
  claim result == (any at in 0..@page.size { at < @visitor.depth and @page[at].answer == answer })

  @page[..min(@visitor.depth, @page.size)].any(tally => tally.answer == answer)
}

pub fn Visit.reaction(self, answer: AnswerId, answers: Answers) -> Reaction {
  claim (result == :unreached) == not @reached(answer)
  claim (result == :already_voted)
    == (@reached(answer) and @visitor.was_here_since(answers[answer].posted))
  claim result is :unreached | :already_voted
    or result == @visitor.opinion(answer, answers[answer].quality)

  if not @reached(answer) { return :unreached }
  if @visitor.was_here_since(answers[answer].posted) { return :already_voted }
  @visitor.opinion(answer, answers[answer].quality)
}

// Where the answer was on the visitor's page, counting from 0, or none if it wasn't posted yet.
pub fn Visit.position(self, answer: AnswerId) -> Int? {
  claim match result {
    some(at) => 0 <= at < @page.size and @page[at].answer == answer
    none => every tally in @page { tally.answer != answer }
  }

  @page.find_where(tally => tally.answer == answer)
}

// Returns each minute's visit.
pub fn play(ranking: Ranking, answers: Answers, crowd: [Visitor]) -> List<Visit> {
  claim is_day(result, ranking, answers, crowd)

  var visits = List<Visit>()
  var tallies = blank_tallies(answers)
  for minute, visitor in crowd {
    invariant visits.size == minute and tallies == found_at(minute, visits, answers)
    invariant is_by_id(tallies) and every tally in tallies { tally.readers <= minute }
    invariant is_day(visits, ranking, answers, crowd[..minute])

    visit = receive(visitor, ranking.page(tallies, minute), tallies, answers)
    tallies = visit.tallies
    visits.push(visit)
  }

  visits
}

fn blank_tallies(answers: Answers) -> List<Tally> {
  // Nothing about an answer's quality goes into its tally.
  claim result.size == answer_count
  claim every id: AnswerId {
    result[id] == Tally { answer: id, posted: answers[id].posted }
  }

  List.filled_by(answer_count, id => Tally { answer: id, posted: answers[id].posted })
}

fn receive(visitor: Visitor, take page: List<Tally>, found: [Tally], answers: Answers) -> Visit {
  proved require is_by_id(found) and every tally in found { tally.readers < Int.max_value() }
  claim result.visitor == visitor and result.page == page and is_by_id(result.tallies)
  claim is_counted(result, found, answers) and is_fair(result, found)

  var visit = Visit { visitor, page, tallies: [] }
  visit.tallies = found.map(tally => tally.after(visit.reaction(tally.answer, answers)))
  visit
}

// The visitors come in order, each is shown what the method makes of the tallies so far, and
// nothing but their reactions changes those tallies.
pub spec fn is_day(visits: [Visit], ranking: Ranking, answers: Answers, crowd: [Visitor]) -> Bool {
  visits.size == crowd.size and every minute, visit in visits {
    found = found_at(minute, visits, answers)
    visit.visitor == crowd[minute]
      and visit.page == ranking.page(found, minute)
      and is_by_id(found)
      and is_by_id(visit.tallies)
      and is_counted(visit, found, answers)
      and is_fair(visit, found)
  }
}

// A visit adds at most one vote to an answer that it reached, and leaves any other as it was.
spec fn is_fair(visit: Visit, found: [Tally]) -> Bool {
  every id: AnswerId {
    (was, now) = (found[id], visit.tallies[id])
    if visit.reached(id) {
      was.up <= now.up and was.down <= now.down and now.up + now.down <= was.up + was.down + 1
    } else {
      now == was
    }
  }
}

spec fn is_counted(visit: Visit, found: [Tally], answers: Answers) -> Bool {
  every id: AnswerId {
    visit.tallies[id] == found[id].after(visit.reaction(id, answers))
  }
}

// The tallies as the visitor of this minute finds them.
pub spec fn found_at(minute: Int, visits: [Visit], answers: Answers) -> [Tally] {
  if minute == 0 { blank_tallies(answers) } else { visits[minute - 1].tallies }
}

spec fn is_by_id(tallies: [Tally]) -> Bool {
  tallies.size == answer_count and every id: AnswerId { tallies[id].answer == id }
}

// At any time of day, an answer's counts are of the visits so far that first reached it.
pub proof fn counts_are_of_visitors(
  visits: [Visit],
  ranking: Ranking,
  answers: Answers,
  crowd: [Visitor],
  id: AnswerId,
  now: Int,
) {
  require is_day(visits, ranking, answers, crowd) and 0 <= now <= visits.size

  spec tally = found_at(now, visits, answers)[id]
  claim tally.answer == id and tally.posted == answers[id].posted
  claim tally.readers
    == visits[..now].count(visit => visit.reaction(id, answers) is :read | :upvoted | :downvoted)
  claim tally.up == visits[..now].count(visit => visit.reaction(id, answers) == :upvoted)
  claim tally.down == visits[..now].count(visit => visit.reaction(id, answers) == :downvoted)

  if now > 0 {
    counts_are_of_visitors(visits, ranking, answers, crowd, id, now - 1)
  }
}

// An answer is on every page from the minute that it's posted, once. It's never read before then,
// and from then on it's read by everyone who doesn't give up.
pub proof fn answer_appears_when_posted(
  visits: [Visit],
  ranking: Ranking,
  answers: Answers,
  crowd: [Visitor],
  id: AnswerId,
  now: Int,
) {
  require is_day(visits, ranking, answers, crowd) and 0 <= now < visits.size

  claim visits[now].page.count(tally => tally.answer == id) == Int(answers[id].posted <= now)
  claim if visits[now].reached(id) { answers[id].posted <= now }
  claim if answers[id].posted <= now and crowd[now].depth == answer_count {
    visits[now].reached(id)
  }

  counts_are_of_visitors(visits, ranking, answers, crowd, id, now)
  spec found = found_at(now, visits, answers)
  spec posted = found.filter(tally => tally.posted <= now)
  prove is_permutation(visits[now].page, posted)
  prove posted.count(tally => tally.answer == id) == Int(answers[id].posted <= now)
}
