// What the moderator does on each of her visits.
import ../contest { Contest }
import ../day
import ../ranking { Method }
import ../tally { AnswerId, Reaction, day_length }

// However little patience the others have, the moderator reaches every answer that's been posted,
// and votes on it at her first visit since. By `day.counts_are_of_visitors`, her vote counts once,
// as anyone's does.
pub proof fn moderator_votes_on_everything(
  contest: Contest,
  method: Method,
  now: Int,
  id: AnswerId,
) {
  require 0 <= now < day_length and contest.setup.is_moderator_at(now)

  spec answers = contest.setup.answers
  spec visits = contest.run(method).visits
  spec vote = if answers[id].quality >= 70 { Reaction.upvoted } else { Reaction.downvoted }
  claim visits[now].reaction(id, answers)
    == if answers[id].posted > now {
      :unreached
    } else if answers[id].posted > now - 60 {
      vote
    } else {
      :already_voted
    }

  day.answer_appears_when_posted(
    visits,
    contest.setup.ranking(method),
    answers,
    contest.setup.visitors(),
    id,
    now,
  )
}
