// A visitor votes at most once on an answer, and only on one that they reached.
//
// This file proves it of a person's whole day. For a single visit it's `day.is_fair`, which is part
// of every Contest, and `day.counts_are_of_visitors` says that a tally has no other votes.
import ../contest { Contest }
import ../day
import ../ranking { Method }
import ../tally { AnswerId, day_length }
import ./counting { is_read_once_posted, is_same_person, one_more_person, one_more_reader, people }

// All day long, at most one of a person's visits changes an answer's votes or its readers.
pub proof fn nobody_votes_twice(
  contest: Contest,
  method: Method,
  id: AnswerId,
  one: Int,
  other: Int,
) {
  require 0 <= one < other < day_length and is_same_person(contest.setup, one, other)

  spec visits = contest.run(method).visits
  claim visits[one].tallies[id] == day.found_at(one, visits, contest.setup.answers)[id]
    or visits[other].tallies[id] == day.found_at(other, visits, contest.setup.answers)[id]

  is_read_once_posted(contest, method, id, one)
  one_more_reader(contest, method, id, other)
}

// At any time of day, an answer's readers are the people who have reached it, once each. That's the
// number that ends a trial.
pub proof fn readers_are_people(contest: Contest, method: Method, id: AnswerId, now: Int) {
  require 0 <= now <= day_length

  spec visits = contest.run(method).visits
  claim day.found_at(now, visits, contest.setup.answers)[id].readers
    == people(contest.setup, now, minute => visits[minute].reached(id))

  if now > 0 {
    spec posted = contest.setup.answers[id].posted
    readers_are_people(contest, method, id, now - 1)
    one_more_reader(contest, method, id, now - 1)
    prove every minute in 0..day_length {
      if contest.setup.is_moderator_at(minute) { visits[minute].reached(id) == (minute >= posted) }
    } by {
      is_read_once_posted(contest, method, id, minute)
    }

    one_more_person(contest.setup, now - 1, posted, minute => visits[minute].reached(id))
  }
}
