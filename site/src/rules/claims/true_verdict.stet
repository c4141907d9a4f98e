// The verdict reports which method actually showed the best answer most often.
//
// This file proves what a method's count means, and the steps toward that come last.
// `judging.winners` and `judging.runner_up` claim how the verdict follows from the counts.
import ../contest { Contest, first_saw_a_best, saw_a_best }
import ../day
import ../ranking { Method }
import ../setups { Setup }
import ../tally { AnswerId, day_length }
import ./counting {
  first_moderator_visit, is_read_once_posted, one_more_person, one_more_reader,
  only_moderator_returns, people,
}
import ./one_vote { readers_are_people }

// A method's count, and the number that it's out of, have each person once.
pub proof fn nobody_is_counted_twice(contest: Contest, method: Method) {
  spec setup = contest.setup
  spec run = contest.run(method)
  spec posted = setup.best_posted()
  claim run.shown == people(setup, day_length, minute => saw_a_best(run.visits[minute], setup))
  claim setup.audience() == people(setup, day_length, minute => minute >= posted)

  counted_so_far(contest, method, day_length)
  comers_are_people(setup, day_length)
}

// No method shows a best answer to more than the audience, and all of them reach one if nobody
// gives up. So when there's no winner, either there's no audience or more patience would help.
pub proof fn audience_is_the_limit(contest: Contest, method: Method) {
  claim contest.run(method).shown <= contest.setup.audience()
  claim if contest.setup.patience == 100 { contest.run(method).shown == contest.setup.audience() }

  audience_so_far(contest, method, day_length)
}

// No best answer's reader goes uncounted, whoever wrote it. If one answer is better than all the
// rest, the count is just its readers.
pub proof fn no_best_answer_is_slighted(contest: Contest, method: Method, id: AnswerId) {
  require contest.setup.is_best(id)

  spec run = contest.run(method)
  spec readers = people(contest.setup, day_length, minute => run.visits[minute].reached(id))
  claim run.shown >= readers
  claim if (every other: AnswerId { other == id or not contest.setup.is_best(other) }) {
    run.shown == readers
  }

  readers_are_people(contest, method, id, day_length)
  slighted_so_far(contest, method, id, day_length)
}

// A count is 0 just when nobody reached a best answer, since the moderator's first sight counts.
pub proof fn zero_means_unread(contest: Contest, method: Method) {
  spec setup = contest.setup
  spec run = contest.run(method)
  claim (run.shown == 0) == every visit in run.visits { not saw_a_best(visit, setup) }

  spec first = first_moderator_visit(setup.best_posted())
  if first < day_length {
    best_is_read_once_posted(contest, method, first)
    only_moderator_returns(contest, method, first, setup.best_posted())
  }
}

proof fn best_is_read_once_posted(contest: Contest, method: Method, now: Int) {
  require 0 <= now < day_length

  spec setup = contest.setup
  spec visit = contest.run(method).visits[now]
  claim if saw_a_best(visit, setup) { setup.best_posted() <= now }
  claim if setup.best_posted() <= now and (setup.patience == 100 or setup.is_moderator_at(now)) {
    saw_a_best(visit, setup)
  }

  is_read_once_posted(contest, method, setup.earliest_best(), now)
  prove every id: AnswerId {
    if visit.reached(id) { setup.answers[id].posted <= now }
  } by {
    is_read_once_posted(contest, method, id, now)
  }
}

proof fn counted_so_far(contest: Contest, method: Method, now: Int) {
  require 0 <= now <= day_length

  spec setup = contest.setup
  spec visits = contest.run(method).visits
  claim visits[..now].count(visit => first_saw_a_best(visit, setup))
    == people(setup, now, minute => saw_a_best(visits[minute], setup))

  if now > 0 {
    spec posted = setup.best_posted()
    counted_so_far(contest, method, now - 1)
    only_moderator_returns(contest, method, now - 1, posted)
    prove every minute in 0..day_length {
      if setup.is_moderator_at(minute) { saw_a_best(visits[minute], setup) == (minute >= posted) }
    } by {
      best_is_read_once_posted(contest, method, minute)
    }

    one_more_person(setup, now - 1, posted, minute => saw_a_best(visits[minute], setup))
  }
}

// The audience before `now`: one for each minute, but just one for all of the moderator's visits.
spec fn comers(setup: Setup, now: Int) -> Int {
  her_visits = (first_moderator_visit(now) - first_moderator_visit(setup.best_posted())) / 60
  max(now - setup.best_posted(), 0) - if setup.has_moderator { max(her_visits - 1, 0) } else { 0 }
}

proof fn comers_are_people(setup: Setup, now: Int) {
  require 0 <= now <= day_length

  spec posted = setup.best_posted()
  claim comers(setup, now) == people(setup, now, minute => minute >= posted)

  if now > 0 {
    comers_are_people(setup, now - 1)
    one_more_person(setup, now - 1, posted, minute => minute >= posted)
  }
}

// By induction on the minutes, nobody reaches a best answer before the earliest is posted.
proof fn audience_so_far(contest: Contest, method: Method, now: Int) {
  require 0 <= now <= day_length

  spec setup = contest.setup
  spec visits = contest.run(method).visits
  spec counted = visits[..now].count(visit => first_saw_a_best(visit, setup))
  claim counted <= comers(setup, now)
  claim if setup.patience == 100 { counted == comers(setup, now) }

  if now > 0 {
    audience_so_far(contest, method, now - 1)
    best_is_read_once_posted(contest, method, now - 1)
    only_moderator_returns(contest, method, now - 1, setup.best_posted())
  }
}

proof fn slighted_so_far(contest: Contest, method: Method, id: AnswerId, now: Int) {
  require contest.setup.is_best(id) and 0 <= now <= day_length

  spec setup = contest.setup
  spec visits = contest.run(method).visits
  spec counted = visits[..now].count(visit => first_saw_a_best(visit, setup))
  spec readers = day.found_at(now, visits, setup.answers)[id].readers

  // The moderator may have been counted for an earlier best answer, and be yet to read this one.
  spec is_ahead = setup.has_moderator
    and first_moderator_visit(setup.best_posted())
      < now
      <= first_moderator_visit(setup.answers[id].posted)
  claim counted >= readers + Int(is_ahead)
  claim if (every other: AnswerId { other == id or not setup.is_best(other) }) {
    counted == readers
  }

  if now > 0 {
    slighted_so_far(contest, method, id, now - 1)
    best_is_read_once_posted(contest, method, now - 1)
    one_more_reader(contest, method, id, now - 1)
    is_read_once_posted(contest, method, id, now - 1)
    only_moderator_returns(contest, method, now - 1, setup.best_posted())
  }
}
